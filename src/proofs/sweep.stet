// The geometry that the rope's proofs rest on.
part of sweep

proof fn turn_back(spin: Spin, a: Offset, b: Offset) {
  about turn(spin, a, b)
  claim turn(spin, a, b) == -turn(spin, b, a)
}

proof fn lead_from_either_end(stride: Stride, a: Square, b: Square, point: Square) {
  about stride.lead(a, b, point)
  claim stride.lead(a, b, point) == turn(stride.spin, a.to(b), b.to(point))
}

// A heading points toward the goat's line if the depth falls along it.
proof fn depth_falls(stride: Stride, a: Square, b: Square) {
  claim turn(stride.spin, a.to(b), stride.from.to(stride.to)) == stride.depth(a) - stride.depth(b)
  claim stride.lead(a, b, stride.to) - stride.lead(a, b, stride.from)
    == stride.depth(a) - stride.depth(b)
  claim stride.depth(stride.from) == 0 and stride.depth(stride.to) == 0
}

pub proof fn played_backward(stride: Stride) {
  claim every point: Square { stride.backward().depth(point) == stride.depth(point) }
  claim every a: Offset {
    every b: Offset {
      turn(stride.backward().spin, a, b) == -turn(stride.spin, a, b)
    }
  }
}

// If each of four headings is no further on than the next, and all are within half a turn, then so
// are the first and third, and the second and fourth. This is how the order of headings carries
// over.
proof fn in_turn(spin: Spin, a: Offset, b: Offset, c: Offset, d: Offset) {
  spec ab = turn(spin, a, b)
  spec bc = turn(spin, b, c)
  spec cd = turn(spin, c, d)
  spec ad = turn(spin, a, d)
  spec ac = turn(spin, a, c)
  spec bd = turn(spin, b, d)

  require ab >= 0, bc >= 0, cd >= 0, ad >= 0

  claim if ac > 0 { bd >= 0 }
  claim if bd > 0 { ac >= 0 }
  claim if ((ab > 0 and cd > 0) or (ad > 0 and bc > 0)) and (ac >= 0 or bd >= 0) {
    ac > 0 and bd > 0
  }

  prove ac * bd == ab * cd + ad * bc
}

// Two headings that are in line, and point the same way, have the same things on each side.
proof fn same_heading(spin: Spin, a: Offset, b: Offset, ahead: Offset, other: Offset) {
  require turn(spin, a, b) == 0, turn(spin, a, ahead) > 0, turn(spin, b, ahead) > 0
  claim (turn(spin, a, other) > 0) == (turn(spin, b, other) > 0)
  claim (turn(spin, a, other) < 0) == (turn(spin, b, other) < 0)

  prove turn(spin, a, ahead) * turn(spin, b, other) == turn(spin, b, ahead) * turn(spin, a, other)
}

proof fn in_proportion(part: Int, whole: Int, depth: Int, whole_depth: Int) {
  require part * whole_depth == whole * depth, whole_depth > 0
  claim if depth == whole_depth { part == whole }
  claim if 0 < depth < whole_depth {
    0 < part < whole or whole < part < 0 or (part == 0 and whole == 0)
  }

  claim if 0 < part < whole or whole < part < 0 { 0 < depth < whole_depth }
}

// Along a line that heads for the goat's, a point's depth says where it is.
proof fn along_line(stride: Stride, a: Square, point: Square, b: Square) {
  require stride.depth(a) > stride.depth(b)
  claim is_between(a, point, b)
    == (stride.lead(a, b, point) == 0 and stride.depth(a) > stride.depth(point) > stride.depth(b))
  claim if stride.lead(a, b, point) == 0 and stride.depth(point) == stride.depth(b) { point == b }

  if stride.lead(a, b, point) == 0 {
    (depth, whole_depth) =
      (stride.depth(a) - stride.depth(point), stride.depth(a) - stride.depth(b))
    in_proportion(point.x - a.x, b.x - a.x, depth, whole_depth)
    in_proportion(point.y - a.y, b.y - a.y, depth, whole_depth)
  }
}

proof fn smaller_square(part: Int, whole: Int) {
  claim if 0 < part < whole or whole < part < 0 { part * part < whole * whole }
}

proof fn shorter(a: Offset, b: Offset) {
  require a.dot(a) < b.dot(b)
  claim a.length() < b.length()
}

// Of two posts that the rope meets together, the nearer to the pivot is further from the goat's
// line.
proof fn nearer_is_deeper(stride: Stride, pivot: Square, a: Square, b: Square) {
  require stride.depth(pivot) > stride.depth(a), stride.depth(pivot) > stride.depth(b)
  require stride.lead(pivot, a, b) == 0, a != b, pivot.to(a).length() <= pivot.to(b).length()
  claim stride.depth(a) > stride.depth(b)

  along_line(stride, pivot, b, a)
  if stride.depth(a) < stride.depth(b) {
    (depth, whole_depth) =
      (stride.depth(pivot) - stride.depth(b), stride.depth(pivot) - stride.depth(a))
    in_proportion(b.x - pivot.x, a.x - pivot.x, depth, whole_depth)
    in_proportion(b.y - pivot.y, a.y - pivot.y, depth, whole_depth)
    smaller_square(b.x - pivot.x, a.x - pivot.x)
    smaller_square(b.y - pivot.y, a.y - pivot.y)
    shorter(pivot.to(b), pivot.to(a))
  }
}

// The rope swings about `pivot`, and has got as far as `heading` in this step.
pub spec fn Stride.is_at(self, pivot: Square, heading: Offset) -> Bool {
  @depth(pivot) > 0
    and turn(@spin, heading, @from.to(@to)) > 0
    and turn(@spin, pivot.to(@from), heading) >= 0
    and turn(@spin, heading, pivot.to(@to)) >= 0
}

// The rope would get to `post` in the rest of this step, if nothing else were in the way.
pub spec fn Stride.passes(self, pivot: Square, heading: Offset, post: Square) -> Bool {
  @depth(post) > 0 and turn(@spin, heading, pivot.to(post)) > 0 and @lead(pivot, post, @to) >= 0
}

proof fn passed_post_is_met(stride: Stride, pivot: Square, heading: Offset, post: Square) {
  require stride.is_at(pivot, heading), stride.passes(pivot, heading, post)
  claim stride.meets(pivot, post) and stride.depth(pivot) > stride.depth(post)
  claim turn(stride.spin, heading, pivot.to(stride.to)) > 0

  ahead = stride.from.to(stride.to)
  depth_falls(stride, pivot, post)
  depth_falls(stride, pivot, stride.from)
  depth_falls(stride, pivot, stride.to)
  in_turn(stride.spin, heading, pivot.to(post), pivot.to(stride.to), ahead)
  in_turn(stride.spin, pivot.to(stride.from), heading, pivot.to(post), ahead)
}

// Among posts that are ahead of the rope, there's one that none of the others comes before.
proof fn earliest(stride: Stride, pivot: Square, heading: Offset, posts: [Square]) {
  require posts.size > 0
  require every post in posts { turn(stride.spin, heading, pivot.to(post)) > 0 }
  claim any first in posts {
    every other in posts { stride.lead(pivot, first, other) >= 0 }
  }

  decreases posts.size

  rest = posts[..posts.size - 1]
  last = posts[posts.size - 1]
  if rest.size > 0 {
    earliest(stride, pivot, heading, rest)
    if rest.first_where(first => every other in rest { stride.lead(pivot, first, other) >= 0 })
        is some(first) {
      if stride.lead(pivot, first, last) < 0 {
        prove every other in rest { stride.lead(pivot, last, other) >= 0 } by {
          in_turn(stride.spin, heading, pivot.to(last), pivot.to(first), pivot.to(other))
        }
      }
    }
  }
}

// `met` is the line of posts that the rope comes to first, from the nearest to the farthest.
pub spec fn Stride.meets_first(
  self,
  posts: [Square],
  pivot: Square,
  heading: Offset,
  met: [Square],
) -> Bool {
  opaque
  end = met.first() else @to
  (every post in met {
    posts.has(post) and @passes(pivot, heading, post) and @lead(pivot, end, post) == 0
  })
    and (every i in 0..met.size {
      every j in 0..i { @depth(met[j]) > @depth(met[i]) }
    })
    and every post in posts {
      if @passes(pivot, heading, post) { met.has(post) or @lead(pivot, end, post) > 0 }
    }
}

// Sorting the earliest of the posts that would be passed gives the line that's met first.
pub proof fn are_met_first(
  stride: Stride,
  posts: [Square],
  pivot: Square,
  heading: Offset,
  swept: [Square],
  met: [Square],
) {
  require stride.is_at(pivot, heading)
  require every post in swept { posts.has(post) and stride.passes(pivot, heading, post) }
  require every post in posts {
    if stride.passes(pivot, heading, post) { swept.has(post) }
  }

  require every post in met {
    swept.has(post) and every other in swept { stride.lead(pivot, post, other) >= 0 }
  }

  require every post in swept {
    if (every other in swept { stride.lead(pivot, post, other) >= 0 }) { met.has(post) }
  }

  require has_no_repeats(met)
  require every i in 0..met.size {
    every j in 0..i { pivot.to(met[j]).length() <= pivot.to(met[i]).length() }
  }

  claim stride.meets_first(posts, pivot, heading, met)

  if swept.size > 0 {
    earliest(stride, pivot, heading, swept)
    prove every i in 0..met.size {
      every j in 0..i { stride.depth(met[j]) > stride.depth(met[i]) }
    } by {
      passed_post_is_met(stride, pivot, heading, met[i])
      nearer_is_deeper(stride, pivot, met[j], met[i])
    }

    prove every post in swept {
      if stride.lead(pivot, met[0], post) == 0 { met.has(post) }
    } by {
      prove every other in swept { stride.lead(pivot, post, other) >= 0 } by {
        in_turn(stride.spin, heading, pivot.to(post), pivot.to(met[0]), pivot.to(other))
      }
    }
  }
}

// Every other post that lay ahead of the rope is still ahead when it has swung as far as it can.
proof fn others_stay_ahead(
  stride: Stride,
  posts: [Square],
  pivot: Square,
  heading: Offset,
  met: [Square],
  post: Square,
) {
  require stride.is_at(pivot, heading), stride.meets_first(posts, pivot, heading, met)
  require posts.has(post), stride.depth(post) > 0, turn(stride.spin, heading, pivot.to(post)) > 0
  claim met.has(post) or stride.lead(pivot, met.first() else stride.to, post) > 0
  claim stride.lead(pivot, met.first() else stride.to, post) >= 0

  if met.size > 0 and not stride.passes(pivot, heading, post) {
    in_turn(stride.spin, heading, pivot.to(met[0]), pivot.to(stride.to), pivot.to(post))
  }
}

// The facts about the square that the rope runs to when it stops swinging about `pivot`.
proof fn end_is_ahead(
  stride: Stride,
  posts: [Square],
  pivot: Square,
  heading: Offset,
  met: [Square],
) {
  spec end = met.first() else stride.to

  require stride.is_at(pivot, heading), stride.meets_first(posts, pivot, heading, met)

  claim stride.depth(pivot) > stride.depth(end) >= 0
  claim turn(stride.spin, pivot.to(end), stride.from.to(stride.to)) > 0
  claim stride.lead(pivot, end, stride.to) >= 0
  claim turn(stride.spin, heading, pivot.to(end)) > 0
    or (end == stride.to and turn(stride.spin, heading, pivot.to(end)) == 0)

  if met.size > 0 { passed_post_is_met(stride, pivot, heading, met[0]) }
  depth_falls(stride, pivot, end)
}

proof fn straight_is_ahead(stride: Stride, a: Square, post: Square, c: Square, end: Square) {
  require stride.is_at(post, post.to(c)), stride.lead(post, c, end) > 0
  require stride.lead(post, end, stride.to) >= 0, stride.depth(post) > stride.depth(end)
  require stride.lead(a, post, c) <= 0, stride.lead(a, post, end) > 0
  claim stride.is_at(a, a.to(post)) and stride.lead(a, post, stride.to) > 0
  claim stride.backward().meets(a, post)

  (spin, ahead) = (stride.spin, stride.from.to(stride.to))
  depth_falls(stride, post, end)
  depth_falls(stride, post, stride.to)
  depth_falls(stride, post, stride.from)
  depth_falls(stride, a, post)
  in_turn(spin, post.to(c), a.to(post), post.to(end), ahead)
  in_turn(spin, a.to(post), post.to(end), post.to(stride.to), ahead)
  in_turn(spin, post.to(stride.from), post.to(c), a.to(post), ahead)
}

// A rope that swings back past straight lets go of its post, just as the step back would catch it.
pub proof fn comes_loose(
  stride: Stride,
  posts: [Square],
  a: Square,
  post: Square,
  c: Square,
  met: [Square],
) {
  spec end = met.first() else stride.to

  require stride.is_at(post, post.to(c)), stride.lead(post, c, stride.to) > 0
  require stride.meets_first(posts, post, post.to(c), met)
  require turn(stride.spin, a.to(post), post.to(c)) <= 0,
    turn(stride.spin, a.to(post), post.to(end)) > 0

  claim stride.backward().meets(a, post) and stride.backward().bends(posts, a, post, c)
  claim stride.is_at(a, a.to(post)) and stride.lead(a, post, stride.to) > 0

  end_is_ahead(stride, posts, post, post.to(c), met)
  straight_is_ahead(stride, a, post, c, end)
  prove every other in posts {
    if stride.depth(other) > 0 and stride.lead(post, c, other) > 0 {
      stride.lead(a, post, other) > 0
    }
  } by {
    others_stay_ahead(stride, posts, post, post.to(c), met, other)
    in_turn(stride.spin, post.to(c), a.to(post), post.to(end), post.to(other))
  }

  played_backward(stride)
}

// The stretch that a swing ends with runs through no post.
proof fn ends_clear(
  stride: Stride,
  posts: [Square],
  pivot: Square,
  heading: Offset,
  met: [Square],
) {
  spec end = met.first() else stride.to

  require stride.is_at(pivot, heading), stride.meets_first(posts, pivot, heading, met)
  require turn(stride.spin, heading, pivot.to(end)) > 0

  claim is_clear(posts, pivot, end)

  end_is_ahead(stride, posts, pivot, heading, met)
  prove every post in posts { not is_between(pivot, post, end) } by {
    along_line(stride, pivot, post, end)
    if is_between(pivot, post, end) {
      same_heading(stride.spin, pivot.to(end), pivot.to(post), stride.from.to(stride.to), heading)
      others_stay_ahead(stride, posts, pivot, heading, met, post)
    }
  }
}

// The rope swings freely about the hinge, as far as the first post that it meets.
pub proof fn swings_freely(
  stride: Stride,
  posts: [Square],
  hinge: Square,
  first: Square,
  met: [Square],
) {
  spec end = met.first() else stride.to

  require stride.is_at(hinge, hinge.to(first)), stride.lead(hinge, first, stride.to) > 0
  require stride.meets_first(posts, hinge, hinge.to(first), met)

  claim stride.swings(posts, hinge, first, end) and is_clear(posts, hinge, end)

  ends_clear(stride, posts, hinge, hinge.to(first), met)
  prove every post in posts {
    if stride.depth(post) > 0 and stride.lead(hinge, first, post) > 0 {
      stride.lead(hinge, end, post) >= 0
    }
  } by {
    others_stay_ahead(stride, posts, hinge, hinge.to(first), met, post)
  }
}

// The rope has just caught on `post`, coming from `a`, and no post lies further along that line.
pub spec fn Stride.has_caught(
  self,
  posts: [Square],
  a: Square,
  post: Square,
  heading: Offset,
) -> Bool {
  opaque
  @depth(a) > @depth(post) and turn(@spin, a.to(post), heading) == 0 and every other in posts {
    if @depth(other) > 0 and @lead(a, post, other) == 0 { @depth(other) >= @depth(post) }
  }
}

proof fn post_behind_is_not_crossed(
  stride: Stride,
  a: Square,
  post: Square,
  c: Square,
  other: Square,
) {
  require stride.depth(a) > stride.depth(post), stride.depth(post) > stride.depth(c)
  require stride.lead(a, post, c) >= 0
  require stride.lead(a, post, other) == 0, stride.depth(other) >= stride.depth(post)
  claim stride.lead(post, c, other) >= 0

  depth_falls(stride, a, post)
  depth_falls(stride, post, c)
  depth_falls(stride, post, other)
  in_turn(stride.spin, a.to(post), post.to(c), stride.from.to(stride.to), post.to(other))
}

// It then bends around that post, as far as the next that it meets.
pub proof fn bends_freely(
  stride: Stride,
  posts: [Square],
  a: Square,
  post: Square,
  heading: Offset,
  met: [Square],
) {
  spec end = met.first() else stride.to

  require stride.is_at(post, heading), stride.has_caught(posts, a, post, heading)
  require stride.meets_first(posts, post, heading, met)

  claim stride.bends(posts, a, post, end)
  claim is_clear(posts, post, end)

  (spin, ahead) = (stride.spin, stride.from.to(stride.to))
  end_is_ahead(stride, posts, post, heading, met)
  depth_falls(stride, a, post)
  same_heading(spin, a.to(post), heading, ahead, post.to(end))
  prove every other in posts {
    if stride.depth(other) > 0 and stride.lead(a, post, other) >= 0 {
      stride.lead(post, end, other) >= 0
    }
  } by {
    if stride.lead(a, post, other) > 0 {
      same_heading(spin, a.to(post), heading, ahead, post.to(other))
      others_stay_ahead(stride, posts, post, heading, met, other)
    } else {
      post_behind_is_not_crossed(stride, a, post, end, other)
    }
  }

  if turn(spin, heading, post.to(end)) > 0 {
    ends_clear(stride, posts, post, heading, met)
  } else {
    prove every other in posts { not is_between(post, other, end) } by {
      along_line(stride, post, other, end)
      same_heading(spin, a.to(post), post.to(end), ahead, post.to(other))
    }
  }
}

// Two posts on one line from `pivot` give that same line.
proof fn same_line(
  stride: Stride,
  pivot: Square,
  end: Square,
  a: Square,
  b: Square,
  other: Square,
) {
  require stride.depth(pivot) > stride.depth(end), stride.depth(a) > stride.depth(b)
  require stride.lead(pivot, end, a) == 0, stride.lead(pivot, end, b) == 0
  claim turn(stride.spin, a.to(b), pivot.to(end)) == 0
  claim (stride.lead(a, b, other) > 0) == (stride.lead(pivot, end, other) > 0)
  claim (stride.lead(a, b, other) < 0) == (stride.lead(pivot, end, other) < 0)
  claim turn(stride.spin, pivot.to(end), b.to(other)) == stride.lead(pivot, end, other)

  depth_falls(stride, pivot, end)
  depth_falls(stride, a, b)
  prove turn(stride.spin, pivot.to(end), a.to(b))
    == stride.lead(pivot, end, b) - stride.lead(pivot, end, a)
  prove turn(stride.spin, pivot.to(end), b.to(other))
    == stride.lead(pivot, end, other) - stride.lead(pivot, end, b)
  same_heading(stride.spin, pivot.to(end), a.to(b), stride.from.to(stride.to), b.to(other))
}

// A post on the line of those that were met is one of them.
proof fn none_is_missed(
  stride: Stride,
  posts: [Square],
  pivot: Square,
  heading: Offset,
  met: [Square],
  post: Square,
) {
  require stride.is_at(pivot, heading), stride.meets_first(posts, pivot, heading, met), met.size > 0
  require posts.has(post), stride.depth(pivot) > stride.depth(post) > 0
  require stride.lead(pivot, met[0], post) == 0
  claim met.has(post)

  end_is_ahead(stride, posts, pivot, heading, met)
  depth_falls(stride, pivot, post)
  same_heading(stride.spin, pivot.to(met[0]), pivot.to(post), stride.from.to(stride.to), heading)
  others_stay_ahead(stride, posts, pivot, heading, met, post)
}

// The rope catches on each post of a line that it meets, and runs straight from each to the next.
pub proof fn catches_in_line(
  stride: Stride,
  posts: [Square],
  pivot: Square,
  heading: Offset,
  met: [Square],
  at: Size,
) {
  require stride.is_at(pivot, heading),
    stride.meets_first(posts, pivot, heading, met),
    at < met.size

  spec a = if at == 0 { pivot } else { met[at - 1] }
  claim posts.has(met[at]) and stride.meets(a, met[at])
  claim stride.depth(met[at]) < stride.depth(pivot)
  claim if at + 1 < met.size {
    stride.bends(posts, a, met[at], met[at + 1]) and is_clear(posts, met[at], met[at + 1])
  } else {
    stride.has_caught(posts, a, met[at], pivot.to(met[0]))
      and stride.is_at(met[at], pivot.to(met[0]))
  }

  (end, post) = (met[0], met[at])
  passed_post_is_met(stride, pivot, heading, end)
  passed_post_is_met(stride, pivot, heading, post)
  depth_falls(stride, pivot, end)
  same_line(stride, pivot, end, a, post, stride.from)
  same_line(stride, pivot, end, a, post, stride.to)
  if at + 1 < met.size {
    c = met[at + 1]
    prove stride.lead(pivot, end, c) == 0 and stride.depth(post) > stride.depth(c) > 0
    same_line(stride, pivot, end, a, post, c)
    prove every other in posts {
      if stride.lead(a, post, other) >= 0 { stride.lead(post, c, other) >= 0 }
    } by {
      same_line(stride, pivot, end, a, post, other)
      same_line(stride, pivot, end, post, c, other)
    }

    prove every other in posts { not is_between(post, other, c) } by {
      along_line(stride, post, other, c)
      same_line(stride, pivot, end, post, c, other)
      if is_between(post, other, c) { none_is_missed(stride, posts, pivot, heading, met, other) }
    }
  } else {
    prove every other in posts {
      if stride.depth(other) > 0 and stride.lead(a, post, other) == 0 {
        stride.depth(other) >= stride.depth(post)
      }
    } by {
      same_line(stride, pivot, end, a, post, other)
      if stride.depth(other) < stride.depth(post) {
        none_is_missed(stride, posts, pivot, heading, met, other)
      }
    }
  }
}

// A step that isn't in line with the last stretch starts it swinging.
pub proof fn starts_swinging(stride: Stride, pivot: Square) {
  require stride.lead(pivot, stride.from, stride.to) > 0
  claim stride.is_at(pivot, pivot.to(stride.from))
}

// A step that's in line with the last stretch takes it through no post.
pub proof fn stays_clear(posts: [Square], pivot: Square, from: Square, to: Square) {
  require are_neighbors(from, to), turn(:clockwise, pivot.to(from), pivot.to(to)) == 0
  require is_clear(posts, pivot, from), not posts.has(from)
  claim is_clear(posts, pivot, to)

  prove every post in posts { not is_between(pivot, post, to) } by { cases from.x == to.x }
}
