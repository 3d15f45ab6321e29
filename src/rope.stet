// A taut rope among thin posts.
//
// Only the last stretch of the rope moves when the goat does. It swings about the last post that it
// touches, lets go of that post when it swings back past straight, and catches on any post that it
// meets. All of that is decided by whole numbers, so posts that line up are no special danger.
import ./grid { Direction, Offset, Spin, Square, one_square }
import ./sweep { Stride, agree_up_to, has_no_repeats, is_clear, is_real_step, lies_among, turn }

part proofs/rope

// How much rope one full coil around a post uses.
pub const coil_length = one_square

// A post that the rope touches. A rope that runs straight past a post touches it too, and has to
// remember on which side.
pub data Contact {
  post: Square,
  spin: Spin,      // the way that the rope goes around the post, on its way to the goat
  coils: Int = 0,  // how many full turns it makes there
}

// `contacts` runs from the stake to the goat.
pub type Rope {
  pub readonly stake: Square,
  pub readonly contacts: List<Contact>,
  pub readonly goat: Square,
}

// The rope is straight from each corner to the next. Corner 0 is the stake, then come the posts
// that it touches, and the last is the goat.
pub spec fn Rope.corner(self, i: Int) -> Square {
  if i <= 0 { @stake } else if i <= @contacts.size { @contacts[i - 1].post } else { @goat }
}

spec fn Rope.stretch_length(self, i: Int) -> Int { @corner(i).to(@corner(i + 1)).length() }

// Returns the rope of a goat who stands next to her stake.
pub fn Rope.new(stake: Square, side: Direction) -> Rope? {
  Rope { stake, contacts: [], goat: try stake.neighbor(side) }
}

// Returns the stake, the posts that the rope touches, and the goat.
pub fn Rope.corners(self) -> List<Square> {
  claim result.size == @contacts.size + 2 and every i in 0..result.size { result[i] == @corner(i) }

  [@stake] + @contacts.map(contact => contact.post) + [@goat]
}

// Returns how much rope is paid out, in millionths of a square.
pub fn Rope.length(self) -> Int {
  // It's the straight stretches, and a square for each coil.
  claim result
    == range_list(0, @contacts.size + 1).sum(i => @stretch_length(i))
      + @contacts.sum(contact => contact.coils) * one_square

  var total = 0, from = @stake
  for at, contact in @contacts {
    invariant from == @corner(at)
    invariant total
      == range_list(0, at).sum(i => @stretch_length(i))
        + @contacts[..at].sum(earlier => earlier.coils) * one_square

    total += from.to(contact.post).length() + contact.coils * coil_length
    from = contact.post
  }

  total + from.to(@goat).length()
}

// Returns the rope after the goat has walked to `next`. `posts` includes the stake.
pub fn Rope.pulled_to(self, next: Square, posts: [Square]) -> Rope {
  require (next.x - @goat.x).abs() + (next.y - @goat.y).abs() == 1 and not posts.has(next)
  proved require has_no_repeats(posts), lies_among(self, posts)

  claim result.goat == next and result.stake == @stake

  // It catches and comes loose where a real rope would, and never passes through a post.
  claim is_real_step(posts, self, result)
  claim lies_among(result, posts)
  claim terminates

  heading = @pivot().to(@goat)

  // A step straight toward the pivot or away from it swings nothing.
  spin = heading.spin_to(@pivot().to(next)) else {
    proof sweep.stays_clear(posts, @pivot(), @goat, next)
    return Rope { ..self, goat: next }
  }

  // The goat walks in a straight line, so the rope swings the same way about every pivot.
  var rope = copy self, swing = Swing { spin, heading, from: @goat, to: next }
  proof sweep.starts_swinging(swing.stride(), @pivot())
  rope.unwind(edit swing, posts)
  spec hinge = rope.contacts.size
  spec met = swing.posts_met(@corner(hinge), posts)
  proof sweep.swings_freely(swing.stride(), posts, @corner(hinge), @corner(hinge + 1), met)
  rope.goat = next
  rope.wind(edit swing, posts)
  proof sweep.played_backward(swing.stride())
  prove swing.stride().sweeps(posts, self, rope, hinge)
  rope
}

// Walking back a step leaves the rope exactly as it was, and so gives back the length that it used.
pub proof fn walking_back_restores(rope: Rope, next: Square, posts: [Square]) {
  require has_no_repeats(posts), lies_among(rope, posts)
  require sweep.are_neighbors(rope.goat, next), not posts.has(next)
  claim if rope.pulled_to(next, posts) returns pulled
      and pulled.pulled_to(rope.goat, posts) returns back {
    back == rope
  }

  if rope.pulled_to(next, posts) returns pulled
      and pulled.pulled_to(rope.goat, posts) returns back {
    sweep.real_step_reverses(posts, rope, pulled)
    sweep.real_step_is_unique(posts, pulled, back, rope)
  }
}

// The point that the last stretch swings about.
fn Rope.pivot(self) -> Square {
  claim result == @corner(@contacts.size)

  @contacts.last()?.post else @stake
}

// Returns the heading on which the rope arrives at its last contact. If it leaves on that heading
// too, it's straight there, or has just completed a coil.
fn Rope.arrival(self) -> Offset {
  require @contacts.size > 0

  claim result == @corner(@contacts.size - 1).to(@corner(@contacts.size))

  before = if @contacts.size > 1 { @contacts[@contacts.size - 2].post } else { @stake }
  before.to(@pivot())
}

// Lets go of each post that the swing takes the rope away from.
fn Rope.unwind(edit self, edit swing: Swing, posts: [Square]) {
  spec before = old self
  spec stride = (old swing).stride()
  proved require has_no_repeats(posts), every contact in @contacts { contact.coils >= 0 }
  proved require swing.is_leaving(self, @contacts.size)

  claim swing.stride() == stride and swing.is_leaving(before, @contacts.size)
  claim agree_up_to(before, self, @contacts.size)
  claim stride.backward().catches(posts, before, @contacts.size)

  // The post that holds the rope loses a coil just if the rope swings back past straight there.
  claim if @contacts.last() is some(last) {
    hinge = @contacts.size
    end = swing.posts_met(last.post, posts).first() else swing.to
    (a, first) = (before.corner(hinge - 1), before.corner(hinge + 1))
    uncoils = last.spin != stride.spin
      and stride.lead(a, last.post, first) <= 0 < stride.lead(a, last.post, end)
    last.coils >= 0 and last.coils == before.contacts[hinge - 1].coils - if uncoils { 1 } else { 0 }
  }

  while @contacts.last() is some(last) and last.spin != swing.spin {
    invariant swing.stride() == stride and swing.is_leaving(before, @contacts.size)
    invariant @stake == before.stake and @contacts.size <= before.contacts.size
    invariant every i in 0..@contacts.size { @contacts[i] == before.contacts[i] }

    // The step back would catch each post that has come loose so far.
    invariant stride.backward().catches(posts, before, @contacts.size)

    straight = @arrival()
    met = swing.posts_met(last.post, posts)
    end = swing.end(last.post, met)

    // A rope that only gets as far as straight still touches the post. So it does if it meets
    // another post at that very moment.
    if not swing.leaves(straight, end) { return }
    if last.coils > 0 {
      @contacts[@contacts.size - 1].coils -= 1
      return
    }

    proof sweep.comes_loose(
      stride,
      posts,
      before.corner(@contacts.size - 1),
      last.post,
      before.corner(@contacts.size + 1),
      met,
    )
    _ = @contacts.pop()
    swing.heading = straight
  }
}

// Catches on each post that the rest of the swing meets.
fn Rope.wind(edit self, edit swing: Swing, posts: [Square]) {
  spec before = old self
  spec hinge = before.contacts.size
  spec start = old swing
  spec stride = start.stride()
  proved require has_no_repeats(posts),
    @goat == swing.to,
    swing.stride().is_at(@pivot(), swing.heading)
  spec first_end = start.posts_met(before.pivot(), posts).first() else start.to

  claim swing.stride() == stride and @goat == stride.to
  claim agree_up_to(before, self, hinge) and @corner(hinge + 1) == first_end
  claim if hinge > 0 {
    @contacts[hinge - 1].coils == start.coils_after(before, first_end)
  }

  claim every i in hinge..@contacts.size { @is_caught(stride, posts, i) }

  loop {
    invariant swing.stride() == stride and @goat == stride.to
    invariant agree_up_to(before, self, hinge) and stride.is_at(@pivot(), swing.heading)
    invariant every i in hinge..@contacts.size - 1 { @is_caught(stride, posts, i) }

    // Either this is the first swing, about the hinge, or it's about a post that was just caught.
    invariant if @contacts.size == hinge {
      self == before and swing == start
    } else {
      @corner(hinge + 1) == first_end
        and (hinge == 0 or @contacts[hinge - 1].coils == start.coils_after(before, first_end))
        and @has_just_caught(swing, posts)
    }

    // Each pivot is nearer than the last to the line that the goat walks along.
    decreases stride.depth(@pivot())

    pivot = @pivot()
    met = swing.posts_met(pivot, posts)
    end = swing.end(pivot, met)
    spec count = @contacts.size
    prove if count > hinge {
      stride.bends(posts, @corner(count - 1), pivot, met.first() else stride.to)
        and is_clear(posts, pivot, met.first() else stride.to)
        and turn(swing.spin, swing.heading, @corner(count - 1).to(pivot)) == 0
    } by {
      sweep.bends_freely(stride, posts, @corner(count - 1), pivot, swing.heading, met)
    }

    if @contacts.last() is some(last)
        and last.spin == swing.spin
        and swing.reaches(@arrival(), end) {
      @contacts[@contacts.size - 1].coils += 1
    }

    if met.is_empty() { return }
    @catch_on(met, swing.spin)
    proof sweep.catches_in_line(stride, posts, pivot, swing.heading, met, met.size - 1)
    prove every i in hinge..@contacts.size - 1 { @is_caught(stride, posts, i) } by {
      if i >= count {
        sweep.catches_in_line(stride, posts, pivot, swing.heading, met, i - count)
      }
    }

    swing.heading = end
  }
}

// Adds a contact for each post of a line that the rope has met.
fn Rope.catch_on(edit self, met: [Square], spin: Spin) {
  claim @stake == old @stake and @goat == old @goat
  claim @contacts == old @contacts + met.map(post => Contact { post, spin })

  for post in met { @contacts.push(Contact { post, spin }) }
}

// The last stretch of the rope, partway through a step between two squares. It has got as far as
// `heading`, and has less than half a turn to go.
type Swing { spin: Spin, heading: Offset, from: Square, to: Square }

fn Swing.is_before(self, first: Offset, second: Offset) -> Bool {
  claim result == (turn(@spin, first, second) > 0)
  claim result == (turn(@spin, second, first) < 0)

  first.spin_to(second) == @spin
}

// Returns whether the swing arrives at `mark` on its way to `end`, which counts too.
fn Swing.reaches(self, mark: Offset, end: Offset) -> Bool {
  @is_before(@heading, mark) and not @is_before(end, mark)
}

// Returns whether the swing goes on from `mark` on its way to `end`. It may be at `mark` already.
fn Swing.leaves(self, mark: Offset, end: Offset) -> Bool {
  not @is_before(mark, @heading) and @is_before(mark, end)
}

// Returns the first post that the rope meets as it swings about `pivot`. If it meets several in a
// line, it returns them all, nearest first.
fn Swing.posts_met(self, pivot: Square, posts: [Square]) -> List<Square> {
  proved require has_no_repeats(posts), @stride().is_at(pivot, @heading)

  claim @stride().meets_first(posts, pivot, @heading, result)

  swept = posts.filter(post => {
    is_short_of_goat = @is_before(@from.to(@to), @from.to(post))
    is_short_of_goat and @reaches(pivot.to(post), pivot.to(@to))
  })

  first = swept.filter(post => not swept.any(other => @is_before(pivot.to(other), pivot.to(post))))
  prove every post in swept { posts.has(post) and @stride().passes(pivot, @heading, post) }
  prove every post in posts {
    if @stride().passes(pivot, @heading, post) { swept.has(post) }
  }

  prove every post in first {
    swept.has(post) and every other in swept { @stride().lead(pivot, post, other) >= 0 }
  }

  prove has_no_repeats(swept)
  met = first.sorted_by(post => pivot.to(post).length())
  proof sweep.are_met_first(@stride(), posts, pivot, @heading, swept, met)
  met
}

// Returns the heading at which the rope stops swinging about `pivot`, given the posts that it
// meets.
fn Swing.end(self, pivot: Square, met: [Square]) -> Offset { pivot.to(met.first() else @to) }
