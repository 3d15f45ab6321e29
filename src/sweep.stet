// What a real rope does in one step, for the claims in rope.stet. None of this runs, and it has
// its own test of which side a post is on, so that a slip in the code's can't change both.
//
// The rope before a step and the rope after it are the same as far as one corner, the hinge. Beyond
// that, the old rope's posts have come loose, the new rope's have been caught, and there's no post
// in the ground between the two. Coming loose is just being caught, with the step played backward.
import ./grid { Offset, Spin, Square }
import ./rope { Rope }

part proofs/sweep, proofs/retrace

// Positive if the shorter turn from `first` to `second` goes this way, and 0 if they're in line.
pub spec fn turn(spin: Spin, first: Offset, second: Offset) -> Int {
  opaque
  cross = first.dx * second.dy - first.dy * second.dx
  if spin is :clockwise { cross } else { -cross }
}

pub spec fn are_neighbors(a: Square, b: Square) -> Bool {
  (a.x == b.x and (a.y == b.y + 1 or b.y == a.y + 1))
    or (a.y == b.y and (a.x == b.x + 1 or b.x == a.x + 1))
}

pub spec fn has_no_repeats(posts: [Square]) -> Bool {
  every i in 0..posts.size {
    every j in 0..i { posts[i] != posts[j] }
  }
}

spec fn is_between(a: Square, post: Square, b: Square) -> Bool {
  opaque
  turn(:clockwise, a.to(b), a.to(post)) == 0
    and (a.x < post.x < b.x or b.x < post.x < a.x or a.y < post.y < b.y or b.y < post.y < a.y)
}

// A straight stretch of rope runs through no post.
pub spec fn is_clear(posts: [Square], a: Square, b: Square) -> Bool {
  opaque
  every post in posts { not is_between(a, post, b) }
}

// The rope bends only at posts, and runs through none.
pub spec fn lies_among(rope: Rope, posts: [Square]) -> Bool {
  not posts.has(rope.goat)
    and (every contact in rope.contacts { posts.has(contact.post) and contact.coils >= 0 })
    and every i in 0..rope.contacts.size + 1 { is_clear(posts, rope.corner(i), rope.corner(i + 1)) }
}

// A step of the goat's, and the way that it swings her rope.
pub data Stride { from: Square, to: Square, spin: Spin }

pub spec fn Stride.backward(self) -> Stride {
  Stride {
    from: @to,
    to: @from,
    spin: if @spin is :clockwise { :counterclockwise } else { :clockwise },
  }
}

// Positive if a rope that swings about `a` and runs through `b` has yet to get to `point`, and
// negative if it has passed it.
pub spec fn Stride.lead(self, a: Square, b: Square, point: Square) -> Int {
  turn(@spin, a.to(b), a.to(point))
}

// Positive on the rope's side of the line that the goat walks along. It can only meet posts there.
pub spec fn Stride.depth(self, point: Square) -> Int { @lead(@from, @to, point) }

// A rope that swings about `a` gets to `post` during this step.
pub spec fn Stride.meets(self, a: Square, post: Square) -> Bool {
  opaque
  @depth(post) > 0 and @lead(a, post, @from) < 0 <= @lead(a, post, @to)
}

// The rope from `a` presses on `post`, and swings on about it as far as `c`, crossing no other.
pub spec fn Stride.bends(self, posts: [Square], a: Square, post: Square, c: Square) -> Bool {
  opaque
  @lead(a, post, c) >= 0 and every other in posts {
    if @depth(other) > 0 and @lead(a, post, other) >= 0 { @lead(post, c, other) >= 0 }
  }
}

// The rope swings about `hinge` from `first` to `last`, crossing no post.
pub spec fn Stride.swings(
  self,
  posts: [Square],
  hinge: Square,
  first: Square,
  last: Square,
) -> Bool {
  opaque
  @depth(hinge) > 0 and @lead(hinge, first, last) > 0 and every post in posts {
    if @depth(post) > 0 and @lead(hinge, first, post) > 0 { @lead(hinge, last, post) >= 0 }
  }
}

// This step catches the rope on each of its posts beyond the corner `hinge`.
pub spec fn Stride.catches(self, posts: [Square], rope: Rope, hinge: Size) -> Bool {
  every i in hinge..rope.contacts.size {
    rope.contacts[i].spin == @spin
      and rope.contacts[i].coils == 0
      and @meets(rope.corner(i), rope.corner(i + 1))
      and @bends(posts, rope.corner(i), rope.corner(i + 1), rope.corner(i + 2))
  }
}

// The rope comes from `a`, and goes around `hinge` in the way `spin`. Swinging from `first` to
// `last` completes a coil if it winds the rope on until that's straight again.
pub spec fn Stride.coils_made(
  self,
  spin: Spin,
  a: Square,
  hinge: Square,
  first: Square,
  last: Square,
) -> Int {
  opaque
  if spin == @spin and @lead(a, hinge, first) < 0 <= @lead(a, hinge, last) { 1 } else { 0 }
}

// The two ropes go the same way as far as the corner `hinge`. Only the coils there may differ.
pub spec fn agree_up_to(before: Rope, after: Rope, hinge: Size) -> Bool {
  before.stake == after.stake
    and hinge <= before.contacts.size
    and hinge <= after.contacts.size
    and every i in 0..hinge {
      before.contacts[i].post == after.contacts[i].post
        and before.contacts[i].spin == after.contacts[i].spin
        and (i == hinge - 1 or before.contacts[i].coils == after.contacts[i].coils)
    }
}

// This step swings the rope from `before` to `after`, about the corner `hinge`.
pub spec fn Stride.sweeps(self, posts: [Square], before: Rope, after: Rope, hinge: Size) -> Bool {
  (a, post) = (before.corner(hinge - 1), before.corner(hinge))
  (first, last) = (before.corner(hinge + 1), after.corner(hinge + 1))
  agree_up_to(before, after, hinge)
    and @backward().catches(posts, before, hinge)
    and @swings(posts, post, first, last)
    and @catches(posts, after, hinge)
    and if hinge > 0 {
      was = before.contacts[hinge - 1]
      after.contacts[hinge - 1].coils
        == was.coils
          + @coils_made(was.spin, a, post, first, last)
          - @backward().coils_made(was.spin, a, post, last, first)
    }
}

// Positive if a step to `next` swings the rope's last stretch clockwise, and 0 if it's in line.
spec fn swing_of(rope: Rope, next: Square) -> Int {
  pivot = rope.corner(rope.contacts.size)
  turn(:clockwise, pivot.to(rope.goat), pivot.to(next))
}

spec fn stride_of(rope: Rope, next: Square) -> Stride {
  spin: Spin = if swing_of(rope, next) > 0 { :clockwise } else { :counterclockwise }
  Stride { from: rope.goat, to: next, spin }
}

// A real rope that lay as `before` lies as `after`, once the goat has taken her step.
pub spec fn is_real_step(posts: [Square], before: Rope, after: Rope) -> Bool {
  opaque

  // A step in line with the last stretch only makes that longer or shorter.
  if swing_of(before, after.goat) == 0 {
    return after.stake == before.stake and after.contacts == before.contacts
  }

  any hinge in 0..before.contacts.size + 1 {
    stride_of(before, after.goat).sweeps(posts, before, after, hinge)
  }
}
