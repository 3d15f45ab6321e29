// Why a step can be played backward, and can only end one way. Together, these say that walking
// back leaves the rope as it was.
part of sweep

// A real step played backward is a real step.
pub proof fn real_step_reverses(posts: [Square], before: Rope, after: Rope) {
  require is_real_step(posts, before, after)
  claim is_real_step(posts, after, before)

  if swing_of(before, after.goat) != 0 {
    stride = stride_of(before, after.goat)
    prove every hinge in 0..before.contacts.size + 1 {
      if stride.sweeps(posts, before, after, hinge) { is_real_step(posts, after, before) }
    } by {
      sweep_reverses(stride, posts, before, after, hinge)
    }
  }
}

// The definition leaves nothing open: only one rope can follow from a step.
pub proof fn real_step_is_unique(posts: [Square], before: Rope, one: Rope, other: Rope) {
  require is_real_step(posts, before, one),
    is_real_step(posts, before, other),
    one.goat == other.goat
  require lies_among(one, posts), lies_among(other, posts)
  claim one == other

  if swing_of(before, one.goat) != 0 {
    stride = stride_of(before, one.goat)
    prove every hinge in 0..before.contacts.size + 1 {
      every other_hinge in 0..before.contacts.size + 1 {
        if stride.sweeps(posts, before, one, hinge)
            and stride.sweeps(posts, before, other, other_hinge) {
          one == other
        }
      }
    } by {
      hinge_is_no_earlier(stride, posts, before, one, hinge, other, other_hinge)
      hinge_is_no_earlier(stride, posts, before, other, other_hinge, one, hinge)
      sweep_is_unique(stride, posts, before, one, other, hinge)
    }
  }
}

proof fn swing_is_depth(stride: Stride, rope: Rope) {
  require stride.from == rope.goat, stride.depth(rope.corner(rope.contacts.size)) > 0
  claim swing_of(rope, stride.to) != 0 and stride_of(rope, stride.to) == stride
}

proof fn swing_reverses(
  stride: Stride,
  posts: [Square],
  hinge: Square,
  first: Square,
  last: Square,
) {
  require stride.swings(posts, hinge, first, last)
  claim stride.backward().swings(posts, hinge, last, first)

  played_backward(stride)
}

proof fn sweep_reverses(stride: Stride, posts: [Square], before: Rope, after: Rope, hinge: Size) {
  require stride.from == before.goat, stride.to == after.goat
  require stride.sweeps(posts, before, after, hinge)
  claim is_real_step(posts, after, before)

  swing_reverses(
    stride,
    posts,
    before.corner(hinge),
    before.corner(hinge + 1),
    after.corner(hinge + 1),
  )

  // What was caught comes loose, and what came loose is caught, about the same hinge.
  prove stride.backward().sweeps(posts, after, before, hinge)
  prove stride.depth(after.corner(after.contacts.size)) > 0
  swing_is_depth(stride.backward(), after)
}

// The rope runs on from its corner `i` to the goat, or to a post that it has met in this step.
proof fn next_corner(stride: Stride, posts: [Square], rope: Rope, hinge: Size, i: Size) {
  require stride.to == rope.goat, lies_among(rope, posts), stride.catches(posts, rope, hinge)
  require hinge <= i <= rope.contacts.size
  claim stride.runs_to(posts, rope.corner(i), rope.corner(i + 1))
}

spec fn Stride.runs_to(self, posts: [Square], a: Square, b: Square) -> Bool {
  is_clear(posts, a, b) and (b == @to or (posts.has(b) and @meets(a, b)))
}

// If a post comes loose, the rope can't instead stop short of being straight there.
proof fn loose_post_is_no_hinge(
  stride: Stride,
  posts: [Square],
  a: Square,
  post: Square,
  first: Square,
  last: Square,
) {
  require stride.backward().meets(a, post), stride.backward().bends(posts, a, post, first)
  require stride.swings(posts, post, first, last), stride.runs_to(posts, post, last)
  claim stride.backward().coils_made(stride.backward().spin, a, post, last, first) == 1
  claim stride.coils_made(stride.backward().spin, a, post, first, last) == 0

  played_backward(stride)
}

proof fn hinge_is_no_earlier(
  stride: Stride,
  posts: [Square],
  before: Rope,
  one: Rope,
  hinge: Size,
  other: Rope,
  other_hinge: Size,
) {
  require stride.to == other.goat, lies_among(other, posts)
  require stride.sweeps(posts, before, one, hinge), stride.sweeps(posts, before, other, other_hinge)
  claim hinge >= other_hinge

  // The other rope's hinge would have to lose a coil that it doesn't have.
  if hinge < other_hinge {
    i = other_hinge
    next_corner(stride, posts, other, i, i)
    prove before.contacts[i - 1].coils == 0
      and before.contacts[i - 1].spin == stride.backward().spin
    loose_post_is_no_hinge(
      stride,
      posts,
      before.corner(i - 1),
      before.corner(i),
      before.corner(i + 1),
      other.corner(i + 1),
    )
    prove other.contacts[i - 1].coils >= 0
  }
}

// Two stretches from one corner are the same if neither has swung past the other's post.
proof fn same_stretch(stride: Stride, posts: [Square], a: Square, b: Square, c: Square) {
  require stride.depth(a) > 0, stride.runs_to(posts, a, b), stride.runs_to(posts, a, c)
  require c == stride.to or stride.lead(a, b, c) >= 0, b == stride.to or stride.lead(a, c, b) >= 0
  claim b == c

  depth_falls(stride, a, b)
  depth_falls(stride, a, c)
  along_line(stride, a, b, c)
  along_line(stride, a, c, b)
}

// Two ropes that swing about the same hinge agree on each corner beyond it, in turn.
proof fn same_corners(
  stride: Stride,
  posts: [Square],
  before: Rope,
  one: Rope,
  other: Rope,
  hinge: Size,
  i: Size,
) {
  require stride.to == one.goat, stride.to == other.goat
  require lies_among(one, posts), lies_among(other, posts)
  require stride.sweeps(posts, before, one, hinge), stride.sweeps(posts, before, other, hinge)
  require hinge <= i <= one.contacts.size
  claim i <= other.contacts.size
  claim one.corner(i) == other.corner(i) and one.corner(i + 1) == other.corner(i + 1)
  decreases i

  if i > hinge {
    same_corners(stride, posts, before, one, other, hinge, i - 1)
    prove stride.meets(one.corner(i - 1), one.corner(i))
    prove stride.bends(posts, one.corner(i - 1), one.corner(i), one.corner(i + 1))
    prove stride.bends(posts, one.corner(i - 1), one.corner(i), other.corner(i + 1))
  }

  prove one.corner(i) == other.corner(i)

  // From there, each runs to the goat or to a post that it has met, and neither skips the other's.
  next_corner(stride, posts, one, hinge, i)
  next_corner(stride, posts, other, hinge, i)
  same_stretch(stride, posts, one.corner(i), one.corner(i + 1), other.corner(i + 1))
}

proof fn sweep_is_unique(
  stride: Stride,
  posts: [Square],
  before: Rope,
  one: Rope,
  other: Rope,
  hinge: Size,
) {
  require stride.to == one.goat, stride.to == other.goat
  require lies_among(one, posts), lies_among(other, posts)
  require stride.sweeps(posts, before, one, hinge), stride.sweeps(posts, before, other, hinge)
  claim one == other

  same_corners(stride, posts, before, one, other, hinge, hinge)
  same_corners(stride, posts, before, one, other, hinge, one.contacts.size)
  prove every i in 0..one.contacts.size { one.contacts[i] == other.contacts[i] } by {
    if i >= hinge { same_corners(stride, posts, before, one, other, hinge, i) }
  }
}
