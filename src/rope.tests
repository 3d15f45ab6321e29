import random
import ./grid { columns, rows }
import ./real_rope { Route, measure }
import ./walks { at, steps }

const stake = Square { x: 1, y: 3 }

// Returns the rope after a walk that starts just right of the stake, at (2, 3).
fn after(walk: Str, posts: [Square]) -> Rope {
  var rope = Rope.new(stake, :right) else panic("the stake is at the fence")
  for direction in steps(walk) {
    next = rope.goat.neighbor(direction) else panic("the walk hits the fence")
    rope = rope.pulled_to(next, posts + [stake])
  }

  rope
}

fn clockwise(post: Square, coils: Int = 0) -> Contact { Contact { post, spin: :clockwise, coils } }
fn counter(post: Square) -> Contact { Contact { post, spin: :counterclockwise } }

test "a rope that touches nothing is a straight line" {
  rope = after("RRRUUU", [at(4, 5)])
  expect rope.contacts == [] and rope.length() == 5 * one_square
}

test "the rope catches on the side that the goat passed, and comes loose when she walks back" {
  posts = [at(4, 3)]
  expect after("URRRRDDDD", posts).contacts == [clockwise(at(4, 3))]
  expect after("DRRRRUUUU", posts).contacts == [counter(at(4, 3))]
  expect after("URRRDDDDL", posts).length() == 6 * one_square
  expect after("URRRRDDDDUUUU", posts).contacts == []
}

test "a rope that runs straight past a post remembers the side" {
  posts = [at(4, 3)]
  expect after("URRRRD", posts).contacts == [clockwise(at(4, 3))]
  expect after("URRRRD", posts).length() == 5 * one_square
  expect after("URRRRDU", posts).contacts == []
  expect after("DRRRRUU", posts).contacts == [counter(at(4, 3))]
}

test "posts in a line are caught together, and let go together" {
  posts = [at(7, 3), at(3, 3), at(5, 3)]
  line = [clockwise(at(3, 3)), clockwise(at(5, 3)), clockwise(at(7, 3))]
  expect after("URRRRRRD", posts).contacts == line
  expect after("URRRRRRDD", posts).contacts == line
  expect after("URRRRRRDDUU", posts).contacts == []
}

test "a rope that weaves along a line of posts holds on to each" {
  posts = [at(3, 3), at(5, 3), at(7, 3)]
  weave = [clockwise(at(3, 3)), counter(at(5, 3)), clockwise(at(7, 3))]
  expect after("URRDDRRUURRD", posts).contacts == weave
  expect after("URRDDRRUURRDD", posts).contacts == weave
  expect after("URRDDRRUURRDU", posts).contacts == weave[..2]
}

test "a post that's met just as another comes loose keeps the rope against both" {
  posts = [at(3, 3), at(5, 3)]
  expect after("URRDDRR", posts).contacts == [clockwise(at(3, 3))]
  expect after("URRDDRRUU", posts).contacts == [clockwise(at(3, 3)), counter(at(5, 3))]
}

test "each lap of a post adds a coil, which has to be unwound" {
  posts = [at(4, 3)]
  lap = "DLLUURRD"
  back = "ULLDDRRU"
  expect after("URRRD" + lap.repeat(2), posts).contacts == [clockwise(at(4, 3), coils: 2)]
  expect after("URRRD" + lap.repeat(2), posts).length() == 4 * one_square + 2 * coil_length
  expect after("URRRD" + lap.repeat(2) + back + "U", posts).contacts == [clockwise(at(4, 3))]
  expect after("URRRD" + lap.repeat(2) + back.repeat(2) + "U", posts).contacts == []
}

test "circling the stake winds nothing" { expect after("DLLUURRD".repeat(3), []) == after("", []) }

test "the stake catches a rope that comes back past it" {
  rope = after("URRRDDLLLLLUU", [at(4, 3)])
  expect rope.contacts == [clockwise(at(4, 3)), clockwise(stake)]
}

// Wanders at random, checking each step against a real rope, and then walks all the way back.
fn wander_and_return(other_posts: [Square], seed: u64) {
  var rng = random.new(seed), ropes = [after("", [])] + List<Rope>()
  posts = other_posts.filter(post => post != stake and post != ropes[0].goat) + [stake]
  var route = Route.new(stake, posts), direction = Direction.right
  route.walk_to(ropes[0].goat)
  for _ in 0..150 {
    // Keeping on in one direction for a while gets her around more posts.
    if rng.below(2) == 0 { direction = Direction.all[rng.below(4)] }
    rope = ropes[ropes.size - 1]
    next = rope.goat.neighbor(direction) else continue
    if posts.has(next) { continue }

    pulled = rope.pulled_to(next, posts)
    route.walk_to(next)
    expect route.is_followed_by(pulled)
    expect (F64(pulled.length()) / F64(one_square) - measure(pulled)).abs() < 0.0001
    ropes.push(pulled)
  }

  var returning = ropes[ropes.size - 1]
  for earlier in reverse ropes[..ropes.size - 1] {
    returning = returning.pulled_to(earlier.goat, posts)
    expect returning == earlier
  }
}

test "among any posts, the rope lies as a real one would" (posts: List<Square>, seed: u64) {
  wander_and_return(Set.of(posts).keys(), seed)
}

test "in an orchard, where posts line up every way, it does too" (seed: u64) {
  var posts = List<Square>()
  for x in 1..columns by 2 {
    for y in 1..rows by 2 { posts.push(at(x, y)) }
  }

  wander_and_return(posts, seed)
}

test "the check against a real rope refuses wrong ropes" {
  posts = [at(4, 3), stake]
  var route = Route.new(stake, posts)
  for square in [at(2, 2), at(6, 2), at(6, 3)] { route.walk_to(square) }
  expect route.is_followed_by(Rope { stake, contacts: [clockwise(at(4, 3))], goat: at(6, 3) })

  wrong: List<Contact> = each([], [counter(at(4, 3))], [clockwise(at(4, 3), coils: 1)])
  expect not route.is_followed_by(Rope { stake, contacts: wrong, goat: at(6, 3) })
}
