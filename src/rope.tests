import ./walks { at, steps }

const stake = Square { x: 1, y: 3 }

// Returns the rope after a walk that starts just right of the stake, at (2, 3).
fn after(walk: Str, posts: [Square]) -> Rope {
  var rope = Rope.new(stake, :right) else panic("the stake is at the fence")
  for direction in steps(walk) {
    next = rope.goat.neighbor(direction) else panic("the walk hits the fence")
    rope = rope.pulled_to(next, posts + [stake])
  }

  rope
}

fn clockwise(post: Square, coils: Int = 0) -> Contact { Contact { post, spin: :clockwise, coils } }
fn counter(post: Square) -> Contact { Contact { post, spin: :counterclockwise } }

test "a rope that touches nothing is a straight line" {
  rope = after("RRRUUU", [at(4, 5)])
  expect rope.contacts == [] and rope.length() == 5 * one_square
}

test "the rope catches on the side that the goat passed, and comes loose when she walks back" {
  posts = [at(4, 3)]
  expect after("URRRRDDDD", posts).contacts == [clockwise(at(4, 3))]
  expect after("DRRRRUUUU", posts).contacts == [counter(at(4, 3))]
  expect after("URRRDDDDL", posts).length() == 6 * one_square
  expect after("URRRRDDDDUUUU", posts).contacts == []
}

test "a rope that runs straight past a post remembers the side" {
  posts = [at(4, 3)]
  expect after("URRRRD", posts).contacts == [clockwise(at(4, 3))]
  expect after("URRRRD", posts).length() == 5 * one_square
  expect after("URRRRDU", posts).contacts == []
  expect after("DRRRRUU", posts).contacts == [counter(at(4, 3))]
}

test "posts in a line are caught together, and let go together" {
  posts = [at(7, 3), at(3, 3), at(5, 3)]
  line = [clockwise(at(3, 3)), clockwise(at(5, 3)), clockwise(at(7, 3))]
  expect after("URRRRRRD", posts).contacts == line
  expect after("URRRRRRDD", posts).contacts == line
  expect after("URRRRRRDDUU", posts).contacts == []
}

test "a rope that weaves along a line of posts holds on to each" {
  posts = [at(3, 3), at(5, 3), at(7, 3)]
  weave = [clockwise(at(3, 3)), counter(at(5, 3)), clockwise(at(7, 3))]
  expect after("URRDDRRUURRD", posts).contacts == weave
  expect after("URRDDRRUURRDD", posts).contacts == weave
  expect after("URRDDRRUURRDU", posts).contacts == weave[..2]
}

test "a post that's met just as another comes loose keeps the rope against both" {
  posts = [at(3, 3), at(5, 3)]
  expect after("URRDDRR", posts).contacts == [clockwise(at(3, 3))]
  expect after("URRDDRRUU", posts).contacts == [clockwise(at(3, 3)), counter(at(5, 3))]
}

test "each lap of a post adds a coil, which has to be unwound" {
  posts = [at(4, 3)]
  lap = "DLLUURRD"
  back = "ULLDDRRU"
  expect after("URRRD" + lap.repeat(2), posts).contacts == [clockwise(at(4, 3), coils: 2)]
  expect after("URRRD" + lap.repeat(2), posts).length() == 4 * one_square + 2 * coil_length
  expect after("URRRD" + lap.repeat(2) + back + "U", posts).contacts == [clockwise(at(4, 3))]
  expect after("URRRD" + lap.repeat(2) + back.repeat(2) + "U", posts).contacts == []
}

test "circling the stake winds nothing" { expect after("DLLUURRD".repeat(3), []) == after("", []) }

test "the stake catches a rope that comes back past it" {
  rope = after("URRRDDLLLLLUU", [at(4, 3)])
  expect rope.contacts == [clockwise(at(4, 3)), clockwise(stake)]
}
