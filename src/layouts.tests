import ./game { Game, rope_after_step }
import ./grid { Direction }
import ./real_rope { Route }
import ./rope { Rope }
import ./solver { shortest_walk }

fn solution(paddock: Paddock) -> List<Direction> {
  shortest_walk(paddock) else panic("a paddock can't be finished")
}

test "every paddock can be finished" {
  paddock = paddocks[each(0..paddocks.size)]
  var game = Game.new(paddock)
  for direction in solution(paddock) {
    expect not game.is_finished()
    expect game.step(direction) is :walked | :ate
  }

  expect game.is_finished()
}

test "each paddock takes a few more steps than the last" {
  expect paddocks.map(paddock => solution(paddock).size) == [6, 6, 9, 16, 19, 26, 29, 33, 37, 42]
}

// This tries every step from every way that the rope can lie. Since each can be walked back, the
// goat can always return to the start, and finish the paddock from there.
test "in every paddock, each step leaves the rope as a real one, and walking back undoes it" {
  paddock = paddocks[each(0..paddocks.size)]
  var start = Route.new(paddock.first_rope.stake, paddock.posts)
  start.walk_to(paddock.first_rope.goat)

  var seen = Set<Rope>(), waiting: List<(Rope, Route)> = [(paddock.first_rope, start)]
  while waiting.pop() is some((rope, route)) {
    for direction in Direction.all {
      next = rope_after_step(paddock, rope, direction) catch _ { continue }
      var longer = copy route
      longer.walk_to(next.goat)
      expect longer.is_followed_by(next)
      expect rope_after_step(paddock, next, direction.opposite()) == rope
      if seen.add(next) { waiting.push((next, longer)) }
    }
  }

  expect seen.size > 40
}
