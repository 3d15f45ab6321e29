import ./app { App }
import ./game { Game, rope_after_step }
import ./grid { Direction }
import ./plays { every_lie, played }
import ./real_rope { Route }
import ./rope { Rope }
import ./rope_line { trace_rope }
import ./solver { shortest_walk, shortest_wrong_walk }
import ./walks { at, steps }

test "every paddock can be finished" {
  paddock = paddocks[each(0..paddocks.size)]
  var game = Game.new(paddock)
  for direction in shortest_walk(paddock) {
    expect not game.is_finished()
    expect game.step(direction) is :walked | :ate
  }

  expect game.is_finished()
}

test "every paddock has a few patches of clover" {
  expect paddocks[each(0..paddocks.size)].clover.size >= 2
}

test "each paddock takes a few more steps than the last" {
  expect paddocks.map(paddock => shortest_walk(paddock).size)
    == [6, 8, 11, 16, 19, 26, 29, 33, 37, 42]
}

// Returns the most coils that the rope can have on any one post.
fn most_coils(start: App) -> Int {
  var most = 0
  for app in every_lie(start) {
    for post in app.game.paddock.posts {
      contacts = app.game.now.rope.contacts.filter(contact => contact.post == post)
      most = max(most, contacts.sum(contact => contact.coils))
    }
  }

  most
}

test "no paddock's rope can make more coils on a post than there's room for beads" {
  expect most_coils(App.new(each(0..paddocks.size))) <= max_coils
}

// The fifth paddock is at the limit, which shows that the test above finds coils.
expect most_coils(played(5, "")) == 4

test "the last paddock leaves the trophy's square bare, and out of the rope's reach" {
  start = played(paddocks.size, "")
  paddock = start.game.paddock
  expect not (paddock.posts + paddock.ponds + paddock.clover).has(trophy_square)

  // The rope's line ends at the goat. It's tried at every twentieth of each stretch.
  (x, y) = (F64(trophy_square.x), F64(trophy_square.y))
  for app in every_lie(start) {
    line = trace_rope(app.game.now.rope, paddock.posts)
    for i in 1..line.size {
      for twentieths in 0..=20 {
        point = line[i - 1].toward(line[i], F64(twentieths) / 20.0)
        expect max((point.x - x).abs(), (point.y - y).abs()) > 0.5
      }
    }
  }
}

// Going a long way around would use up any rope, so a wrong way only counts if a child might try
// it.
const tempting_detour = 4

// Returns a walk that's nearly as short as the right one, but passes a post on the wrong side.
fn tempting_wrong_walk(paddock: Paddock, patch: Square) -> List<Direction>? {
  right_walk = shortest_walk(Paddock { ..paddock, clover: [patch] })
  shortest_wrong_walk(paddock, patch, right_walk.size + tempting_detour)
}

test "after the first paddock, the side on which she passes a post decides if she gets her clover" {
  paddock = paddocks[each(1..paddocks.size)]
  wrong_walks = paddock.clover.filter_map(patch => tempting_wrong_walk(paddock, patch))
  expect not wrong_walks.is_empty()
  for walk in wrong_walks {
    var game = Game.new(paddock)
    outcomes = walk.map(direction => game.step(direction))
    expect outcomes.first_where(outcome => outcome is :refused(_)) == :refused(:rope_too_short)
  }
}

test "a paddock whose rope is long enough for either side isn't a puzzle" {
  (paddock, patch) = (played(2, "").game.paddock, at(8, 5))
  expect tempting_wrong_walk(paddock, patch) == steps("UURRRDDDDR")
  expect tempting_wrong_walk(Paddock { ..paddock, rope_length: 7 }, patch) is none
}

// This tries every step from every way that the rope can lie. Since each can be walked back, the
// goat can always return to the start, and finish the paddock from there.
test "in every paddock, each step leaves the rope as a real one, and walking back undoes it" {
  paddock = paddocks[each(0..paddocks.size)]
  var start = Route.new(paddock.first_rope.stake, paddock.posts)
  start.walk_to(paddock.first_rope.goat)

  var seen = Set<Rope>(), waiting: List<(Rope, Route)> = [(paddock.first_rope, start)]
  while waiting.pop() is some((rope, route)) {
    for direction in Direction.all {
      next = rope_after_step(paddock, rope, direction) catch _ { continue }
      var longer = copy route
      longer.walk_to(next.goat)
      expect longer.is_followed_by(next)
      expect rope_after_step(paddock, next, direction.opposite()) == rope
      if seen.add(next) { waiting.push((next, longer)) }
    }
  }

  expect seen.size > 40
}
