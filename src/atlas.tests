// Every position that a paddock can get into, and the way from each. This is the model for
// src/way.stet, so it doesn't search forward, but counts the steps back from the finish.
import ./game { Game, Position }
import ./grid { Direction }
import ./paddock { Paddock }

// A position, a walk that leads to it, and the place that each allowed step leads on to.
pub data Place {
  position: Position,
  walk: List<Direction>,
  exits: List<(Direction, Size)> = [],
  steps_left: Int? = none,
}

pub data Atlas { places: List<Place> }

pub fn Atlas.new(paddock: Paddock) -> Atlas {
  var places = explore(paddock)
  for edit place in places {
    if place.position.clover.is_empty() { place.steps_left = 0 }
  }

  var count = 0
  while places.any(place => place.steps_left is none) {
    for i in 0..places.size {
      is_next = places[i].exits.any(((_, to)) => places[to].steps_left == count)
      if is_next and places[i].steps_left is none { places[i].steps_left = count + 1 }
    }

    count += 1
    if count > places.size { panic("a paddock can't be finished") }
  }

  Atlas { places }
}

fn explore(paddock: Paddock) -> List<Place> {
  start = Game.new(paddock)
  var places: List<Place> = [Place { position: start.now, walk: [] }]
  var indexes = Map.of_pairs([(start.now, 0)]), waiting = Deque<(Size, Game)>()
  waiting.push_back((0, start))
  while waiting.pop_front() is some((from, before)) {
    var game = copy before
    for direction in [Direction.up, :down, :left, :right] {
      if game.step(direction) is :refused(_) { continue }
      to = indexes.get_or_insert(game.now, places.size)
      places[from].exits.push((direction, to))
      if to == places.size {
        places.push(Place { position: game.now, walk: places[from].walk + [direction] })
        waiting.push_back((to, game))
      }

      game.go_back_to(before.now)
    }
  }

  places
}

// Returns each step of the way from a place, and the position that it leads to.
pub fn Atlas.way_from(self, start: Size) -> List<(Direction, Position)> {
  var way = List<(Direction, Position)>(), at = start
  while @places[at].steps_left is some(count) and count > 0 {
    (direction, to) = @places[at].exits.first_where(((_, i)) => @places[i].steps_left == count - 1)
      else panic("some step leads nearer")
    way.push((direction, @places[to].position))
    at = to
  }

  way
}
