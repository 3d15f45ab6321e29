import ./atlas { Atlas }
import ./game { Game }
import ./layouts { paddocks }
import ./walks { steps }

fn way_after(paddock_number: Int, walk: Str) -> List<Direction> {
  var game = Game.new(paddocks[paddock_number - 1])
  for direction in steps(walk) { _ = game.step(direction) }
  find_way(game.paddock, game.now)
}

test way_after {
  1, ""           => steps("URRDRR")
  1, "URRDRR"     => steps("")
  4, "UURRRRDDDD" => steps("UUULLLDDDDRRR")
}

test "from every position in every paddock, the way is the first of the shortest walks" {
  set_time_limit(120s)
  paddock = paddocks[each(0..paddocks.size)]
  atlas = Atlas.new(paddock)
  for i, place in atlas.places {
    expect find_way(paddock, place.position) == atlas.way_from(i).map(step => step.0)
  }
}
