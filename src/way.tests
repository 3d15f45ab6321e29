import ./atlas { Atlas }
import ./layouts { paddocks }
import ./plays { played }
import ./walks { steps }

fn way_after(paddock_number: Int, walk: Str) -> List<Direction> {
  game = played(paddock_number, walk).game
  find_way(game.paddock, game.now)
}

test way_after {
  1, ""           => steps("URRDRR")
  1, "URRDRR"     => steps("")
  4, "UURRRRDDDD" => steps("UUULLLDDDDRRR")
}

test "from every position in every paddock, the way is the first of the shortest walks" {
  set_time_limit(120s)
  paddock = paddocks[each(0..paddocks.size)]
  atlas = Atlas.new(paddock)
  for i, place in atlas.places {
    expect find_way(paddock, place.position) == atlas.way_from(i).map(step => step.0)
  }
}
