import math { pi, tau }
import random
import ./app { App, PaddockIndex }
import ./atlas { Atlas }
import ./layouts { paddocks }
import ./plays { play, played }
import ./walks { at, steps }

fn arrows_of(app: App) -> List<Arrow> { copy (app.hint else return []).arrows() }

// Lists the arrows as in "U52 R62", which is up on (5, 2) and right on (6, 2).
fn arrows_after(paddock_number: Int, keys: Str) -> Text {
  arrows_of(played(paddock_number, keys))
    .map(
      arrow => "{arrow.direction.name.first_bytes(1).upper_ascii()}{arrow.square.x}{arrow.square.y}"
    )
    .join(" ")
}

test arrows_after {
  1, "H"                 => "U52 R62 R72"
  1, "HH"                => ""
  1, "UH"                => "R62 R72"
  1, "URRDRRH"           => ""
  4, "UURRRRDDDDH"       => "U83 U82 U81"
  4, "H"                 => "U42 U41 R51"
  4, "HU"                => "U41 R51"
  4, "HUH"               => "U41 R51 R61 R71 R81"
  4, "HUL"               => ""
  4, "HULB"              => "U41 R51"
  4, "HULBB"             => "U42 U41 R51"
  4, "HULBBB"            => "U42 U41 R51"
  4, "UHB"               => ""
  4, "HUHHB"             => "U42 U41 R51"
  5, "URRRRRRDDLLUURRRH" => "L82 L72 D73"
  5, "URRRDDLLUURRDH"    => "U62 U61 R71"
  8, "H"                 => "U21 U20 R30"
  8, "HL"                => "U21 U20 R30"
  9, "DRRRRURRRUUUUH"    => "D83 D84 D85"
  9, "DRRRRURRRUUUUHDDD" => ""
}

fn blamed_after(paddock_number: Int, keys: Str) -> List<Square> {
  played(paddock_number, keys).hint?.leg.posts_to_blame else []
}

test blamed_after {
  1, "H"                    => []
  4, "UURRRRDDDDH"          => [at(6, 2)]
  4, "UURRRRDDDDHHUU"       => [at(6, 2)]
  4, "UURRRRDDDDHHUUU"      => []
  4, "UURRRRDDDDHHUUUB"     => [at(6, 2)]
  9, "DRRRRURRRUUUUH"       => [at(4, 5), at(7, 4)]
  9, "DRRRRURRRUUUUHDDD"    => []
  5, "URRRUULLDDRRUULLDDHH" => [at(5, 1)]
  5, "URRRRRRDDLLUURRRH"    => [at(8, 3)]
  5, "URRRDDLLUURRDH"       => []
}

test "a post that keeps the rope is to blame only if it has lost over half a turn at the bite" {
  // This way unwinds exactly half a turn.
  expect blamed_after(5, "URRRDDLLUULH") == []

  // This one unwinds a little more than that, but winds some back on before the bite.
  expect blamed_after(5, "URRRDDLLUURRDDLLH") == []
  expect blamed_after(5, "URRRDDLLUURRDDLLUH") == [at(5, 3)]
}

test "a second H shows all the steps to the bite, and walking them uses them up" {
  (paddock_number, walk, way, bite) = each(
    (4, "UURRRRDDDD", "UUULLLDDDDRRR", at(8, 5)),
    (5, "URRRUULLDDRRUULLDD", "UURRDDLLUURRDRRR", at(9, 1)),
    (5, "URRRDDLLUURRD", "UURRR", at(9, 1)),
    (8, "", "UURRRRRRRR", at(10, 0)),
  )
  var app = played(paddock_number, walk + "HH")
  expect arrows_of(app).map(arrow => arrow.direction) == steps(way)
  play(edit app, way)
  expect app.mood == :eating and app.game.now.rope.goat == bite and app.hint is none
}

test "starting again or changing the paddock clears the hint" {
  var app = played(4, "H")
  app.move_on(each(-1, 0, 1))
  expect app.hint is none
}

test "following the hints finishes the last paddock in 42 steps, and then H does nothing" {
  var app = played(10, "")
  for _ in 0..42 {
    if app.hint is none { app.ask_for_hint() }
    app.walk(arrows_of(app)[0].direction)
    expect app.mood is not :stopped(_, _)
  }

  finished = copy app
  app.ask_for_hint()
  expect app.game.is_finished() and app == finished
}

// The model's way from a place, as far as the step that leaves less clover.
fn expected_leg(atlas: Atlas, place: Size) -> List<(Direction, Position)> {
  way = atlas.way_from(place)
  patches = atlas.places[place].position.clover.size
  bite = way.find_where(step => step.1.clover.size < patches) else return []
  copy way[..bite + 1]
}

fn expected_arrows(atlas: Atlas, place: Size) -> List<Arrow> {
  expected_leg(atlas, place).map(((direction, to)) => Arrow { direction, square: to.rope.goat })
}

// A rope is bent around a post if it's coiled there, or would be shorter by cutting the corner.
fn is_bent_around(rope: Rope, post: Square) -> Bool {
  corners = [rope.stake] + rope.contacts.map(contact => contact.post) + [rope.goat]
  for i, contact in rope.contacts {
    (before, after) = (corners[i], corners[i + 2])
    detour = distance(before, post) + distance(post, after) - distance(before, after)
    if contact.post == post and (contact.coils > 0 or detour > 1e-9) { return true }
  }

  false
}

// How far the rope goes around a post, in radians, over all the places where it touches it.
fn angle_around(rope: Rope, post: Square) -> F64 {
  corners = [rope.stake] + rope.contacts.map(contact => contact.post) + [rope.goat]
  var total = 0.0
  for i, contact in rope.contacts {
    if contact.post != post { continue }
    way = if contact.spin is :clockwise { 1.0 } else { -1.0 }
    turn = way * (bearing(post, corners[i + 2]) - bearing(corners[i], post))
    total += turn - tau * (turn / tau + 1e-9).floor() + tau * F64(contact.coils)
  }

  total
}

fn bearing(from: Square, to: Square) -> F64 { F64(to.y - from.y).atan2(F64(to.x - from.x)) }

fn distance(from: Square, to: Square) -> F64 { F64(to.x - from.x).hypot(F64(to.y - from.y)) }

test "from every position in every paddock, the leg has the right steps and blames the right posts" {
  set_time_limit(120s)
  paddock = paddocks[each(0..paddocks.size)]
  atlas = Atlas.new(paddock)
  for i, place in atlas.places {
    leg = next_leg(paddock, place.position)
    expect leg.steps == expected_arrows(atlas, i)

    ropes = expected_leg(atlas, i).map(step => step.1.rope)
    to_blame = paddock.posts.filter(post => {
      comes_off = ropes.any(rope => rope.contacts.all(contact => contact.post != post))
      at_bite = ropes.last() else return false
      unwound = angle_around(place.position.rope, post) - angle_around(at_bite, post)
      (comes_off or unwound > pi + 1e-9) and is_bent_around(place.position.rope, post)
    })

    expect Set.of(leg.posts_to_blame) == Set.of(to_blame)
  }
}

// The model keeps a plain list of arrows, and never works them out again as she walks.
test "whatever is pressed, the arrows are the ones that the rules give" (
  paddock_index: PaddockIndex,
  seed: u64,
) {
  var app = App.new(paddock_index), rng = random.new(seed)
  atlas = Atlas.new(app.game.paddock)
  var place = 0, arrows = List<Arrow>(), past = List<(Size, List<Arrow>)>()
  for _ in 0..200 {
    match rng.below(8) {
      0 | 1 => {
        app.ask_for_hint()
        leg = expected_arrows(atlas, place)
        arrows = if arrows.is_empty() {
          copy leg.first_items(3)
        } else if arrows == leg {
          []
        } else {
          leg
        }
      }
      2 => {
        app.undo()
        if past.pop() is some(earlier) { (place, arrows) = earlier }
      }
      choice => {
        any_step = Direction.all[rng.below(4)]
        direction = if choice < 5 { arrows.first()?.direction else any_step } else { any_step }
        app.walk(direction)
        if atlas.places[place].exits.first_where(exit => exit.0 == direction) is some((_, to)) {
          past.push((place, arrows))
          place = to
          arrows = if arrows.first()?.direction == direction { copy arrows[1..] } else { [] }
        }
      }
    }

    expect arrows_of(app) == arrows and (app.hint is none) == arrows.is_empty()
    expect app.game.now == atlas.places[place].position
  }
}
