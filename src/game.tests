import ./grid { one_square }
import ./walks { at, steps }

const yard = Paddock.from_picture(5, """
  .............
  .............
  ..*..........
  .SG.o.*......
  ..~..........
  .............
  .............
  """)

fn after(walk: Str) -> Game {
  var game = Game.new(yard)
  for direction in steps(walk) { _ = game.step(direction) }
  game
}

fn outcome(walk: Str, direction: Direction) -> Outcome {
  var game = after(walk)
  game.step(direction)
}

test outcome {
  "", :right       => :walked
  "", :up          => :ate
  "UD", :up        => :walked
  "", :left        => :refused(:in_the_way(:post))
  "R", :right      => :refused(:in_the_way(:post))
  "", :down        => :refused(:in_the_way(:pond))
  "ULL", :left     => :refused(:in_the_way(:fence))
  "URRRD", :right  => :ate
  "URRRDR", :right => :refused(:rope_too_short)
}

test "she can use every bit of her rope" {
  expect after("").slack() == 4 * one_square
  expect after("URRRDR").slack() == 0 and after("URRRDR").is_finished()
}

test "the side of the post decides whether she can reach a square" {
  expect outcome("RDRRD", :down) == :walked
  expect outcome("URRRDD", :down) == :refused(:rope_too_short)
}

test "the rope passes over water" { expect after("RDD").now.rope.contacts.is_empty() }

test "taking back a step brings back the clover that she ate" {
  var game = after("U")
  expect game.now.clover == [at(6, 3)]
  game.go_back_to(after("").now)
  expect game == after("")
}

test "every step can be taken back" (walk: List<Direction>) {
  var game = Game.new(yard), earlier = List<Game>()
  for direction in walk {
    before = copy game
    if game.step(direction) is not :refused(_) { earlier.push(before) }
  }

  for before in reverse earlier {
    game.go_back_to(before.now)
    expect game == before
  }

  expect game == Game.new(yard)
}

test "any walk can be retraced" (walk: List<Direction>) {
  var game = after("URRR")
  expect retracing_restores_rope(edit game, walk) and game.now.rope == after("URRR").now.rope
}
