import ./painting { Painting, shows, sizes_for_each_sprite }
import ./picture { nearest }
import ./player { Player, arrows }
import ./plays { played }
import ./walks { at }

test "she's drawn facing the way that she last went sideways" {
  // The second pair of walks ends on clover.
  (walk, side) = each(("URU", 1), ("ULU", -1), ("URR", 1), ("RRRUL", -1))
  app = played(1, walk)
  scene = Painting.new(app, each(sizes_for_each_sprite))
  middle = scene.field.middle_of(app.game.now.rope.goat)
  (x, y, radius) = (nearest(middle.x), nearest(middle.y), scene.field.square_size() / 2)

  // Her eye is all that's black.
  var eye = List<Int>()
  for row in y - radius..y + radius {
    for column in x - radius..x + radius {
      if scene.picture.at(column, row) == :black { eye.push(column) }
    }
  }

  expect not eye.is_empty() and eye.all(column => (column - x).sign() == side)
}

test "she eats with clover in her mouth and a heart above her, and then the patch is gone" {
  var app = played(1, "RRU")
  for _ in 0..4 {
    expect shows(app, at(7, 2), :leaf) and shows(app, at(7, 1), :pink)
    app.animate()
  }

  expect shows(app, at(7, 2), :leaf) and not shows(app, at(7, 1), :pink)
  app.walk(:left)
  expect not shows(app, at(7, 2), :leaf)
}

test "near the top fence her heart shows below her, and two seconds later it's gone" {
  var player = Player.new()
  player.press("nnn" + arrows("UURRRR"))
  expect player.app.mood == :eating and player.app.game.now.rope.goat == at(8, 1)
  expect shows(player.app, at(8, 2), :pink) and not shows(player.app, at(8, 0), :pink)
  player.wait(2s)
  expect not shows(player.app, at(8, 2), :pink) and not shows(player.app, at(8, 3), :pink)
}

test "she rocks back from what's in her way, unless a post is right behind her" {
  (keys, goat, direction, poses) = each(
    ("nnnn" + arrows("URRU"), at(5, 2), Direction.up, 1),
    (arrows("L"), at(5, 3), Direction.left, 2),
  )
  var player = Player.new()
  first = player.press(keys).text()
  expect player.app.game.now.rope.goat == goat
  expect player.app.mood == :stopped(:in_the_way(:post), direction)
  expect Set.of([first] + player.wait(2s).map(frame => frame.text())).size == poses
}
