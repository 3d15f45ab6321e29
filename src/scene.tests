import ./goat { heart_beats }
import ./layouts { paddocks }
import ./painting { expect_squares_as_they_are, sizes_for_each_sprite }
import ./solver { shortest_walk }

test "all through each paddock, the goat, posts, ponds and clover show just where they are" {
  var app = App.new(each(0..paddocks.size))
  size = each(sizes_for_each_sprite)
  for direction in shortest_walk(app.game.paddock) {
    for _ in 0..heart_beats { app.animate() }
    expect_squares_as_they_are(app, size)
    app.walk(direction)
  }

  // The last patch is back when its bite is taken back.
  app.undo()
  expect_squares_as_they_are(app, size)
}
