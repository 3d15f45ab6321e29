import ./goat { heart_beats }
import ./layouts { paddocks }
import ./painting { Painting, is_in, shows, sizes_for_each_sprite }
import ./picture { Paint }
import ./plays { every_refusal, played }
import ./solver { shortest_walk }
import ./walks { at, tenth_solution }

fn expect_squares_as_they_are(app: App, size: (Size, Size)) {
  scene = Painting.new(app, size)
  (paddock, now) = (app.game.paddock, app.game.now)
  for y in 0..rows {
    for x in 0..columns {
      square = at(x, y)
      expect (scene.pixels_of(:white, square) > 0) == (square == now.rope.goat)
      if square == now.rope.goat { continue }

      // Ripples are all that a terminal with no colors shows of a pond.
      expect (scene.pixels_of(:water, square) > 0) == paddock.ponds.has(square)
      expect (scene.pixels_of(:ripple, square) > 0) == paddock.ponds.has(square)
      expect (scene.pixels_of(:leaf, square) > 0) == now.clover.has(square)
      expect (scene.pixels_of(:iron, square) > 0) == (square == now.rope.stake)
      if square != now.rope.stake {
        expect (scene.pixels_of(:bark, square) > 0) == paddock.posts.has(square)
      }
    }
  }
}

test "all through each paddock, the goat, posts, ponds and clover show just where they are" {
  var app = App.new(each(0..paddocks.size))
  size = each(sizes_for_each_sprite)
  for direction in shortest_walk(app.game.paddock) {
    for _ in 0..heart_beats { app.animate() }
    expect_squares_as_they_are(app, size)
    app.walk(direction)
  }

  // The last patch is back when its bite is taken back.
  app.undo()
  expect_squares_as_they_are(app, size)
}

// Returns the last paddock after a walk that starts from her last bite, at (0, 0).
fn after_winning(walk: Str) -> App { played(10, tenth_solution + walk) }

test "the trophy doesn't hide the post or the pond that's in her way" {
  (walk, square, paint) =
    each(("RRRRRDDLLDDDDRRUURU", at(6, 3), Paint.bark), ("RRRRRDDR", at(6, 2), Paint.water))
  app = after_winning(walk)
  expect app.game.is_finished() and shows(app, square, paint)
}

test "after the celebration, the trophy has one square to itself, however the rope lies" {
  var won = after_winning("")
  won.end_celebration()
  size = each(sizes_for_each_sprite)
  for refused in every_refusal(won) {
    scene = Painting.new(refused, size)
    expect scene.pixels_of(:rope, at(11, 4)) > 0

    // But for the trophy, the scene is just the paddock, the refusal and the goat.
    var bare = Picture.new(scene.picture.width, scene.picture.height / 2, :hedge)
    for layer in Layer.all {
      if layer is :celebration | :heart | :gaps | :beads { continue }
      layer.paint(edit bare, scene.field, refused)
    }

    bounds = scene.field.bounds_of(at(11, 4))
    for y in 0..bare.height {
      for x in 0..bare.width {
        if is_in(bounds, x, y) {
          expect bare.at(x, y) is :grass | :pale_grass
        } else {
          expect scene.picture.at(x, y) == bare.at(x, y)
        }
      }
    }
  }
}

test "after the celebration, every post and pond can be seen" {
  var app = after_winning("")
  app.end_celebration()
  app.walk(:right)
  expect_squares_as_they_are(app, each(sizes_for_each_sprite))
}

test "the trophy doesn't hide a rope that's too short, even on a small screen" {
  app = after_winning("RRRRRDDLLDDLLUUUURRRRDDLLDDD")
  expect app.game.is_finished() and app.is_straining()
  expect not Painting.new(app, (20, 10)).red_pixels().is_empty()
}
