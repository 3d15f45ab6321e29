import ./painting { Painting, expect_squares_as_they_are, is_in, shows, sizes_for_each_sprite }
import ./picture { Paint }
import ./plays { every_refusal, played }
import ./scene { Layer }
import ./walks { at, tenth_solution }

// Returns the last paddock after a walk that starts from her last bite, at (0, 0).
fn after_winning(walk: Str) -> App { played(10, tenth_solution + walk) }

test "the trophy doesn't hide the post or the pond that's in her way" {
  (walk, square, paint) =
    each(("RRRRRDDLLDDDDRRUURU", at(6, 3), Paint.bark), ("RRRRRDDR", at(6, 2), Paint.water))
  app = after_winning(walk)
  expect app.game.is_finished() and shows(app, square, paint)
}

test "the trophy doesn't hide a rope that's too short, even on a small screen" {
  app = after_winning("RRRRRDDLLDDLLUUUURRRRDDLLDDD")
  expect app.game.is_finished() and app.is_straining()
  expect not Painting.new(app, (20, 10)).red_pixels().is_empty()
}

test "after the celebration, the trophy has one square to itself, however the rope lies" {
  var won = after_winning("")
  won.end_celebration()
  size = each(sizes_for_each_sprite)
  for refused in every_refusal(won) {
    scene = Painting.new(refused, size)
    expect scene.pixels_of(:rope, at(11, 4)) > 0

    // But for the trophy, the scene is just the paddock, the refusal and the goat.
    var bare = Picture.new(scene.picture.width, scene.picture.height / 2, :hedge)
    for layer in Layer.all {
      if layer is :celebration | :heart | :gaps | :beads { continue }
      layer.paint(edit bare, scene.field, refused)
    }

    bounds = scene.field.bounds_of(at(11, 4))
    for y in 0..bare.height {
      for x in 0..bare.width {
        if is_in(bounds, x, y) {
          expect bare.at(x, y) is :grass | :pale_grass
        } else {
          expect scene.picture.at(x, y) == bare.at(x, y)
        }
      }
    }
  }
}

test "after the celebration, every post and pond can be seen" {
  var app = after_winning("")
  app.end_celebration()
  app.walk(:right)
  expect_squares_as_they_are(app, each(sizes_for_each_sprite))
}
