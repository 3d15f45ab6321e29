import ./plays { played }
import ./screen { Screen }
import ./walks { at }

test "with no colors, the post that holds the rope can be told from it, and the rope is above it" {
  app = played(4, "UURRRRDDD" + each("", "D", "DH"))
  (screen, post) = (Screen.new(app, (80, 24)), at(6, 2))
  expect app.game.now.rope.goat == at(8, 4)
  expect screen.shows_post(post) and app.game.paddock.posts.all(other => screen.shows_post(other))

  (middle, own) = (screen.field.middle_of(post), screen.post_pixels(post))
  expect screen.has_ink_toward(post, own, picture.Point { ..middle, y: middle.y - 1.0 })
  expect not screen.has_ink_toward(post, own, picture.Point { ..middle, y: middle.y + 1.0 })
}

test "with no colors, the stake and the posts stand apart from a red rope that goes around one" {
  app = played(5, "URRRRRRDDLLUURRR")
  expect app.is_straining() and app.game.now.rope.goat == at(9, 2)
  expect Screen.new(app, (80, 24)).shows_post(each(at(2, 3), at(5, 3), at(8, 3)))
}
