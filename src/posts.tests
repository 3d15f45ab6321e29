import colors { ColorSupport }
import ./app { App }
import ./grid { one_square }
import ./plays { play, played }
import ./screen { Screen }
import ./walks { at }

test "with no colors, the post that holds the rope can be told from it, and the rope is above it" {
  app = played(4, "UURRRRDDD" + each("", "D", "DH"))
  (screen, post) = (Screen.new(app, (80, 24)), at(6, 2))
  expect app.game.now.rope.goat == at(8, 4)
  expect screen.shows_post(post) and app.game.paddock.posts.all(other => screen.shows_post(other))

  (middle, own) = (screen.field.middle_of(post), screen.post_pixels(post))
  expect screen.has_ink_toward(post, own, picture.Point { ..middle, y: middle.y - 1.0 })
  expect not screen.has_ink_toward(post, own, picture.Point { ..middle, y: middle.y + 1.0 })
}

test "with no colors, the stake and the posts stand apart from a red rope that goes around one" {
  app = played(5, "URRRRRRDDLLUURRR")
  expect app.is_straining() and app.game.now.rope.goat == at(9, 2)
  expect Screen.new(app, (80, 24)).shows_post(each(at(2, 3), at(5, 3), at(8, 3)))
}

const palettes: [ColorSupport; 4] = [:true_color, :ansi256, :ansi16, :no_color]

// Lists the coils that can be counted on the screen, as in "2 on (5, 5)".
fn coils_shown(app: App, size: (Size, Size), palette: ColorSupport) -> Text {
  screen = Screen.new(app, size, palette)
  app.game.paddock.posts
    .filter(post => screen.beads_on(post) > 0)
    .map(post => "{screen.beads_on(post)} on ({post.x}, {post.y})")
    .join(" and ")
}

test "the coils on a post or the stake can be counted, and one that's undone is gone" {
  (keys, expected) = each(
    ("URRRDDLLDDRRUULLDDR", "1 on (5, 5)"),
    ("URRRDDLLDDRRUULLDDR" + "RUULLDDR", "2 on (5, 5)"),
    ("URRRDDLLDDRRUULLDDR" + "RUULLDDR" + "B", "1 on (5, 5)"),
    ("URRRDDLLLLLUURRDDLLU", "1 on (2, 3)"),
    ("URRRDDLLLLLUURRDDLLU" + "D", ""),
    ("URRRRRRDDLLUURRR", ""),
  )
  expect coils_shown(played(5, keys), each((80, 24), (200, 55)), each(palettes)) == expected
}

test "each round of a post adds a coil on its last step, and a refusal and a hint hide none" {
  (size, palette) = (each((80, 24), (200, 55)), each(palettes))
  var app = played(5, "URRRD"), expected = ""
  expect app.game.slack() == 4 * one_square
  for round in 1..=4 {
    for key in "DLLUURRD".chars {
      expect coils_shown(app, size, palette) == expected
      play(edit app, "{key}")
    }

    expected = "{round} on (5, 3)"
  }

  expect app.game.slack() == 0 and coils_shown(app, size, palette) == expected
  for key in ["D", "H"] {
    play(edit app, key)
    expect app.is_straining() and coils_shown(app, size, palette) == expected
  }
}
