import colors { ColorSupport }
import random
import ./app { App }
import ./eye { color_palettes, palettes }
import ./grid { one_square }
import ./layouts { paddocks }
import ./painting { shows }
import ./plays { every_coiled_lie, every_lie, every_look, play, played }
import ./screen { Screen, random_size }
import ./walks { at }

// Lists the coils that can be counted on the screen, as in "2 on (5, 5)".
fn coils_shown(app: App, size: (Size, Size), palette: ColorSupport) -> Text {
  screen = Screen.new(app, size, palette)
  app.game.paddock.posts
    .filter(post => screen.beads_on(post) > 0)
    .map(post => "{screen.beads_on(post)} on ({post.x}, {post.y})")
    .join(" and ")
}

fn expect_coils_counted(start: App, size: (Size, Size), palette: ColorSupport) {
  contacts = start.game.now.rope.contacts
  for app in every_look(start) {
    screen = Screen.new(app, size, palette)
    for post in app.game.paddock.posts {
      coils = contacts.filter(contact => contact.post == post).sum(contact => contact.coils)
      expect screen.beads_on(post) == coils
    }
  }
}

test "a post still shows when a rope that's too short is coiled around it" {
  app = played(5, "URRRDDLLUURRDDLLUURRDDRR")
  expect app.is_straining() and shows(app, at(5, 3), :bark)
}

test "the coils on a post or the stake can be counted, and one that's undone is gone" {
  (keys, expected) = each(
    ("URRRDDLLDDRRUULLDDR", "1 on (5, 5)"),
    ("URRRDDLLDDRRUULLDDR" + "RUULLDDR", "2 on (5, 5)"),
    ("URRRDDLLDDRRUULLDDR" + "RUULLDDR" + "B", "1 on (5, 5)"),
    ("URRRDDLLLLLUURRDDLLU", "1 on (2, 3)"),
    ("URRRDDLLLLLUURRDDLLU" + "D", ""),
    ("URRRRRRDDLLUURRR", ""),
  )
  expect coils_shown(played(5, keys), each((80, 24), (200, 55)), each(palettes)) == expected
}

test "each round of a post adds a coil on its last step, and a refusal and a hint hide none" {
  (size, palette) = (each((80, 24), (200, 55)), each(palettes))
  var app = played(5, "URRRD"), expected = ""
  expect app.game.slack() == 4 * one_square
  for round in 1..=4 {
    for key in "DLLUURRD".chars {
      expect coils_shown(app, size, palette) == expected
      play(edit app, "{key}")
    }

    expected = "{round} on (5, 3)"
  }

  expect app.game.slack() == 0 and coils_shown(app, size, palette) == expected
  for key in ["D", "H"] {
    play(edit app, key)
    expect app.is_straining() and coils_shown(app, size, palette) == expected
  }
}

test "the beads come at the top left, top right, bottom left and bottom right, and none moves" {
  var app = played(5, "URRRD")
  palette = each(palettes)

  // These are the top halves of the four cells around the middle of the post at (5, 3).
  places = [(33, 20), (34, 20), (33, 22), (34, 22)]
  for coils in 1..=4 {
    play(edit app, "DLLUURRD")
    screen = Screen.new(app, (80, 24), palette)
    beads = screen.pixels_near(at(5, 3), 0.5)
      .filter(((x, y)) => y % 2 == 0 and screen.at(x, y) is :bead(_))
    expect beads == places[..coils]
  }
}

test "however the rope lies, the coils that can be counted are the ones that it has" {
  set_time_limit(120s)
  apps = every_lie(App.new(each(0..paddocks.size)))

  // The fifth paddock has over a thousand, so each run takes a share. The three palettes with
  // colors show the same picture, so they take turns.
  for i in each(0..4)..apps.size by 4 {
    for palette in [color_palettes[i % 3], :no_color] {
      expect_coils_counted(apps[i], (80, 24), palette)
    }
  }
}

test "the coils can be counted at any size from 80 by 24 up" (seed: u64) {
  set_time_limit(120s)
  var rng = random.new(seed)
  (coiled, size) = (every_coiled_lie(), random_size(edit rng))
  expect_coils_counted(coiled[rng.below(coiled.size)], size, palettes[rng.below(4)])
}
