import random
import ./layouts { paddocks }
import ./painting { is_in }
import ./picture { Point }
import ./player { Player }
import ./plays { every_lie, every_look, played }
import ./rope_line { trace_rope }
import ./scene { paint_scene }
import ./screen { Look, Screen, random_size }
import ./walks { at }

fn goat_alone(app: App, screen: Screen) -> Picture {
  var goat = Picture.new(screen.width, screen.looks.size / screen.width / 2, :clear)
  paint_goat(edit goat, screen.field, app, app.beat)
  goat
}

// Expects all of the goat to show, and neither the rope nor a post to touch her.
fn expect_goat_apart(app: App, screen: Screen, goat: Picture) {
  scene = paint_scene(app, goat.width, goat.height / 2)
  var hidden = 0
  for (x, y) in screen.pixels_near(app.game.now.rope.goat, 1.2) {
    paint = goat.get(x, y) else continue
    if paint.is_ink and screen.at(x, y) != :ink { hidden += 1 }
    if paint != :clear or screen.at(x, y) != :ink or not is_in(screen.field.inside, x, y) {
      continue
    }

    // She may touch clover, a heart, a ripple, an arrow's plate, or the box around what she met.
    if scene.at(x, y) is :leaf | :pink | :ripple | :hint { continue }
    if scene.at(x, y) is :white | :alarm and not app.is_straining() { continue }
    expect [-1, 0, 1].all(dy => [-1, 0, 1].all(dx => goat.get(x + dx, y + dy)?.is_ink != true))
  }

  // Between the fence and the ninth paddock's post at (1, 3), the tip of her tail has no room.
  expect hidden <= if app.mood == :stopped(:in_the_way(:fence), :left) { 1 } else { 0 }
}

// Expects a post to be a shape of its own, with rope on each side of it that the rope passes.
fn expect_post_apart(app: App, screen: Screen, post: Square, goat: [Point]) {
  expect screen.shows_post(post)
  (field, rope) = (screen.field, app.game.now.rope)
  (own, middle, size) = (screen.post_pixels(post), field.middle_of(post), F64(field.square_size()))
  line = trace_rope(rope, app.game.paddock.posts).map(point => field.locate(point))
  for point in line[1..] {
    distance = middle.distance_to(point)
    if distance >= 0.5 * size { continue }

    // The goat may stand in front of the rope on that side.
    side = middle.toward(point, 0.5 * size / distance)
    if goat.all(pixel => pixel.distance_to(side) > 1.0 + size / 4.0) {
      expect screen.has_ink_toward(post, own, point)
    }
  }
}

fn Screen.count(self, look: Look) -> Int { @looks.count(other => other == look) }

fn expect_all_apart(start: App, size: (Size, Size)) {
  plain = Screen.new(start, size)

  // Where squares are uneven, a red box takes another row of the mark.
  least_shaded_cells = if size == (80, 24) { 8 } else { 6 }
  for app in every_look(start) {
    screen = Screen.new(app, size)
    goat = goat_alone(app, screen)
    expect_goat_apart(app, screen, goat)
    goat_pixels = screen.pixels_near(app.game.now.rope.goat, 1.0)
      .filter(((x, y)) => goat.get(x, y)?.is_ink == true)
      .map(((x, y)) => Point { x: F64(x) + 0.5, y: F64(y) + 0.5 })
    for post in app.game.paddock.posts {
      expect_post_apart(app, screen, post, goat_pixels)
      shaded = screen.pixels_near(post, 1.2).count(((x, y)) => screen.at(x, y) == :shade)
      if app.hint?.leg.posts_to_blame.has(post) == true { expect shaded >= 2 * least_shaded_cells }
    }

    if app.hint is none { expect screen.count(:shade) == 0 }

    // A rope that's too short is thicker, over a good part of its length. Hearts would spoil the
    // count.
    if app.is_straining() and app.hint is none and not start.is_animated() {
      expect screen.count(:ink) - plain.count(:ink) >= 2 * screen.field.square_size()
    }
  }
}

test "with no colors, the post that holds the rope can be told from it, and the rope is above it" {
  app = played(4, "UURRRRDDD" + each("", "D", "DH"))
  (screen, post) = (Screen.new(app, (80, 24)), at(6, 2))
  expect app.game.now.rope.goat == at(8, 4)
  expect screen.shows_post(post) and app.game.paddock.posts.all(other => screen.shows_post(other))

  (middle, own) = (screen.field.middle_of(post), screen.post_pixels(post))
  expect screen.has_ink_toward(post, own, Point { ..middle, y: middle.y - 1.0 })
  expect not screen.has_ink_toward(post, own, Point { ..middle, y: middle.y + 1.0 })
}

test "with no colors, the stake and the posts stand apart from a red rope that goes around one" {
  app = played(5, "URRRRRRDDLLUURRR")
  expect app.is_straining() and app.game.now.rope.goat == at(9, 2)
  expect Screen.new(app, (80, 24)).shows_post(each(at(2, 3), at(5, 3), at(8, 3)))
}

test "with no colors, the posts and the stake keep their outlines among the hearts and the trophy" {
  var player = Player.new()
  player.press("p")
  player.follow_hints()
  (posts, stake) = (player.app.game.paddock.posts, player.app.game.now.rope.stake)
  expect posts.size == 13

  for frame in [player.press("")] + player.wait(2900ms) {
    // A square is six cells by three, below the bar and right of the fence.
    lines = frame.text().lines().map(line => line.char_list())
    for post in posts {
      (column, row) = (2 + 6 * post.x, 2 + 3 * post.y)
      outline = lines[row][column..column + 4] + lines[row + 1][column..column + 4]
      expect outline == (if post == stake { "╔══╗╚══╝" } else { "╭──╮╰──╯" }).char_list()
    }
  }

  expect player.app.is_celebrating()
}

test "with no colors, however the rope lies, each post, the stake and the goat stand apart" {
  set_time_limit(120s)
  apps = every_lie(App.new(each(0..paddocks.size)))

  // The fifth paddock has over a thousand, so each run takes a share.
  for i in each(0..4)..apps.size by 4 { expect_all_apart(apps[i], (80, 24)) }
}

test "with no colors, they stand apart at any size from 80 by 24 up" (seed: u64) {
  set_time_limit(120s)
  var rng = random.new(seed)
  apps = every_lie(played(if rng.below(2) == 0 { 5 } else { 1 + rng.below(paddocks.size) }, ""))
  size = random_size(edit rng)
  expect_all_apart(apps[rng.below(apps.size)], size)
}
