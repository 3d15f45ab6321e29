// Says what's in front of what, and paints the scene in that order.
import ./app { App }
import ./arrows { paint_arrows }
import ./celebration { paint_celebration }
import ./field { Field }
import ./glows { paint_glows }
import ./goat { paint_goat, paint_heart }
import ./ground { paint_clover, paint_ground }
import ./no_colors { set_apart }
import ./picture { Picture }
import ./posts { paint_beads, paint_posts }
import ./refusal { paint_obstacle, paint_red_box, paint_red_edges, paint_white_rope }
import ./rope_line { circle_around, paint_rope }

// The scene, from back to front. A hint's arrows come after all of these, but keep off the layers
// that are to be in front of them.
pub table Layer  | is_in_front_of_arrows: Bool {
  ground         | false  // with the fence and the ponds
  glows          | false
  clover         | false
  posts          | false
  rope           | false
  celebration    | false  // the hearts and the trophy of a finished paddock
  obstacle       | false  // She can walk on then, so what's in her way comes out in front of them.
  red_edges      | true   // So does a rope that's too short.
  posts_over_red | true   // They're likely to blame.
  white_rope     | true
  red_box        | true
  heart          | false  // of a bite
  gaps           | false  // around the posts and the goat, if there are no colors
  beads          | false
  goat           | true
}

// Returns a picture that covers this many of the terminal's cells.
pub fn paint_scene(
  app: App,
  cells_across: Size,
  cells_down: Size,
  has_colors: Bool = true,
) -> Picture {
  var picture = Picture.new(cells_across, cells_down, :hedge)
  field = Field.fit(picture.width, picture.height, app.game.now.rope.goat)
  for layer in Layer.all {
    if layer != :gaps or not has_colors { layer.paint(edit picture, field, app) }
  }

  if app.hint is some(hint) {
    paint_arrows(edit picture, field, hint, app.game.now, in_front_of_arrows(picture, field, app))
  }

  picture
}

// Paints nothing if the layer has nothing to show just now.
pub fn Layer.paint(self, edit picture: Picture, field: Field, app: App) {
  game = app.game
  match self {
    :ground => paint_ground(edit picture, field, game.paddock)
    :glows => if app.hint is some(hint) {
      paint_glows(edit picture, field, game, hint.leg.posts_to_blame)
    }
    :clover => paint_clover(edit picture, field, game.now.clover)
    :posts => paint_posts(edit picture, field, game)
    :rope => paint_rope(edit picture, field, game, field.stroke(), :rope)
    :celebration => paint_celebration(edit picture, field, app)
    :obstacle => if game.is_finished() and app.mood is :stopped(:in_the_way(_), direction) {
      paint_obstacle(edit picture, field, game, direction)
    }
    :red_edges => if app.is_straining() { paint_red_edges(edit picture, field, game) }
    :posts_over_red => if app.is_straining() { paint_posts(edit picture, field, game) }
    :white_rope => if app.is_straining() { paint_white_rope(edit picture, field, game) }
    :red_box => if app.mood is :stopped(:in_the_way(_), direction) {
      paint_red_box(edit picture, field, game.now.rope.goat, direction)
    }
    :heart => if app.mood is :eating { paint_heart(edit picture, field, app) }
    :gaps => set_apart(edit picture, field, app)
    :beads => for post in game.paddock.posts {
      paint_beads(edit picture, field, game.now.rope, post)
    }
    :goat => paint_goat(edit picture, field, app, app.beat)
  }
}

// Returns a sheet with just what the arrows keep off.
fn in_front_of_arrows(scene: Picture, field: Field, app: App) -> Picture {
  var sheet = scene.clear_sheet()

  // A plate mustn't hide which side of a post the rope passes.
  for contact in app.game.now.rope.contacts {
    circle = circle_around(field, app.game.now.rope, contact.post)
    sheet.disc(circle.middle, circle.radius + F64(field.stroke()) / 2.0, :rope)
  }

  for layer in Layer.all {
    if layer.is_in_front_of_arrows { layer.paint(edit sheet, field, app) }
  }

  // It has her other pose too, so that the arrows stay still while she moves.
  paint_goat(edit sheet, field, app, app.beat + 1)
  sheet
}
