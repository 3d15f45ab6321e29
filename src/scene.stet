// Paints the paddock, the rope and the goat.
import ./app { App }
import ./arrows { paint_arrows }
import ./field { Field }
import ./glows { paint_glows }
import ./goat { paint_goat, paint_heart }
import ./grid { Square, columns, rows }
import ./ground { paint_clover, paint_ground }
import ./no_colors { set_apart }
import ./picture { Picture, Point }
import ./posts { paint_beads, paint_posts }
import ./refusal { paint_obstacle, paint_red_box, paint_red_edges, paint_white_rope }
import ./rope_line { circle_around, paint_rope }
import ./sprites

// The last paddock has nothing here, and neither she nor her rope can reach it.
const trophy_square = Square { x: 11, y: 4 }

// Returns a picture that covers this many of the terminal's cells.
pub fn paint_scene(
  app: App,
  cells_across: Size,
  cells_down: Size,
  has_colors: Bool = true,
) -> Picture {
  var picture = Picture.new(cells_across, cells_down, :hedge)
  field = Field.fit(picture.width, picture.height, app.game.now.rope.goat)
  paint_paddock(edit picture, field, app)
  if app.is_celebrating() { celebrate(edit picture, field, app) }
  if app.has_celebrated {
    sprites.small_trophy.paint(edit picture, field.middle_of(trophy_square), field.square_size())
  }

  mark_refusal(edit picture, field, app)
  if app.mood is :eating { paint_heart(edit picture, field, app) }
  if not has_colors { set_apart(edit picture, field, app) }
  for post in app.game.paddock.posts { paint_beads(edit picture, field, app.game.now.rope, post) }
  paint_goat(edit picture, field, app, app.beat)
  if app.hint is some(hint) {
    paint_arrows(edit picture, field, hint, app.game.now, foreground(picture, field, app))
  }

  picture
}

fn paint_paddock(edit picture: Picture, field: Field, app: App) {
  paint_ground(edit picture, field, app.game.paddock)
  if app.hint is some(hint) {
    paint_glows(edit picture, field, app.game, hint.leg.posts_to_blame)
  }

  paint_clover(edit picture, field, app.game.now.clover)
  paint_posts(edit picture, field, app.game)
  paint_rope(edit picture, field, app.game, field.stroke(), :rope)
}

// Returns a sheet with just what's in front of the arrows. It has the goat in both of her poses,
// so that the arrows stay still while she moves.
fn foreground(scene: Picture, field: Field, app: App) -> Picture {
  var picture = scene.clear_sheet()

  // A plate mustn't hide which side of a post the rope passes.
  for contact in app.game.now.rope.contacts {
    circle = circle_around(field, app.game.now.rope, contact.post)
    picture.disc(circle.middle, circle.radius + F64(field.stroke()) / 2.0, :rope)
  }

  mark_refusal(edit picture, field, app)
  for beat in 0..2 { paint_goat(edit picture, field, app, beat) }
  picture
}

// She can walk on in a finished paddock, so each mark paints what it marks again, on top of the
// hearts and the trophy.
fn mark_refusal(edit picture: Picture, field: Field, app: App) {
  if app.is_straining() {
    // The red goes under the posts, which are likely to blame.
    paint_red_edges(edit picture, field, app.game)
    paint_posts(edit picture, field, app.game)
    paint_white_rope(edit picture, field, app.game)
  }

  if app.mood is :stopped(:in_the_way(_), direction) {
    if app.game.is_finished() { paint_obstacle(edit picture, field, app.game, direction) }
    paint_red_box(edit picture, field, app.game.now.rope.goat, direction)
  }
}

// Hearts rise all over a finished paddock, and the last one has a trophy too.
fn celebrate(edit picture: Picture, field: Field, app: App) {
  for x in 0..columns {
    height = (app.beat + 5 * x) % (2 * rows)
    middle = field.locate(Point { x: F64(x), y: F64(rows - 1) - F64(height) / 2.0 })
    sprites.heart.paint(edit picture, middle, field.square_size())
  }

  if app.is_in_last_paddock() {
    middle = Point { x: F64(picture.width) / 2.0, y: F64(picture.height) / 2.0 }
    sprites.trophy.paint(edit picture, middle, 3 * field.square_size())
  }
}
