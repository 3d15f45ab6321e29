// Paints the paddock, the rope and the goat.
import ./app { App }
import ./arrows { paint_arrows }
import ./field { Field }
import ./game { Game }
import ./glows { paint_glows }
import ./goat { paint_goat, paint_heart }
import ./grid { Direction, Square, columns, rows }
import ./ground { paint_clover, paint_ground, paint_square }
import ./no_colors { set_apart }
import ./picture { Picture, Point }
import ./posts { paint_beads, paint_post, paint_posts }
import ./rect { Rect }
import ./rope_line { circle_around, paint_rope }
import ./sprites

// The last paddock has nothing here, and neither she nor her rope can reach it.
const trophy_square = Square { x: 11, y: 4 }

// Returns a picture that covers this many of the terminal's cells.
pub fn paint_scene(
  app: App,
  cells_across: Size,
  cells_down: Size,
  has_colors: Bool = true,
) -> Picture {
  var picture = Picture.new(cells_across, cells_down, :hedge)
  field = Field.fit(picture.width, picture.height, app.game.now.rope.goat)
  paint_paddock(edit picture, field, app)
  if app.is_celebrating() { celebrate(edit picture, field, app) }
  if app.has_celebrated {
    sprites.small_trophy.paint(edit picture, field.middle_of(trophy_square), field.square_size())
  }

  mark_refusal(edit picture, field, app)
  if app.mood is :eating { paint_heart(edit picture, field, app) }
  if not has_colors { set_apart(edit picture, field, app) }
  for post in app.game.paddock.posts { paint_beads(edit picture, field, app.game.now.rope, post) }
  paint_goat(edit picture, field, app, app.beat)
  if app.hint is some(hint) {
    paint_arrows(edit picture, field, hint, app.game.now, foreground(picture, field, app))
  }

  picture
}

fn paint_paddock(edit picture: Picture, field: Field, app: App) {
  paint_ground(edit picture, field, app.game.paddock)
  if app.hint is some(hint) {
    paint_glows(edit picture, field, app.game, hint.leg.posts_to_blame)
  }

  paint_clover(edit picture, field, app.game.now.clover)
  paint_posts(edit picture, field, app.game)
  paint_rope(edit picture, field, app.game, field.stroke(), :rope)
}

// Returns a sheet with just what's in front of the arrows. It has the goat in both of her poses,
// so that the arrows stay still while she moves.
fn foreground(scene: Picture, field: Field, app: App) -> Picture {
  var picture = scene.clear_sheet()

  // A plate mustn't hide which side of a post the rope passes.
  for contact in app.game.now.rope.contacts {
    circle = circle_around(field, app.game.now.rope, contact.post)
    picture.disc(circle.middle, circle.radius + F64(field.stroke()) / 2.0, :rope)
  }

  mark_refusal(edit picture, field, app)
  for beat in 0..2 { paint_goat(edit picture, field, app, beat) }
  picture
}

// Whatever stopped the goat is marked in red and white. The two marks differ in shape, so that
// they can be told apart without color. She can walk on in a finished paddock, so each paints
// what it marks again, on top of the hearts and the trophy.
fn mark_refusal(edit picture: Picture, field: Field, app: App) {
  if app.is_straining() { mark_rope(edit picture, field, app.game) }
  if app.mood is :stopped(:in_the_way(_), direction) {
    mark_obstacle(edit picture, field, app.game, direction)
  }
}

// Turns the rope white, with red edges. The red goes under the posts, which are likely to blame.
fn mark_rope(edit picture: Picture, field: Field, game: Game) {
  paint_rope(edit picture, field, game, field.stroke() + 2, :alarm)
  paint_posts(edit picture, field, game)
  paint_rope(edit picture, field, game, field.stroke(), :white)
}

// Puts a box around the square that the goat bumped into, or around that piece of the fence.
fn mark_obstacle(edit picture: Picture, field: Field, game: Game, direction: Direction) {
  thickness = field.stroke()
  area = match game.now.rope.goat.neighbor(direction) {
    some(square) => {
      if game.is_finished() {
        paint_square(edit picture, field, game.paddock, square)
        if game.paddock.posts.has(square) { paint_post(edit picture, field, game.now.rope, square) }
        paint_rope(edit picture, field, game, field.stroke(), :rope)
      }

      field.bounds_of(square)
    }
    none => {
      // With no colors, the piece only stands out if there's a gap in the fence at each end.
      (piece, gap) = (piece_of_fence(field, game.now.rope.goat, direction), 3 * thickness)
      picture.fill(
        if direction.dx == 0 { piece.grown(gap, 0) } else { piece.grown(0, gap) },
        :black,
      )
      piece
    }
  }

  picture.box(area, thickness, :white)
  picture.box(area.grown(thickness, thickness), thickness, :alarm)
}

// Returns the piece of fence on one side of a square.
fn piece_of_fence(field: Field, square: Square, side: Direction) -> Rect {
  (bounds, thickness) = (field.bounds_of(square), field.fence_thickness)
  match side {
    :up => Rect { ..bounds, top: bounds.top - thickness, height: thickness }
    :down => Rect { ..bounds, top: bounds.bottom(), height: thickness }
    :left => Rect { ..bounds, left: bounds.left - thickness, width: thickness }
    :right => Rect { ..bounds, left: bounds.right(), width: thickness }
  }
}

// Hearts rise all over a finished paddock, and the last one has a trophy too.
fn celebrate(edit picture: Picture, field: Field, app: App) {
  for x in 0..columns {
    height = (app.beat + 5 * x) % (2 * rows)
    middle = field.locate(Point { x: F64(x), y: F64(rows - 1) - F64(height) / 2.0 })
    sprites.heart.paint(edit picture, middle, field.square_size())
  }

  if app.is_in_last_paddock() {
    middle = Point { x: F64(picture.width) / 2.0, y: F64(picture.height) / 2.0 }
    sprites.trophy.paint(edit picture, middle, 3 * field.square_size())
  }
}
