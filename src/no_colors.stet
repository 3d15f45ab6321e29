// With no colors, whatever touches runs together. This sets the posts and the goat apart.
import ./app { App }
import ./field { Field }
import ./goat { paint_goat }
import ./grid { Square }
import ./picture { Paint, Picture, PostGlyphs, nearest }
import ./posts { darken_room_for_post, paint_post }
import ./rope { Rope }

// Goes over what has been painted so far, before the goat is.
pub fn set_apart(edit picture: Picture, field: Field, app: App) {
  for post in app.game.paddock.posts {
    set_post_apart(edit picture, field, app.game.now.rope, post)
  }

  set_goat_apart(edit picture, field, app)
}

// Makes a gap around a post, and draws it again. A small one has too few pixels to be told from
// the rope, so it's an outline in characters.
fn set_post_apart(edit picture: Picture, field: Field, rope: Rope, post: Square) {
  darken_room_for_post(edit picture, field, rope, post)
  if field.has_large_squares() { return paint_post(edit picture, field, rope, post) }

  middle = field.middle_of(post)
  (column, row) = (nearest(middle.x) - 2, nearest(middle.y) / 2 - 1)
  for i, text in if post == rope.stake { ["╔══╗", "╚══╝"] } else { ["╭──╮", "╰──╯"] } {
    picture.post_glyphs.push(PostGlyphs { column, row: row + i, text, paint: :wood })
  }
}

// Stops the rope and the posts a pixel short of where she will be. The fence has a post's paints,
// and stays whole because this keeps inside it.
fn set_goat_apart(edit picture: Picture, field: Field, app: App) {
  var goat = picture.clear_sheet()
  paint_goat(edit goat, field, app, app.beat)
  for y in field.inside.top..field.inside.bottom() {
    for x in field.inside.left..field.inside.right() {
      paint = picture.get(x, y) else continue
      if is_rope_or_post(paint, app.is_straining()) and is_beside(goat, x, y) {
        picture.set(x, y, :black)
      }
    }
  }
}

// Red and white are the paints both of a rope that's too short and of the box around what's in her
// way, which has to stay whole. The two never show together, so her mood says which is there.
table is_rope_or_post(paint: Paint, is_straining: Bool) -> Bool {
  :rope or :bark or :wood or :iron | _    => true
  :alarm or :white                 | true => true
  _                                | _    => false
}

// Returns whether a sheet is painted at a pixel, or at one of the eight around it.
fn is_beside(sheet: Picture, x: Int, y: Int) -> Bool {
  [-1, 0, 1].any(dy => [-1, 0, 1].any(dx => sheet.is_painted(x + dx, y + dy)))
}
