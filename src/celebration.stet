// Paints the hearts and the trophy of a finished paddock.
import ./app { App }
import ./field { Field }
import ./grid { columns, rows }
import ./layouts { trophy_square }
import ./picture { Picture, Point }
import ./sprites

// Hearts rise all over a finished paddock. The last one has a trophy too, which shrinks and stays.
pub fn paint_celebration(edit picture: Picture, field: Field, app: App) {
  if app.has_celebrated {
    sprites.small_trophy.paint(edit picture, field.middle_of(trophy_square), field.square_size())
  }

  if not app.is_celebrating() { return }
  for x in 0..columns {
    height = (app.beat + 5 * x) % (2 * rows)
    middle = field.locate(Point { x: F64(x), y: F64(rows - 1) - F64(height) / 2.0 })
    sprites.heart.paint(edit picture, middle, field.square_size())
  }

  if app.is_in_last_paddock() {
    middle = Point { x: F64(picture.width) / 2.0, y: F64(picture.height) / 2.0 }
    sprites.trophy.paint(edit picture, middle, 3 * field.square_size())
  }
}
