// Where the paddock's squares go in a picture of any size.
import ./grid { Square, columns, rows }
import ./picture { Point, nearest }
import ./rect { Rect }

// The goat can't be drawn in fewer pixels. This fits a terminal of 80 by 24.
const min_square_size = 6

// Squares have at least this many pixels from 160 by 48 up.
pub const large_square_size = 12

// The part of the picture that's inside the fence, and how many pixels thick the fence is.
pub data Field { inside: Rect, fence_thickness: Int }

// Fills a picture with the paddock, as far as it can without stretching a square by more than a
// third. If the picture is too small to hold it all, the goat is kept in view.
pub fn Field.fit(picture_width: Size, picture_height: Size, goat: Square) -> Field {
  fence_thickness = max(min(picture_width / columns, picture_height / rows) / 6, 1)
  room_across = max(picture_width - 2 * fence_thickness, columns * min_square_size)
  room_down = max(picture_height - 2 * fence_thickness, rows * min_square_size)
  width = min(room_across, room_down * columns * 4 / (rows * 3))
  height = min(room_down, room_across * rows * 4 / (columns * 3))
  left = place(width, picture_width, fence_thickness, width * (2 * goat.x + 1) / (2 * columns))
  top = place(height, picture_height, fence_thickness, height * (2 * goat.y + 1) / (2 * rows))
  Field { inside: Rect { left, top, width, height }, fence_thickness }
}

// Returns where one side of the field starts: centered if it fits, or else scrolled to `focus`.
fn place(size: Int, room: Int, margin: Int, focus: Int) -> Int {
  if size + 2 * margin <= room { return (room - size) / 2 }
  (room / 2 - focus).clamp(room - margin - size, margin)
}

// The shorter side of a square, in pixels.
pub fn Field.square_size(self) -> Int { min(@inside.width / columns, @inside.height / rows) }

pub fn Field.has_large_squares(self) -> Bool { @square_size() >= large_square_size }

// How thick a line is, in pixels.
pub fn Field.stroke(self) -> Int { max(@square_size() / 8, 1) }

// Returns the place in the picture of a point that's measured in squares.
pub fn Field.locate(self, point: Point) -> Point {
  Point {
    x: F64(@inside.left) + (point.x + 0.5) * F64(@inside.width) / F64(columns),
    y: F64(@inside.top) + (point.y + 0.5) * F64(@inside.height) / F64(rows),
  }
}

// This is rounded to a corner between pixels, so that every post comes out the same shape. In a
// small square it's a corner between cells, since characters are drawn around it too.
pub fn Field.middle_of(self, square: Square) -> Point {
  exact = @locate(Point { x: F64(square.x), y: F64(square.y) })

  // A tie goes upward, since a square's edges are rounded that way.
  y = if @has_large_squares() { nearest(exact.y) } else { 2 * nearest(exact.y / 2.0 - 0.1) }
  Point { x: F64(nearest(exact.x)), y: F64(y) }
}

pub fn Field.bounds_of(self, square: Square) -> Rect {
  (left, right) = (@inside.width * square.x / columns, @inside.width * (square.x + 1) / columns)
  (top, bottom) = (@inside.height * square.y / rows, @inside.height * (square.y + 1) / rows)
  Rect {
    left: @inside.left + left,
    top: @inside.top + top,
    width: right - left,
    height: bottom - top,
  }
}

test "the paddock and its fence fill terminals of the usual shapes" {
  (width, height) = each((80, 44), (120, 56), (200, 96), (132, 82))
  field = Field.fit(width, height, Square { x: 0, y: 0 })
  expect field.inside.width + 2 * field.fence_thickness == width
  expect field.inside.height + 2 * field.fence_thickness == height
}

test "the goat's square is in view in any picture that could hold it" (
  width: u8,
  height: u8,
  goat: Square,
) {
  (across, down) = (Int(width) + 10, Int(height) + 10)
  bounds = Field.fit(across, down, goat).bounds_of(goat)
  expect 0 <= bounds.left and bounds.left + bounds.width <= across
  expect 0 <= bounds.top and bounds.top + bounds.height <= down
}
