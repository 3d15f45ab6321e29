// Paints a hint's arrows, each on a plate, like a key. In a large square an arrow is drawn in
// pixels. In a small one it's a character, since so few pixels look like clover with no colors.
import ./field { Field, large_square_size }
import ./game { Position }
import ./grid { Direction, Square }
import ./hint { Arrow, Hint }
import ./picture { ArrowGlyph, Picture }
import ./rect { Rect }

// An arrow that's drawn around the pixel at (x, y), and goes `radius` pixels each way from it.
data Drawing { x: Int, y: Int, radius: Int }

// Returns the pixels that the arrow spans, and this many more on each side.
fn Drawing.with_margin(self, margin: Int) -> Rect {
  Rect { left: @x, top: @y, width: 1, height: 1 }.grown(@radius + margin, @radius + margin)
}

table character(direction: Direction) -> Str {
  :up    => "↑"
  :down  => "↓"
  :left  => "←"
  :right => "→"
}

// Paints the earliest arrow on each square but the goat's. They only go where the sheet `front` is
// clear, so they seem to be behind whatever it has.
pub fn paint_arrows(
  edit picture: Picture,
  field: Field,
  hint: Hint,
  now: Position,
  front: Picture,
) {
  var taken = Set.of([now.rope.goat])
  for i, arrow in hint.arrows() {
    if not taken.add(arrow.square) { continue }
    (is_lit, is_on_clover) = (i == 0, now.clover.has(arrow.square))
    if not is_on_clover and best_drawing(field, arrow.square, is_lit, front) is some(drawing) {
      paint_drawing(edit picture, field, arrow, drawing, is_lit, front)
    } else if best_cell(picture, field, arrow.square, front) is some((column, row)) {
      glyph = ArrowGlyph { column, row, text: character(arrow.direction), is_lit }
      paint_plate(edit picture, field, arrow.square, glyph, is_on_clover, front)
      picture.arrow_glyphs.push(glyph)
    }
  }
}

// Returns the largest drawing that what's in front leaves room for, from about half of the
// square down to a third, as near its middle as can be. Returns none if the square is too small.
fn best_drawing(field: Field, square: Square, is_lit: Bool, front: Picture) -> Drawing? {
  if not field.has_large_squares() { return none }
  size = field.square_size()
  bounds = field.bounds_of(square)
  (middle_x, middle_y) = (bounds.left + bounds.width / 2, bounds.top + bounds.height / 2)

  // It needs a rim of plate inside the square, and a lit plate needs a dark edge beyond that.
  clearance = if is_lit { 2 } else { 1 }
  for radius in reverse size / 6..=(size + 2) / 4 {
    var drawings = List<Drawing>()
    middles = bounds.grown(-radius - 1, -radius - 1)
    for y in middles.top..middles.bottom() {
      for x in middles.left..middles.right() { drawings.push(Drawing { x, y, radius }) }
    }

    drawings.sort_by(it => (it.x - middle_x).pow(2) + (it.y - middle_y).pow(2))
    for drawing in drawings {
      if is_all_free(front, drawing.with_margin(clearance)) { return drawing }
    }
  }

  none
}

fn is_all_free(front: Picture, area: Rect) -> Bool {
  for y in area.top..area.bottom() {
    for x in area.left..area.right() {
      if not is_free(front, x, y) { return false }
    }
  }

  true
}

// Like a character, the arrow is dark on a larger plate if it's lit, and otherwise bright.
fn paint_drawing(
  edit picture: Picture,
  field: Field,
  arrow: Arrow,
  drawing: Drawing,
  is_lit: Bool,
  front: Picture,
) {
  margin = field.square_size() / large_square_size * if is_lit { 2 } else { 1 }
  plate = drawing.with_margin(margin).within(field.bounds_of(arrow.square))
  for y in plate.top..plate.bottom() {
    for x in plate.left..plate.right() { paint_plate_pixel(edit picture, x, y, is_lit, front) }
  }

  // The back half is the shaft, and the front half is the head.
  Drawing { x: middle_x, y: middle_y, radius } = drawing
  (dx, dy) = (arrow.direction.dx, arrow.direction.dy)
  for along in -radius..=radius {
    half_width = if along < 0 { radius / 3 } else { radius - along }
    for across in -half_width..=half_width {
      (x, y) = (middle_x + along * dx + across * dy, middle_y + along * dy + across * dx)
      picture.set(x, y, if is_lit { :black } else { :hint })
    }
  }
}

// Returns the column and row for a square's arrow, or none if the square is off the screen. That's
// the cell nearest its middle, among those that are least crowded. If a red rope leaves no cell
// free inside the square, it's one that's half inside, and as a last resort one on the rope's red
// edge.
fn best_cell(picture: Picture, field: Field, square: Square, front: Picture) -> (Int, Int)? {
  bounds = field.bounds_of(square)
  var cells = List<(Int, Int)>()
  for row in bounds.top.floor_div(2)..bounds.bottom().ceil_div(2) {
    for x in bounds.left..bounds.right() {
      if [2 * row, 2 * row + 1].all(y => front.get(x, y) is some(:clear | :alarm)) {
        cells.push((x, row))
      }
    }
  }

  middle = field.middle_of(square)
  cells.min_by(((column, row)) => {
    hides_red = not is_free(front, column, 2 * row) or not is_free(front, column, 2 * row + 1)
    is_half_out = 2 * row < bounds.top or 2 * row + 2 > bounds.bottom()
    distance = (F64(column) + 0.5 - middle.x).hypot(F64(2 * row + 1) - middle.y)
    (hides_red, is_half_out, crowding(picture, front, column, row), distance)
  })
}

// Counts the pixels of a cell, and of those on either side, that aren't free or have a leaf.
fn crowding(picture: Picture, front: Picture, column: Int, row: Int) -> Int {
  var count = 0
  for y in 2 * row..2 * row + 2 {
    for x in column - 1..=column + 1 {
      if not is_free(front, x, y) or picture.at(x, y) == :leaf { count += 1 }
    }
  }

  count
}

// A lit glyph has a larger plate, which is lit too. On clover, any plate is dark and as small as
// can be.
fn paint_plate(
  edit picture: Picture,
  field: Field,
  square: Square,
  glyph: ArrowGlyph,
  is_on_clover: Bool,
  front: Picture,
) {
  is_lit = glyph.is_lit and not is_on_clover
  margin = if is_on_clover {
    1
  } else {
    field.square_size() / 4 + if is_lit { 1 } else { 0 }
  }

  bounds = field.bounds_of(square)
  left = max(glyph.column - margin, bounds.left)
  right = min(glyph.column + 1 + margin, bounds.right())
  for y in 2 * glyph.row + 1 - margin..2 * glyph.row + 1 + margin {
    for x in left..right {
      is_inside = bounds.top <= y < bounds.bottom() or y / 2 == glyph.row
      if is_inside { paint_plate_pixel(edit picture, x, y, is_lit, front) }
    }
  }
}

// A lit plate is dark where it meets what's in front. The two would run together with no colors.
fn paint_plate_pixel(edit picture: Picture, x: Int, y: Int, is_lit: Bool, front: Picture) {
  if not is_free(front, x, y) { return }
  is_clear = Direction.all.all(side => not front.is_painted(x + side.dx, y + side.dy))
  picture.set(x, y, if is_lit and is_clear { :hint } else { :black })
}

// A pixel that's off the picture isn't free.
fn is_free(front: Picture, x: Int, y: Int) -> Bool { front.get(x, y) == :clear }
