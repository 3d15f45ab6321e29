// Paints a hint's arrows. Each is a character on a plate, like a key, since one that's made of so
// few pixels looks like clover when there are no colors.
import ./field { Field }
import ./game { Position }
import ./grid { Direction, Square }
import ./hint { Hint }
import ./picture { Picture, Sign }

table glyph(direction: Direction) -> Str {
  :up    => "↑"
  :down  => "↓"
  :left  => "←"
  :right => "→"
}

// Paints the earliest arrow on each square but the goat's. They only go where `front` has grass,
// so they seem to be behind whatever else it has.
pub fn paint_arrows(
  edit picture: Picture,
  field: Field,
  hint: Hint,
  now: Position,
  front: Picture,
) {
  var taken = Set.of([now.rope.goat])
  for i, arrow in hint.arrows() {
    if not taken.add(arrow.square) { continue }
    (column, row) = best_cell(picture, field, arrow.square, front) else continue
    sign = Sign { column, row, text: glyph(arrow.direction), is_lit: i == 0 }
    paint_plate(edit picture, field, arrow.square, sign, now.clover.has(arrow.square), front)
    picture.signs.push(sign)
  }
}

// Returns the column and row for a square's arrow, or none if the square is off the screen. That's
// the cell nearest its middle, among those that are least crowded. If a red rope leaves no cell
// free inside the square, it's one that's half inside, and as a last resort one on the rope's red
// edge.
fn best_cell(picture: Picture, field: Field, square: Square, front: Picture) -> (Int, Int)? {
  (left, top, width, height) = field.bounds_of(square)
  var cells = List<(Int, Int)>()
  for row in top.floor_div(2)..(top + height).ceil_div(2) {
    for x in left..left + width {
      if [2 * row, 2 * row + 1].all(y => front.get(x, y) is some(:grass | :alarm)) {
        cells.push((x, row))
      }
    }
  }

  middle = field.middle_of(square)
  cells.min_by(((column, row)) => {
    hides_red = not is_free(front, column, 2 * row) or not is_free(front, column, 2 * row + 1)
    is_half_out = 2 * row < top or 2 * row + 2 > top + height
    distance = (F64(column) + 0.5 - middle.x).hypot(F64(2 * row + 1) - middle.y)
    (hides_red, is_half_out, crowding(picture, front, column, row), distance)
  })
}

// Counts the pixels of a cell, and of those on either side, that aren't free or have a leaf.
fn crowding(picture: Picture, front: Picture, column: Int, row: Int) -> Int {
  var count = 0
  for y in 2 * row..2 * row + 2 {
    for x in column - 1..=column + 1 {
      if not is_free(front, x, y) or picture.at(x, y) == :leaf { count += 1 }
    }
  }

  count
}

// A lit sign has a larger plate, which is lit too, but dark where it meets what's in front. The two
// would run together with no colors. On clover, any plate is dark and as small as can be.
fn paint_plate(
  edit picture: Picture,
  field: Field,
  square: Square,
  sign: Sign,
  is_on_clover: Bool,
  front: Picture,
) {
  is_lit = sign.is_lit and not is_on_clover
  margin = if is_on_clover {
    1
  } else {
    field.square_size() / 4 + if is_lit { 1 } else { 0 }
  }

  (left, top, width, height) = field.bounds_of(square)
  for y in 2 * sign.row + 1 - margin..2 * sign.row + 1 + margin {
    for x in max(sign.column - margin, left)..min(sign.column + 1 + margin, left + width) {
      is_inside = top <= y < top + height or y / 2 == sign.row
      if not is_inside or not is_free(front, x, y) { continue }
      is_clear =
        Direction.all.all(side => front.get(x + side.dx, y + side.dy) is none | some(:grass))
      picture.fill(x, y, 1, 1, if is_lit and is_clear { :hint } else { :black })
    }
  }
}

fn is_free(front: Picture, x: Int, y: Int) -> Bool { front.get(x, y) == :grass }
