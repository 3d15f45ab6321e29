// The squares of a paddock, and exact geometry between their middles.

// Every paddock has this many squares, which suits the shape of a terminal.
pub const columns = 13
pub const rows = 7

pub type Column = Int where 0 <= it < columns
pub type Row = Int where 0 <= it < rows

// (0, 0) is the top left.
pub data Square { x: Column, y: Row }

pub table Direction | dx: Int | dy: Int {
  up                | 0       | -1
  down              | 0       | 1
  left              | -1      | 0
  right             | 1       | 0
}

pub table Direction.opposite(self) -> Direction {
  :up    => :down
  :down  => :up
  :left  => :right
  :right => :left
}

// Returns the next square in a direction, or none at the fence.
pub fn Square.neighbor(self, direction: Direction) -> Square? {
  claim match result {
    some(next) => next.x == @x + direction.dx and next.y == @y + direction.dy
    none => not (0 <= @x + direction.dx < columns and 0 <= @y + direction.dy < rows)
  }

  Square { x: try Column.of(@x + direction.dx), y: try Row.of(@y + direction.dy) }
}

type Across = Int where -columns < it < columns
type Down = Int where -rows < it < rows

// The way from one square to another.
pub data Offset { dx: Across, dy: Down }

pub fn Square.to(self, other: Square) -> Offset {
  claim result.dx == other.x - @x and result.dy == other.y - @y

  Offset { dx: other.x - @x, dy: other.y - @y }
}

pub fn Offset.dot(self, other: Offset) -> Int { @dx * other.dx + @dy * other.dy }
pub fn Offset.cross(self, other: Offset) -> Int { @dx * other.dy - @dy * other.dx }

// A way of turning, as it looks on the screen.
pub type Spin = clockwise | counterclockwise

// Returns the shorter way to turn from this heading to the other, or none if they're in line.
pub fn Offset.spin_to(self, other: Offset) -> Spin? {
  cross = @cross(other)
  if cross > 0 { :clockwise } else if cross < 0 { :counterclockwise } else { none }
}

// Lengths are whole millionths of a square, so that their sums are exact.
pub const one_square = 1_000_000

// Rounds down, so that rounding never makes a rope too short.
pub fn Offset.length(self) -> Int {
  spec squared = (@dx * @dx + @dy * @dy) * one_square * one_square
  claim result >= 0 and result * result <= squared < (result + 1) * (result + 1)
  claim never panics

  (@dot(self) * one_square * one_square).isqrt()
}

expect Offset { dx: -3, dy: 4 }.length() == 5_000_000
expect Offset { dx: 1, dy: 1 }.length() == 1_414_213
expect Offset { dx: 1, dy: 0 }.spin_to(Offset { dx: 0, dy: 1 }) == :clockwise
expect Offset { dx: 2, dy: 1 }.spin_to(Offset { dx: -4, dy: -2 }) is none
expect Square { x: 0, y: 3 }.neighbor(:left) is none
