// What's in a paddock when the goat arrives.
import ./grid { Column, Direction, Row, Square, columns, one_square, rows }
import ./rope { Rope }

// In squares. A rope has to reach the square next to its stake.
pub type RopeLength = Int where 1 <= it <= columns * rows

// She starts beside her stake, and no post is listed twice, or the rope would catch on it twice.
pub data Paddock {
  first_rope: Rope,
  rope_length: RopeLength,
  posts: List<Square>,  // includes the stake
  ponds: List<Square>,  // stop the goat, but not her rope
  clover: List<Square>,
}
  where posts.has(first_rope.stake)
    and first_rope.contacts.is_empty()
    and Direction.all.any(side => first_rope.stake.neighbor(side) == first_rope.goat)
    and every i in 0..posts.size { not posts[..i].has(posts[i]) }

// Returns the whole length of the rope, in millionths of a square.
pub fn Paddock.reach(self) -> Int { @rope_length * one_square }

// Reads a paddock from a picture with a letter for each square: S for the stake, G for the goat
// beside it, o for a post, ~ for water, * for clover and . for grass. The pictures are part of the
// program, so a mistake in one is a bug.
pub fn Paddock.from_picture(rope_length: RopeLength, picture: Str) -> Paddock {
  lines = picture.lines()
  is_well_formed = lines.size == rows
    and lines.all(line => line.size == columns and line.bytes.all(letter => "SGo~*.".has(letter)))
  if not is_well_formed { panic("a paddock has the wrong size, or an unknown letter") }

  [stake] = squares_marked(lines, 'S') else panic("a paddock has one stake")
  [goat] = squares_marked(lines, 'G') else panic("a paddock has one goat")
  ropes = Direction.all.filter_map(side => Rope.new(stake, side))
  Paddock {
    first_rope: ropes.first_where(rope => rope.goat == goat) else panic("she starts at her stake"),
    rope_length,
    posts: squares_marked(lines, 'o') + [stake],
    ponds: squares_marked(lines, '~'),
    clover: squares_marked(lines, '*'),
  }
}

fn squares_marked(lines: [Str], mark: u8) -> List<Square> {
  var squares = List<Square>()
  for y, line in lines {
    for x, letter in line.bytes {
      if letter == mark { squares.push(Square { x: Column(x), y: Row(y) }) }
    }
  }

  squares
}
