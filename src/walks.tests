// Shorthand for tests.
import ./grid { Column, Direction, Row, Square }

// The shortest walk that finishes the tenth paddock. Her last bite is at (0, 0).
pub const tenth_solution = "DRRRRUURRUURRLLDDDDLLLLUUUURRUURRRLLLLLLLL"

pub fn at(x: Column, y: Row) -> Square { Square { x, y } }

// Reads a walk such as "RRUL", which has a letter for each step.
pub fn steps(letters: Str) -> List<Direction> {
  letters.char_list().map(letter => match letter {
    'U' => Direction.up
    'D' => Direction.down
    'L' => Direction.left
    'R' => Direction.right
    else => panic("a step is U, D, L or R")
  })
}
