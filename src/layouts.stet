// The paddocks, from easiest to hardest.
//
// Each has to have two or three patches of clover, and a way to finish. Each after the first has to
// be a puzzle, as NOTES.md says. The painting sets two more limits, which are the constants below.
// src/layouts.tests tries every paddock against both.
import ./grid { Square }
import ./paddock { Paddock }

// No rope may be long enough for more full coils than this on one post, or on the stake. There's no
// room for another bead, and painting it would panic.
pub const max_coils = 4

// The small trophy stays here, so the last paddock has to have bare grass on this square, where
// neither the goat nor her rope can reach.
pub const trophy_square = Square { x: 11, y: 4 }

// Each has its rope's length in squares, and its picture, which `Paddock.from_picture` explains.
pub const paddocks: List<Paddock> = [
  // Walking, eating, and how far a rope goes.
  Paddock.from_picture(5, """
    .............
    .............
    .......*.....
    ....SG...*...
    .............
    .............
    .............
    """),
  // One way around has a post, and the other hasn't.
  Paddock.from_picture(6, """
    .............
    .............
    .....*o......
    ...SG.~......
    ......~......
    ........*....
    .............
    """),
  // Both ways have a post, and the nearer gap is the wrong one.
  Paddock.from_picture(7, """
    .............
    ......o..*...
    ......~......
    ...SG.~......
    .....*o......
    .............
    .............
    """),
  // She has to walk back to free her rope.
  Paddock.from_picture(6, """
    .............
    ........*....
    ......o......
    ...SG.o......
    ......o......
    ........*....
    .............
    """),
  // Posts in a line, which she may pass on either side.
  Paddock.from_picture(8, """
    .............
    .....o...*...
    .............
    ..SG.o..o.*..
    .............
    .....o...*...
    .............
    """),
  // The two patches look close together, but they're far apart by rope.
  Paddock.from_picture(7, """
    .............
    ......o..*...
    ......~~~....
    ...SG.~~~....
    ......~~~*...
    ......o......
    .............
    """),
  // Clover on both sides of the stake.
  Paddock.from_picture(6, """
    .............
    ...o.....o...
    .*.~.....~...
    ...~..S..~...
    ...~..G..~.*.
    ...o.....o...
    .............
    """),
  // Three lanes.
  Paddock.from_picture(10, """
    ..........*..
    .............
    .SG.o~o~o~o..
    ..........*..
    ....o~~~o....
    .............
    ..........*..
    """),
  // The way to the top begins by going the other way.
  Paddock.from_picture(10, """
    .......*.....
    ...o~~~o..o..
    .......~*.~..
    .o~~o..~..~..
    ....~..o..o..
    SG..o*.......
    .............
    """),
  // A maze of ditches.
  Paddock.from_picture(10, """
    *.......*....
    ..o~o.o~o.o..
    ..~...~..*~..
    ..o.o~o.o~o..
    ....~...~....
    SG..o...o....
    .............
    """),
]
