// The drawings, which have a letter for each pixel.
import ./picture { Paint, Picture, Point, nearest }
import ./rect { Rect }

// `small` suits a square of 6 pixels.
pub data Sprite { small: Text, large: Text }

// `large` is drawn for a square of this many pixels, and is scaled up by whole numbers from there.
const room_for_large_drawing = 9

table paint_for(letter: u8) -> Paint? {
  'W'  => :white
  'k'  => :black
  'h'  => :wood
  'g'  => :iron
  'p'  => :pink
  'L'  => :leaf
  'Y'  => :rope
  else => none
}

// Goats are drawn facing right.
pub const standing_goat = Sprite {
  small: """
    ....hh..
    .....WW.
    W....WkW
    .WWWWWWW
    .WWWWW.g
    .W..W...
    .h..h...
    """,
  large: """
    .....hhh....
    .......hh...
    ......gWWW..
    .......WkWWW
    W......WWWWp
    WWWWWWWWW.g.
    .WWWWWWWW.g.
    .WWWWWWW....
    .W.g..W.g...
    .h.h..h.h...
    """,
}

pub const grazing_goat = Sprite {
  small: """
    ........
    .W......
    .W...hh.
    .WWWWWW.
    .WWWWWkW
    .W..W.WW
    .h..hLLL
    """,
  large: """
    ............
    ............
    .W....hhh...
    .W......hh..
    .WWWWWWgWW..
    .WWWWWWWWkW.
    .WWWWWWWWWWW
    .WWWWWW.gWWp
    .W.g.W.g.LL.
    .h.h.h.hLLLL
    """,
}

pub const chewing_goat = Sprite {
  small: """
    ....hh..
    .....WW.
    .....WkW
    WWWWWWpW
    .WWWWWLL
    .W..W..L
    .h..h...
    """,
  large: """
    .....hhh....
    .......hh...
    ......gWWW..
    .......WkkWW
    .......WpWWp
    WWWWWWWWWLLL
    WWWWWWWWW.LL
    .WWWWWWW...L
    .W.g..W.g...
    .h.h..h.h...
    """,
}

pub const heart = Sprite {
  small: """
    pp.pp
    ppppp
    .ppp.
    ..p..
    """,
  large: """
    .pp.pp.
    pWppppp
    ppppppp
    .ppppp.
    ..ppp..
    ...p...
    """,
}

const trophy_drawing = """
  ..YYYYYYYYY..
  YYYWYYYYYYYYY
  Y.YWYYYYYYY.Y
  Y.YWYYYYYYY.Y
  .YYYYYYYYYYY.
  ...YYYYYYY...
  .....YYY.....
  ......Y......
  .....YYY.....
  ...hhhhhhh...
  """

pub const trophy = Sprite { small: trophy_drawing, large: trophy_drawing }

// This one fits a square.
pub const small_trophy = Sprite {
  small: """
    YYYYYY
    YYYYYY
    .YYYY.
    ..YY..
    .hhhh.
    """,
  large: """
    YYYYYYYYY
    Y.YYYYY.Y
    Y.YYYYY.Y
    .YYYYYYY.
    ...YYY...
    ....Y....
    ...YYY...
    ..hhhhh..
    """,
}

pub const clover = Sprite {
  small: """
    ..LL..
    ..LL..
    LLppLL
    LL..LL
    ..L...
    """,
  large: """
    ...LLL...
    ..LLLLL..
    ...LLL...
    .LL.p.LL.
    LLLpppLLL
    LLL.p.LLL
    .L..L..L.
    ....L....
    .....L...
    """,
}

// Paints the sprite around `middle`, at a size that suits squares of this many pixels.
pub fn Sprite.paint(
  self,
  edit picture: Picture,
  middle: Point,
  square_size: Int,
  is_mirrored: Bool = false,
) {
  lines = if square_size < room_for_large_drawing { @small.lines() } else { @large.lines() }
  scale = max(square_size / room_for_large_drawing, 1)
  top = nearest(middle.y) - (lines.size * scale + 1) / 2
  for y, line in lines {
    left = nearest(middle.x) - line.size * scale / 2
    for x, letter in line.bytes {
      paint = paint_for(letter) else continue
      column = if is_mirrored { line.size - 1 - x } else { x }
      block = Rect {
        left: left + column * scale,
        top: top + y * scale,
        width: scale,
        height: scale,
      }

      picture.fill(block, paint)
    }
  }
}
