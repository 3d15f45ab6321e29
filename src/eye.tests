// What a terminal's colors look like.
import colors { ColorSupport }
import extra/tui { Color }

// What a terminal may have.
pub const palettes: [ColorSupport; 4] = [:true_color, :ansi256, :ansi16, :no_color]
pub const color_palettes: [ColorSupport; 3] = [palettes[0], palettes[1], palettes[2]]

// The first 16, as xterm shows them.
const basic_colors: [(u8, u8, u8); 16] = [
  (0, 0, 0),
  (205, 0, 0),
  (0, 205, 0),
  (205, 205, 0),
  (0, 0, 238),
  (205, 0, 205),
  (0, 205, 205),
  (229, 229, 229),
  (127, 127, 127),
  (255, 0, 0),
  (0, 255, 0),
  (255, 255, 0),
  (92, 92, 255),
  (255, 0, 255),
  (0, 255, 255),
  (255, 255, 255),
]

const cube_levels: [u8; 6] = [0, 95, 135, 175, 215, 255]

fn channels(color: Color) -> (u8, u8, u8) {
  match color {
    :rgb(red, green, blue) => (red, green, blue)
    :numbered(n) if n < 16 => basic_colors[n]
    :numbered(n) if n < 232 => {
      (cube_levels[(n - 16) / 36], cube_levels[(n - 16) / 6 % 6], cube_levels[(n - 16) % 6])
    }
    :numbered(n) => (8 + 10 * (n - 232), 8 + 10 * (n - 232), 8 + 10 * (n - 232))
    :usual | :black => basic_colors[0]
    :red => basic_colors[1]
    :green => basic_colors[2]
    :yellow => basic_colors[3]
    :blue => basic_colors[4]
    :magenta => basic_colors[5]
    :cyan => basic_colors[6]
    :white => basic_colors[7]
  }
}

pub fn is_red(color: Color) -> Bool {
  (red, green, blue) = channels(color)
  red >= 170 and green < 80 and blue < 80
}

// In Oklab, a difference of 0.02 can just be seen.
pub fn are_distinct(first: Color, second: Color) -> Bool { difference(first, second) > 0.1 }

pub fn difference(first: Color, second: Color) -> F64 {
  (a, b) = (oklab(first), oklab(second))
  (a.0 - b.0).hypot(a.1 - b.1).hypot(a.2 - b.2)
}

// How far a color is from gray.
pub fn chroma(color: Color) -> F64 {
  (_, a, b) = oklab(color)
  a.hypot(b)
}

fn oklab(color: Color) -> (F64, F64, F64) {
  (red, green, blue) = channels(color)
  colors.rgb(red, green, blue).to_oklab()
}

expect is_red(:red) and is_red(:numbered(196)) and not is_red(:numbered(28))
expect are_distinct(:red, :green) and not are_distinct(:green, :numbered(40))
