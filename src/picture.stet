// A picture made of colored pixels, two to each cell of the terminal.
import colors { ColorSupport }
import extra/tui { Color, Frame, Style }
import ./rect { Rect }

// `indexed` is for a terminal with 256 colors, where the nearest to grass would be gray, and
// `basic` for one with 16. One with none shows just the paints that are ink, and `blame` as
// shading.
// No two of the 256 greens make a quiet check, so the grass there is all one.
// `clear` is where nothing has been painted on a sheet, and is never shown.
pub table Paint | rich: Color         | indexed: u8 | basic: Color  | is_ink: Bool {
  grass         | :rgb(52, 122, 48)   | 65          | :green        | false
  pale_grass    | :rgb(60, 133, 54)   | 65          | :green        | false
  hedge         | :rgb(20, 72, 32)    | 22          | :black        | false
  water         | :rgb(44, 110, 205)  | 26          | :blue         | false
  ripple        | :rgb(125, 185, 245) | 117         | :numbered(14) | true
  bark          | :rgb(84, 48, 20)    | 52          | :black        | true
  wood          | :rgb(176, 118, 62)  | 136         | :yellow       | true
  iron          | :rgb(190, 198, 210) | 251         | :white        | true
  rope          | :rgb(255, 212, 96)  | 221         | :numbered(11) | true
  leaf          | :rgb(160, 245, 110) | 155         | :numbered(10) | true
  pink          | :rgb(255, 135, 200) | 212         | :numbered(13) | true
  hint          | :rgb(110, 255, 255) | 87          | :numbered(14) | true
  blame         | :rgb(165, 90, 255)  | 135         | :magenta      | false
  white         | :rgb(255, 255, 250) | 231         | :numbered(15) | true
  black         | :rgb(24, 20, 20)    | 233         | :black        | false
  alarm         | :rgb(255, 40, 30)   | 196         | :numbered(9)  | true
  clear         | :rgb(0, 0, 0)       | 16          | :black        | false
}

pub fn Paint.color(self, palette: ColorSupport) -> Color {
  match palette {
    :true_color => @rich
    :ansi256 => :numbered(@indexed)
    :ansi16 => @basic
    :no_color | :plain => :usual
  }
}

pub fn has_colors(palette: ColorSupport) -> Bool { palette is not :no_color | :plain }

// A place in a picture. The pixel at (0, 0) has its middle at (0.5, 0.5).
pub data Point { x: F64, y: F64 }

pub fn Point.distance_to(self, other: Point) -> F64 { (other.x - @x).hypot(other.y - @y) }

// Returns the point that's this share of the way to another.
pub fn Point.toward(self, other: Point, share: F64) -> Point {
  Point { x: @x + share * (other.x - @x), y: @y + share * (other.y - @y) }
}

// A hint's arrow, as a character that takes the place of a cell's two pixels. It's dark on the
// hint's paint if it's lit, and otherwise the other way around.
pub data ArrowGlyph { column: Int, row: Int, text: Text, is_lit: Bool }

// A post's bead, or a row of its outline, as characters that take the place of its cells, from this
// one rightward. They're on bark.
pub data PostGlyphs { column: Int, row: Int, text: Text, paint: Paint }

pub type Picture {
  pub readonly width: Size,
  pub readonly height: Size,
  pixels: List<Paint>,
  pub post_glyphs: List<PostGlyphs> = [],
  pub arrow_glyphs: List<ArrowGlyph> = [],
}

// Returns a picture of one color that covers this many cells.
pub fn Picture.new(columns: Size, rows: Size, paint: Paint) -> Picture {
  Picture { width: columns, height: 2 * rows, pixels: List.filled(2 * columns * rows, paint) }
}

// Returns a picture of the same size with nothing on it. Painting something there tells which
// pixels it takes.
pub fn Picture.clear_sheet(self) -> Picture { Picture.new(@width, @height / 2, :clear) }

pub fn Picture.at(self, x: Int, y: Int) -> Paint { @pixels[y * @width + x] }

// Returns none off the picture.
pub fn Picture.get(self, x: Int, y: Int) -> Paint? {
  if 0 <= x < @width and 0 <= y < @height { @at(x, y) } else { none }
}

pub fn Picture.is_painted(self, x: Int, y: Int) -> Bool { @get(x, y) is not none | some(:clear) }

// Like everything that paints, this leaves out whatever is off the picture.
pub fn Picture.set(edit self, x: Int, y: Int, paint: Paint) {
  if 0 <= x < @width and 0 <= y < @height { @pixels[y * @width + x] = paint }
}

pub fn Picture.fill(edit self, area: Rect, paint: Paint) {
  for y in max(area.top, 0)..min(area.bottom(), @height) {
    for x in max(area.left, 0)..min(area.right(), @width) { @pixels[y * @width + x] = paint }
  }
}

// Paints just the border of a rectangle.
pub fn Picture.box(edit self, area: Rect, thickness: Int, paint: Paint) {
  @fill(Rect { ..area, height: thickness }, paint)
  @fill(Rect { ..area, top: area.bottom() - thickness, height: thickness }, paint)
  @fill(Rect { ..area, width: thickness }, paint)
  @fill(Rect { ..area, left: area.right() - thickness, width: thickness }, paint)
}

// Paints a square of pixels as nearly around `middle` as it can.
pub fn Picture.dot(edit self, middle: Point, size: Int, paint: Paint) {
  half = F64(size) / 2.0
  (left, top) = (nearest(middle.x - half), nearest(middle.y - half))
  @fill(Rect { left, top, width: size, height: size }, paint)
}

pub fn Picture.disc(edit self, middle: Point, radius: F64, paint: Paint) {
  for y in nearest(middle.y - radius)..nearest(middle.y + radius) {
    for x in nearest(middle.x - radius)..nearest(middle.x + radius) {
      distance = (F64(x) + 0.5 - middle.x).hypot(F64(y) + 0.5 - middle.y)
      if distance <= radius { @set(x, y, paint) }
    }
  }
}

pub fn Picture.line(edit self, from: Point, to: Point, thickness: Int, paint: Paint) {
  for point in points_between(from, to) { @dot(point, thickness, paint) }
}

// Returns a point for each pixel of a line, from one end to the other.
pub fn points_between(from: Point, to: Point) -> List<Point> {
  steps = max(nearest(max((to.x - from.x).abs(), (to.y - from.y).abs()).ceil()), 1)
  List.filled_by(steps + 1, step => from.toward(to, F64(step) / F64(steps)))
}

// Returns the nearest edge between pixels.
pub fn nearest(position: F64) -> Int { (position + 0.5).floor().to_int_clamped(-1 << 30, 1 << 30) }

pub fn Picture.show(self, edit frame: Frame, palette: ColorSupport) {
  for row in 0..@height / 2 {
    for x in 0..@width {
      (upper, lower) = (@at(x, 2 * row), @at(x, 2 * row + 1))
      (color, background) = (upper.color(palette), lower.color(palette))
      if not has_colors(palette) {
        is_shaded = upper == :blame or lower == :blame
        frame.put(x, row, ink_block(upper.is_ink, lower.is_ink, is_shaded), Style {})
      } else if color == background {
        frame.put(x, row, " ", Style { background })
      } else {
        frame.put(x, row, "▀", Style { color, background })
      }
    }
  }

  for glyphs in @post_glyphs {
    style = Style { color: glyphs.paint.color(palette), background: Paint.bark.color(palette) }
    frame.put(glyphs.column, glyphs.row, glyphs.text, style)
  }

  for glyph in @arrow_glyphs {
    frame.put(glyph.column, glyph.row, glyph.text, arrow_style(glyph.is_lit, palette))
  }
}

pub fn arrow_style(is_lit: Bool, palette: ColorSupport) -> Style {
  (color, background) = (Paint.hint.color(palette), Paint.black.color(palette))
  Style { color, background, bold: true, reverse: is_lit }
}

table ink_block(upper: Bool, lower: Bool, is_shaded: Bool) -> Str {
  true  | true  | _     => "█"
  true  | false | _     => "▀"
  false | true  | _     => "▄"
  false | false | true  => "▒"
  false | false | false => " "
}
