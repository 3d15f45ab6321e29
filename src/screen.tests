// Reads the paddock back from what a terminal shows, as a child would see it.
import colors { ColorSupport }
import random
import extra/term_ui as ui
import extra/tui { Color, Style }
import ./app { App }
import ./eye { are_distinct }
import ./field { Field }
import ./grid { Square }
import ./picture { Paint, Point, nearest }
import ./view

// Returns the size of a terminal, from 80 by 24 up.
pub fn random_size(edit rng: random.Rng) -> (Size, Size) {
  across = 80 + rng.below(180)
  (across, 24 + rng.below(across / 3 - 20))
}

// What half of a cell looks like. `ink` is a block with no colors, and `thin` is the lines of a
// character, which can be told from a block even where the two are side by side.
pub type Look = blank | ink | shade | thin | arrow | bead(Color) | colored(Color)

pub data Screen { field: Field, palette: ColorSupport, width: Size, looks: List<Look> }

// The bar and the key help are left out, so pixels are where a scene's picture has them.
pub fn Screen.new(take app: App, size: (Size, Size), palette: ColorSupport = :no_color) -> Screen {
  var session = ui.Session.new(size)
  frame =
    session.render((edit provider) => with ui.View = edit provider { view.show(edit app, palette) })

  var looks = List<Look>()
  for runs in frame.runs()[1..size.1 - 1] {
    var cells = runs.flat_map(run => run.text.char_list().map(letter => halves(letter, run.style)))
    cells.grow_to(size.0, (:blank, :blank))
    looks.append(cells.map(cell => cell.0) + cells.map(cell => cell.1))
  }

  field = Field.fit(size.0, 2 * (size.1 - 2), app.game.now.rope.goat)
  Screen { field, palette, width: size.0, looks }
}

fn halves(letter: Char, style: Style) -> (Look, Look) {
  (front, back): (Look, Look) = if style.background == :usual {
    (:ink, :blank)
  } else {
    (:colored(style.color), :colored(style.background))
  }

  match letter {
    ' ' => (back, back)
    '█' => (front, front)
    '▀' => (front, back)
    '▄' => (back, front)
    '▒' => (:shade, :shade)
    '←'..='↓' => (:arrow, :arrow)
    '●' if back == :blank or are_distinct(style.color, style.background) =>
      (:bead(style.color), :bead(style.color))
    else => (:thin, :thin)
  }
}

pub fn Screen.at(self, x: Int, y: Int) -> Look {
  if 0 <= x < @width { @looks.get(y * @width + x) else :blank } else { :blank }
}

// Returns the pixels whose middles are no more than this many squares across or down from a post's.
pub fn Screen.pixels_near(self, post: Square, squares: F64) -> List<(Int, Int)> {
  (middle, reach) = (@field.middle_of(post), squares * F64(@field.square_size()))
  var pixels = List<(Int, Int)>()
  for y in nearest(middle.y - reach)..nearest(middle.y + reach) {
    for x in nearest(middle.x - reach)..nearest(middle.x + reach) { pixels.push((x, y)) }
  }

  pixels
}

// Returns all that runs together with a pixel, even at a corner, or none if that goes outside the
// post's square.
fn Screen.shape_at(self, start: (Int, Int), post: Square) -> Set<(Int, Int)>? {
  (middle, reach) = (@field.middle_of(post), F64(@field.square_size()) / 2.0)
  look = @at(start.0, start.1)
  var shape = Set.of([start]), waiting: List<(Int, Int)> = [start]
  while waiting.pop() is some((x, y)) {
    if max((F64(x) + 0.5 - middle.x).abs(), (F64(y) + 0.5 - middle.y).abs()) > reach { return none }
    for next_y in y - 1..=y + 1 {
      for next_x in x - 1..=x + 1 {
        if @at(next_x, next_y) == look and shape.add((next_x, next_y)) {
          waiting.push((next_x, next_y))
        }
      }
    }
  }

  shape
}

// Returns the width and height of a shape.
fn extent(shape: [(Int, Int)]) -> (Int, Int) {
  (Set.of(shape.map(pixel => pixel.0)).size, Set.of(shape.map(pixel => pixel.1)).size)
}

// With no colors, returns the pixels of the shapes that keep to a post's square and come near its
// middle.
pub fn Screen.post_pixels(self, post: Square) -> Set<(Int, Int)> {
  var pixels = Set<(Int, Int)>()
  (middle, size) = (@field.middle_of(post), F64(@field.square_size()))
  reach = if size < 12.0 { 0.27 * size } else { max(0.27 * size, 4.6) }
  for (x, y) in @pixels_near(post, 0.5) {
    is_near = (F64(x) + 0.5 - middle.x).hypot(F64(y) + 0.5 - middle.y) <= reach
    if not is_near or @at(x, y) is :blank | :shade or pixels.has((x, y)) { continue }
    if @shape_at((x, y), post) is some(shape) { pixels.add_all(shape) }
  }

  pixels
}

// Returns whether a post is a shape of its own, of a fair size, with nothing else in its middle.
pub fn Screen.shows_post(self, post: Square) -> Bool {
  pixels = @post_pixels(post)
  (width, height) = extent(pixels.keys())
  min(width, height) >= max(@field.square_size() / 3, 4)
    and @pixels_near(post, 0.17).all(((x, y)) => @at(x, y) == :blank or pixels.has((x, y)))
}

// Returns whether there's ink that isn't the post's within a square of it, on the side toward a
// point.
pub fn Screen.has_ink_toward(self, post: Square, own: Set<(Int, Int)>, point: Point) -> Bool {
  middle = @field.middle_of(post)
  angle = (point.y - middle.y).atan2(point.x - middle.x)
  for step in 0..@field.square_size() * 3 / 4 + 1 {
    (x, y) =
      (nearest(middle.x + F64(step) * angle.cos()), nearest(middle.y + F64(step) * angle.sin()))
    for pixel in [(x - 1, y - 1), (x, y - 1), (x - 1, y), (x, y)] {
      if @at(pixel.0, pixel.1) == :ink and not own.has(pixel) { return true }
    }
  }

  false
}

// Counts the beads on a post. Each is a character, or a square of the rope's color that's apart
// from the rest.
pub fn Screen.beads_on(self, post: Square) -> Int {
  color = Paint.rope.color(@palette)
  rope: Look = if @palette == :no_color { :ink } else { :colored(color) }
  pixels = @pixels_near(post, 0.34)
  var count = pixels.count(((x, y)) => @at(x, y) == :bead(color) and y % 2 == 0)
  var seen = Set<(Int, Int)>()
  for (x, y) in pixels {
    if @at(x, y) != rope or seen.has((x, y)) { continue }
    shape = @shape_at((x, y), post) else continue
    seen.add_all(shape)
    (width, height) = extent(shape.keys())
    if width >= 2 and height == width and shape.size == width * height { count += 1 }
  }

  count
}
