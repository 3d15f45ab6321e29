// Reads the paints of a scene's picture. For what a terminal makes of them, see src/screen.tests.
import ./app { App }
import ./field { Field }
import ./grid { Square }
import ./picture { Paint, Picture }
import ./scene { paint_scene }

// A scene that's painted in color, and where its squares are.
pub data Painting { picture: Picture, field: Field }

// Like every size in the tests, this is the terminal's. The bar and the key help take two rows.
pub fn Painting.new(app: App, size: (Size, Size) = (80, 24)) -> Painting {
  picture = paint_scene(app, size.0, size.1 - 2)
  Painting { field: Field.fit(picture.width, picture.height, app.game.now.rope.goat), picture }
}

// These have the small sprites, the large ones, and the large ones doubled.
pub const sizes_for_each_sprite: [(Size, Size); 3] = [(80, 24), (130, 40), (250, 70)]

// Returns whether any pixel of a square has this paint, on a terminal of 80 by 24.
pub fn shows(app: App, square: Square, paint: Paint) -> Bool {
  Painting { picture, field } = Painting.new(app)
  (left, top, width, height) = field.bounds_of(square)
  for y in top..top + height {
    for x in left..left + width {
      if picture.at(x, y) == paint { return true }
    }
  }

  false
}

// Counts a paint in a square. This leaves out its rim, since a goat is wider than her square.
pub fn Painting.pixels_of(self, paint: Paint, square: Square) -> Int {
  (left, top, width, height) = @field.bounds_of(square)
  var count = 0
  for y in top + height / 4..top + height - height / 4 {
    for x in left + width / 4..left + width - width / 4 {
      if @picture.at(x, y) == paint { count += 1 }
    }
  }

  count
}

pub fn Painting.red_pixels(self) -> List<(Int, Int)> { @pixels_with(:alarm) }

pub fn Painting.pixels_with(self, paint: Paint) -> List<(Int, Int)> {
  var pixels = List<(Int, Int)>()
  for y in 0..@picture.height {
    for x in 0..@picture.width {
      if @picture.at(x, y) == paint { pixels.push((x, y)) }
    }
  }

  pixels
}
