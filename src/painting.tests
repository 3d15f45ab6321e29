// Reads the paints of a scene's picture. For what a terminal makes of them, see src/screen.tests.
import ./app { App }
import ./field { Field }
import ./grid { Square, columns, rows }
import ./picture { Paint, Picture }
import ./rect { Rect }
import ./scene { paint_scene }
import ./walks { at }

// A scene that's painted in color, and where its squares are.
pub data Painting { picture: Picture, field: Field }

// The size is the terminal's, as it is for a Screen. The bar and the key help take two rows.
pub fn Painting.new(app: App, size: (Size, Size) = (80, 24)) -> Painting {
  picture = paint_scene(app, size.0, size.1 - 2)
  Painting { field: Field.fit(picture.width, picture.height, app.game.now.rope.goat), picture }
}

// These have the small sprites, the large ones, and the large ones doubled.
pub const sizes_for_each_sprite: [(Size, Size); 3] = [(80, 24), (130, 40), (250, 70)]

// The tests work these two out for themselves, so that a slip in Rect's methods would show.
pub fn is_in(area: Rect, x: Int, y: Int) -> Bool {
  0 <= x - area.left < area.width and 0 <= y - area.top < area.height
}

pub fn pixels_in(area: Rect) -> List<(Int, Int)> {
  List.filled_by(
    area.width * area.height,
    i => (area.left + i % area.width, area.top + i / area.width),
  )
}

// Returns whether any pixel of a square has this paint, on a terminal of 80 by 24.
pub fn shows(app: App, square: Square, paint: Paint) -> Bool {
  Painting { picture, field } = Painting.new(app)
  pixels_in(field.bounds_of(square)).any(((x, y)) => picture.at(x, y) == paint)
}

// Counts a paint in a square. This leaves out its rim, since a goat is wider than her square.
pub fn Painting.pixels_of(self, paint: Paint, square: Square) -> Int {
  bounds = @field.bounds_of(square)
  (rim_x, rim_y) = (bounds.width / 4, bounds.height / 4)
  var count = 0
  for y in rim_y..bounds.height - rim_y {
    for x in rim_x..bounds.width - rim_x {
      if @picture.at(bounds.left + x, bounds.top + y) == paint { count += 1 }
    }
  }

  count
}

pub fn Painting.red_pixels(self) -> List<(Int, Int)> { @pixels_with(:alarm) }

pub fn Painting.pixels_with(self, paint: Paint) -> List<(Int, Int)> {
  var pixels = List<(Int, Int)>()
  for y in 0..@picture.height {
    for x in 0..@picture.width {
      if @picture.at(x, y) == paint { pixels.push((x, y)) }
    }
  }

  pixels
}

// Expects a glow on each post that's to blame, which shows even with no colors, and no other glow.
pub fn Painting.expect_glows(self, blamed: [Square]) {
  var shaded_cells = List.filled(blamed.size, 0)
  for y in 0..@picture.height {
    for x in 0..@picture.width {
      if @picture.at(x, y) != :blame { continue }
      distances = blamed.map(post => {
        middle = @field.middle_of(post)
        (F64(x) + 0.5 - middle.x).hypot(F64(y) + 0.5 - middle.y) / F64(@field.square_size())
      })

      // A square that isn't next to the post starts one and a half squares from its middle.
      i = distances.find_min_by(distance => distance) else panic("no post is to blame")
      expect distances[i] < 1.5
      is_counted = y % 2 == 1 and @picture.at(x, y - 1) == :blame
      if not is_counted and not @picture.at(x, y ^ 1).is_ink { shaded_cells[i] += 1 }
    }
  }

  expect shaded_cells.all(count => count >= 8)
}

pub fn expect_squares_as_they_are(app: App, size: (Size, Size)) {
  scene = Painting.new(app, size)
  (paddock, now) = (app.game.paddock, app.game.now)
  for y in 0..rows {
    for x in 0..columns {
      square = at(x, y)
      expect (scene.pixels_of(:white, square) > 0) == (square == now.rope.goat)
      if square == now.rope.goat { continue }

      // Ripples are all that a terminal with no colors shows of a pond.
      expect (scene.pixels_of(:water, square) > 0) == paddock.ponds.has(square)
      expect (scene.pixels_of(:ripple, square) > 0) == paddock.ponds.has(square)
      expect (scene.pixels_of(:leaf, square) > 0) == now.clover.has(square)
      expect (scene.pixels_of(:iron, square) > 0) == (square == now.rope.stake)
      if square != now.rope.stake {
        expect (scene.pixels_of(:bark, square) > 0) == paddock.posts.has(square)
      }
    }
  }
}
