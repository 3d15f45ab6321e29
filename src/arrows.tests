import ./app { App, PaddockIndex }
import ./atlas { Atlas }
import ./goat { heart_beats, paint_goat, paint_heart }
import ./layouts { paddocks }
import ./painting { Painting, is_in, pixels_in, sizes_for_each_sprite }
import ./plays { every_coiled_lie, played, with_all_arrows }
import ./walks { at }

fn Painting.is_on(self, glyph: ArrowGlyph, square: Square) -> Bool {
  [2 * glyph.row, 2 * glyph.row + 1].any(y => is_in(@field.bounds_of(square), glyph.column, y))
}

// An arrow that's drawn in pixels, as it's read back from the picture.
data Drawn { direction: Direction, length: Int, is_lit: Bool }

// Returns none if the square has no such arrow. A lit one is the dark that's closed in by the
// hint's paint, and any other is that paint itself.
fn Painting.drawn_on(self, square: Square) -> Drawn? {
  if @picture.arrow_glyphs.any(glyph => @is_on(glyph, square)) { return none }
  bounds = @field.bounds_of(square)
  bright = pixels_in(bounds).filter(((x, y)) => @picture.at(x, y) == :hint)
  dark = pixels_in(bounds).filter(((x, y)) => @picture.at(x, y) == :black)
  if bright.is_empty() { return none }
  closed_in = dark.filter(((x, y)) => {
    Direction.all.all(side => {
      var (next_x, next_y) = (x, y)
      while @picture.get(next_x, next_y) == :black {
        (next_x, next_y) = (next_x + side.dx, next_y + side.dy)
      }

      is_in(bounds, next_x, next_y) and @picture.at(next_x, next_y) == :hint
    })
  })

  is_lit = not closed_in.is_empty()
  pixels = if is_lit { closed_in } else { bright }
  [direction] = Direction.all.filter(way => is_arrow(widths_toward(way, pixels))) else {
    panic("what's on {square} doesn't point one way")
  }

  Drawn { direction, length: widths_toward(direction, pixels).size, is_lit }
}

// Returns how wide a shape is at each place along a direction.
fn widths_toward(direction: Direction, pixels: [(Int, Int)]) -> List<Int> {
  places = pixels.map(((x, y)) => x * direction.dx + y * direction.dy).sorted()
  List.filled_by(
    places[places.size - 1] - places[0] + 1,
    i => places.count(p => p == places[0] + i),
  )
}

// An arrow has an even shaft, and then a wider head that narrows to a point.
fn is_arrow(widths: [Int]) -> Bool {
  head = widths.find_where(width => width != widths[0]) else return false
  head >= 2
    and widths[head] > widths[0]
    and widths[head..].reversed() == List.filled_by(widths.size - head, i => 2 * i + 1)
}

// Each square but the goat's has its earliest arrow, either drawn or as a character.
fn Painting.expect_arrows(self, hint: Hint, goat: Square) {
  all = hint.arrows()
  earliest = Set.of(all.map(arrow => arrow.square)).keys().filter(square => square != goat)
  glyphs = @picture.arrow_glyphs
  expect Set.of(glyphs.map(glyph => (glyph.column, glyph.row))).size == glyphs.size
  var glyphs_seen = 0
  for i, square in earliest {
    arrow = all.first_where(arrow => arrow.square == square) else panic("it's one of them")
    if @field.square_size() >= 12 and @drawn_on(square) is some(drawn) {
      expect drawn.direction == arrow.direction and drawn.is_lit == (i == 0)
      continue
    }

    glyph = glyphs[glyphs_seen]
    expect @is_on(glyph, square) and glyph.is_lit == (i == 0)
    expect glyph.text == ["↑", "↓", "←", "→"][Int(arrow.direction)]
    glyphs_seen += 1
  }

  expect glyphs_seen == glyphs.size
}

// A red rope that doubles back through a square can leave it no cell that's clear of the red, the
// rope's white middle and the goat.
fn Painting.is_filled(self, square: Square, goat: Picture) -> Bool {
  pixels_in(@field.bounds_of(square)).all(((x, half)) => {
    // These are the two halves of a cell.
    [half, half ^ 1].any(y => @picture.at(x, y) is :alarm | :white or goat.at(x, y) != :clear)
  })
}

// Expects a hint to leave the goat and the red in view, and most of the clover. Only in a square
// that's filled may an arrow take a cell of the red.
fn expect_little_hidden(app: App, plain: Painting, hinted: Painting) {
  var seen = copy hinted.picture, goat = seen.clear_sheet()
  paint_goat(edit goat, plain.field, app, app.beat)
  var both_poses = copy goat
  paint_goat(edit both_poses, plain.field, app, app.beat + 1)
  arrows = (app.hint else panic("there's clover left")).arrows()
  for glyph in hinted.picture.arrow_glyphs {
    is_in_filled_square = app.is_straining()
      and arrows.any(
        arrow => plain.is_on(glyph, arrow.square) and plain.is_filled(arrow.square, both_poses)
      )
    for y in 2 * glyph.row..2 * glyph.row + 2 {
      may_cover = is_in_filled_square and seen.at(glyph.column, y) == :alarm
      if not may_cover { seen.set(glyph.column, y, :hedge) }
    }
  }

  // A plate may cover the heart that floats off after a bite, whose glint is white too.
  var heart = seen.clear_sheet()
  if app.mood is :eating { paint_heart(edit heart, plain.field, app) }

  var hidden_leaves = 0
  for y in 0..seen.height {
    for x in 0..seen.width {
      paint = plain.picture.at(x, y)
      if seen.at(x, y) == paint { continue }
      expect paint is not :alarm | :white or heart.at(x, y) == :white
      expect seen.at(x, y) != :alarm and goat.at(x, y) == :clear
      if paint == :leaf { hidden_leaves += 1 }
    }
  }

  // The small clover has 15 pixels of leaf, and only one patch has an arrow.
  expect hidden_leaves <= 3
}

// `plain` is the same game with no hint.
fn expect_hint_shown(app: App, plain: App) {
  hint = app.hint else panic("there's clover left")
  scene = Painting.new(app)
  scene.expect_arrows(hint, app.game.now.rope.goat)
  scene.expect_glows(hint.leg.posts_to_blame)
  expect_little_hidden(app, Painting.new(plain), scene)

  small = Painting.new(app, (40, 10))
  first = small.picture.arrow_glyphs[0]
  expect first.is_lit and small.is_on(first, hint.arrows()[0].square)
  expect 0 <= first.column < 40 and 0 <= first.row < 8
}

// `plain` is the game with no hint. A square may be stretched, so it's measured along its arrow.
fn expect_large_arrows(plain: App, size: (Size, Size)) {
  app = with_all_arrows(plain)
  (hint, now) = (app.hint else panic("there's clover left"), app.game.now)
  scene = Painting.new(app, size)
  scene.expect_arrows(hint, now.rope.goat)
  scene.expect_glows(hint.leg.posts_to_blame)
  expect_little_hidden(app, Painting.new(plain, size), scene)

  red = scene.red_pixels()
  for arrow in hint.arrows() {
    bounds = scene.field.bounds_of(arrow.square)
    has_red = red.any(((x, y)) => is_in(bounds, x, y))
    if has_red or now.clover.has(arrow.square) or arrow.square == now.rope.goat { continue }
    drawn = scene.drawn_on(arrow.square) else panic("{arrow.square} has only a character")
    expect 3 * drawn.length >= if drawn.direction.dx == 0 { bounds.height } else { bounds.width }
  }
}

test "wherever she is, every arrow and mark shows, and none hides the goat, the red or the clover" {
  set_time_limit(120s)
  paddock_index = each(0..paddocks.size)
  places = Atlas.new(paddocks[paddock_index]).places

  // The fifth paddock has thousands of positions, so each run takes a share.
  for i in each(0..4)..places.size by 4 {
    if places[i].position.clover.is_empty() { continue }
    var plain = App.new(paddock_index)
    for direction in places[i].walk { plain.walk(direction) }
    var app = with_all_arrows(plain)
    expect_hint_shown(app, plain)
    for direction in Direction.all {
      if places[i].exits.any(exit => exit.0 == direction) { continue }
      plain.walk(direction)
      app.walk(direction)
      expect_hint_shown(app, plain)
    }
  }
}

test "at any size, the arrows stay still while she tugs, steps back or chews" {
  (paddock_number, walk) = each((1, "RRRRR"), (1, "RRU"), (4, "UURRRRDDDD"), (8, "L"))
  size = each(sizes_for_each_sprite)
  var plain = played(paddock_number, walk), app = with_all_arrows(plain)
  first = Painting.new(app, size)
  for _ in 0..=heart_beats {
    scene = Painting.new(app, size)
    scene.expect_arrows(app.hint else panic("there's clover left"), app.game.now.rope.goat)
    expect_little_hidden(app, Painting.new(plain, size), scene)
    expect scene.picture.arrow_glyphs == first.picture.arrow_glyphs
    expect scene.pixels_with(:hint) == first.pixels_with(:hint)
    app.animate()
    plain.animate()
  }
}

test "at 200 by 55, the arrows are at least a third of a square long, and the first stands out" {
  scene = Painting.new(played(4, "H"), (200, 55))
  for i, arrow in [
    (at(4, 2), Direction.up),
    (at(4, 1), Direction.up),
    (at(5, 1), Direction.right),
  ] {
    drawn = scene.drawn_on(arrow.0) else panic("it's only a character")
    bounds = scene.field.bounds_of(arrow.0)
    expect drawn.direction == arrow.1 and drawn.is_lit == (i == 0)
    expect 3 * drawn.length >= max(bounds.width, bounds.height)
  }
}

test "from 160 by 48 up, an arrow is large even where the goat reaches into its square" {
  set_time_limit(120s)

  // She stands, chews, tugs, and steps back from the stake and from the fence on three sides.
  (paddock_number, keys) = each(
    (4, ""),
    (1, "RRU"),
    (2, "DDRRRUUUULLD"),  // Her heart is on an arrow's square.
    (4, "UURRRRDDDD"),
    (8, "L"),
    (1, "ULLLLLDL"),
    (1, "UUUU"),
    (1, "DDDD"),
    (9, "DLL"),
  )

  // The goat is widest in squares of 12, 18 and 27 pixels.
  size = each((160, 48), (160, 72), (240, 48), (200, 55), (240, 68), (240, 92), (360, 101))
  expect_large_arrows(played(paddock_number, keys), size)
}

test "at any size from 160 by 48 up, after any walk, the arrows are large" (
  paddock_index: PaddockIndex,
  walk: List<Direction>,
  more_columns: u8,
  more_rows: u8,
) {
  var app = App.new(paddock_index)
  for direction in walk { app.walk(direction) }
  if app.game.is_finished() { return }
  expect_large_arrows(app, (160 + Int(more_columns), 48 + Int(more_rows) / 4))
}

test "beside a coiled post on a large screen, the arrows are still large" {
  set_time_limit(120s)
  apps = every_coiled_lie()
  size = each((160, 48), (200, 55))
  for i in each(0..4)..apps.size by 40 {
    if not apps[i].game.is_finished() { expect_large_arrows(apps[i], size) }
  }
}
