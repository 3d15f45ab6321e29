import ./eye { are_distinct, chroma, color_palettes, difference, is_red }

fn shown(picture: Picture, palette: ColorSupport) -> Frame {
  var frame = Frame.new((picture.width, picture.height / 2))
  picture.show(edit frame, palette)
  frame
}

fn outline(picture: Picture) -> List<Text> {
  shown(picture, :no_color).text().lines().map(line => Text(line.trim_end()))
}

test "a line has no gaps, and is cut off at the edge" {
  var picture = Picture.new(4, 2, :grass)
  picture.line(Point { x: -1.5, y: -1.5 }, Point { x: 6.5, y: 6.5 }, 1, :rope)
  expect outline(picture) == ["▀▄", "  ▀▄"]
}

test "a disc is round" {
  var picture = Picture.new(4, 2, :grass)
  picture.disc(Point { x: 2.0, y: 2.0 }, 1.7, :wood)
  expect outline(picture) == ["▄██▄", "▀██▀"]
}

test "a cell shows its two pixels in the colors that the terminal has" {
  var picture = Picture.new(1, 1, :grass)
  picture.set(0, 0, :water)
  [[run]] = shown(picture, :ansi16).runs() else panic("there's one cell")
  expect run.text == "▀" and run.style == Style { color: :blue, background: :green }
}

// Returns the color of a cell that's all one paint.
fn color_shown(paint: Paint, palette: ColorSupport) -> Color {
  [[run]] = shown(Picture.new(1, 1, paint), palette).runs() else panic("there's one cell")
  run.style.background
}

test "with any number of colors, the alarm is red, and no other paint looks like it" {
  palette = each(color_palettes)
  paint = each(Paint.all)
  color = color_shown(paint, palette)
  expect is_red(color) == (paint == :alarm)
  expect are_distinct(color, color_shown(:alarm, palette)) == (paint != :alarm)
}

test "with any number of colors, what's in the paddock stands out from the grass" {
  palette = each(color_palettes)
  grass = color_shown(each(Paint.grass, :pale_grass), palette)
  paint = each(Paint.water, :bark, :wood, :iron, :rope, :leaf, :pink, :hint, :blame, :white)
  expect are_distinct(color_shown(paint, palette), grass)
}

test "with 256 colors, the grass and its check are no louder than in true color" {
  (grass, pale) = (color_shown(:grass, :ansi256), color_shown(:pale_grass, :ansi256))
  expect difference(grass, pale) <= difference(Paint.grass.rich, Paint.pale_grass.rich)
  expect chroma(grass) <= chroma(Paint.grass.rich) and chroma(pale) <= chroma(Paint.pale_grass.rich)

  // It's still green, and not gray.
  expect chroma(grass) > 0.05 and not are_distinct(grass, Paint.pale_grass.rich)
}

test "with no colors, the grass and the water are blank, and what's on them isn't" {
  expect outline(Picture.new(1, 1, each(Paint.grass, :pale_grass, :water))).join("") == ""
  paint = each(Paint.ripple, :bark, :wood, :iron, :rope, :leaf, :hint, :white, :alarm)
  expect outline(Picture.new(1, 1, paint)) == ["█"]
}

test "with any number of colors, a hint doesn't look like rope or clover" {
  palette = each(color_palettes)
  hint = color_shown(each(Paint.hint, :blame), palette)
  other = color_shown(each(Paint.rope, :leaf, :water, :bark, :wood, :white, :black), palette)
  expect are_distinct(hint, other)
}

test "with no colors, the mark of blame is shaded, and nothing else is" {
  paint = each(Paint.all)
  expect (outline(Picture.new(1, 1, paint)) == ["▒"]) == (paint == :blame)
}
