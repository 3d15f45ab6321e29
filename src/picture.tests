fn shown(picture: Picture, palette: ColorSupport) -> Frame {
  var frame = Frame.new((picture.width, picture.height / 2))
  picture.show(edit frame, palette)
  frame
}

fn outline(picture: Picture) -> List<Text> {
  shown(picture, :no_color).text().lines().map(line => Text(line.trim_end()))
}

test "a line has no gaps, and is cut off at the edge" {
  var picture = Picture.new(4, 2, :grass)
  picture.line(Point { x: -1.5, y: -1.5 }, Point { x: 6.5, y: 6.5 }, 1, :rope)
  expect outline(picture) == ["▀▄", "  ▀▄"]
}

test "a disc is round" {
  var picture = Picture.new(4, 2, :grass)
  picture.disc(Point { x: 2.0, y: 2.0 }, 1.7, :wood)
  expect outline(picture) == ["▄██▄", "▀██▀"]
}

test "a cell shows its two pixels in the colors that the terminal has" {
  var picture = Picture.new(1, 1, :grass)
  picture.fill(0, 0, 1, 1, :water)
  [[run]] = shown(picture, :ansi16).runs() else panic("there's one cell")
  expect run.text == "▀" and run.style == Style { color: :blue, background: :green }
}
