import ./plays { played }

test "taking back a step turns her to face the way that she did" {
  (walk, step) = each(("U", Direction.left), ("UL", :right), ("UL", :up))
  var app = played(1, walk)
  app.walk(step)
  app.undo()
  expect app == played(1, walk)
}

test "every step can be taken back, and then nothing more" (
  paddock_index: PaddockIndex,
  walk: List<Direction>,
) {
  var app = App.new(paddock_index), earlier = List<App>()
  for direction in walk {
    before = copy app
    app.walk(direction)
    if app.mood is not :stopped(_, _) { earlier.push(before) }
  }

  for before in reverse earlier {
    app.undo()
    expect app == App { ..before, mood: :calm }
  }

  app.undo()
  expect app.game == App.new(paddock_index).game and app.past.is_empty()
}
