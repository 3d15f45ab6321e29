import ./walks { steps }

fn after(walk: Str) -> App {
  var app = App.new()
  for direction in steps(walk) { app.walk(direction) }
  app
}

test "taking back a step turns her to face the way that she did" {
  (walk, step) = each(("U", Direction.left), ("UL", :right), ("UL", :up))
  var app = after(walk)
  app.walk(step)
  app.undo()
  expect app == after(walk)
}
