import ./plays { played }

test "taking back a step turns her to face the way that she did" {
  (walk, step) = each(("U", Direction.left), ("UL", :right), ("UL", :up))
  var app = played(1, walk)
  app.walk(step)
  app.undo()
  expect app == played(1, walk)
}
