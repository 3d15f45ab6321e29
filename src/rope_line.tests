import ./app { App }
import ./layouts { paddocks }
import ./plays { every_lie }
import ./real_rope { Route }

fn distance_to_stretch(point: Point, from: Point, to: Point) -> F64 {
  (dx, dy) = (to.x - from.x, to.y - from.y)
  if from == to { return (point.x - from.x).hypot(point.y - from.y) }
  share =
    (((point.x - from.x) * dx + (point.y - from.y) * dy) / (dx * dx + dy * dy)).clamp(0.0, 1.0)
  (from.x + share * dx - point.x).hypot(from.y + share * dy - point.y)
}

test "in every paddock, the rope is drawn on the right side of each post, and clear of it" {
  start = App.new(each(0..paddocks.size))
  paddock = start.game.paddock
  for app in every_lie(start) {
    rope = app.game.now.rope
    line = trace_rope(rope, paddock.posts)
    var route = Route.new(rope.stake, paddock.posts)
    for i in 1..line.size {
      route.line_to(line[i])
      for post in paddock.posts {
        if i == 1 and post == rope.stake { continue }
        expect distance_to_stretch(middle(post), line[i - 1], line[i]) > 0.3
      }
    }

    expect route.is_followed_by(rope)
  }
}

test "in a picture of any size, the rope is still on the right side of each post" {
  start = App.new(each(0..paddocks.size))
  paddock = start.game.paddock
  (width, height) = each((80, 44), (87, 48), (100, 56), (151, 72), (160, 92), (200, 106))
  for app in every_lie(start) {
    rope = app.game.now.rope
    field = Field.fit(width, height, rope.goat)
    (origin, far) = (field.locate(Point { x: 0.0, y: 0.0 }), field.locate(Point { x: 1.0, y: 1.0 }))
    var route = Route.new(rope.stake, paddock.posts)
    for point in place_rope(field, rope, paddock.posts)[1..] {
      (x, y) =
        ((point.x - origin.x) / (far.x - origin.x), (point.y - origin.y) / (far.y - origin.y))
      route.line_to(Point { x, y })
    }

    route.walk_to(rope.goat)
    expect route.is_followed_by(rope)
  }
}
