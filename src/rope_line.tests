import ./layouts { paddocks }
import ./real_rope { Route }
import ./solver { every_rope }

fn distance_to_stretch(point: Point, from: Point, to: Point) -> F64 {
  (dx, dy) = (to.x - from.x, to.y - from.y)
  if from == to { return (point.x - from.x).hypot(point.y - from.y) }
  share =
    (((point.x - from.x) * dx + (point.y - from.y) * dy) / (dx * dx + dy * dy)).clamp(0.0, 1.0)
  (from.x + share * dx - point.x).hypot(from.y + share * dy - point.y)
}

test "in every paddock, the rope is drawn on the right side of each post, and clear of it" {
  paddock = paddocks[each(0..paddocks.size)]
  for rope in every_rope(paddock) {
    line = trace_rope(rope, paddock.posts)
    var route = Route.new(rope.stake, paddock.posts)
    for i in 1..line.size {
      route.line_to(line[i])
      for post in paddock.posts {
        if i == 1 and post == rope.stake { continue }
        expect distance_to_stretch(middle(post), line[i - 1], line[i]) > 0.3
      }
    }

    expect route.is_followed_by(rope)
  }
}
