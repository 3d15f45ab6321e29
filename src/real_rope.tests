// What a real rope does, said without swinging anything.
//
// A real rope can't pass through a post, so it goes around the posts in the same way as the goat
// did. And it's taut, so it's straight except where it bends around a post that it touches. Only
// one rope does both. To tell how a path goes around the posts, draw a line up from each one, and
// list the lines that the path crosses, leaving out a crossing that's taken back at once.
import math { pi, tau }
import ./grid { Square }
import ./picture { Point }
import ./rope { Rope }

const post_radius = 0.001

// The lines lean a little, so that each misses every other post and the middle of every square.
const lean = 0.01

data Crossing { post: Square, is_rightward: Bool }

// How a path from the stake has gone around the posts. `posts` includes the stake.
pub type Route { stake: Square, posts: List<Square>, end: Point, crossings: List<Crossing> = [] }

pub fn Route.new(stake: Square, posts: [Square]) -> Route {
  Route { stake, posts, end: on_rim(stake, pi) }
}

pub fn Route.walk_to(edit self, square: Square) { @line_to(middle(square)) }

// Returns whether `rope` lies as a real one would after this walk.
pub fn Route.is_followed_by(self, rope: Rope) -> Bool {
  corners = [@stake] + rope.contacts.map(contact => contact.post) + [rope.goat]
  for i in 1..corners.size {
    if @posts.any(post => is_between(corners[i - 1], post, corners[i])) { return false }
  }

  var route = Route.new(@stake, @posts)
  for i, contact in rope.contacts {
    if not @posts.has(contact.post) or contact.post == corners[i] or contact.coils < 0 {
      return false
    }

    // Following the rim only in the way that presses on the post is what makes this path taut.
    way = if contact.spin is :clockwise { 1.0 } else { -1.0 }
    arriving = bearing(corners[i], contact.post)
    turn = way * (bearing(contact.post, corners[i + 2]) - arriving)
    bend = turn - tau * (turn / tau + 1e-9).floor() + tau * F64(contact.coils)
    pieces = 4 * (contact.coils + 1)
    for piece in 0..=pieces {
      angle = arriving + way * (bend * F64(piece) / F64(pieces) - pi / 2.0)
      route.line_to(on_rim(contact.post, angle))
    }
  }

  route.walk_to(rope.goat)
  route.end == @end and route.crossings == @crossings
}

// Returns the length of a rope in squares.
pub fn measure(rope: Rope) -> F64 {
  corners = [rope.stake] + rope.contacts.map(contact => contact.post) + [rope.goat]
  var total = F64(rope.contacts.sum(contact => contact.coils))
  for i in 1..corners.size {
    total += F64(corners[i].x - corners[i - 1].x).hypot(F64(corners[i].y - corners[i - 1].y))
  }

  total
}

pub fn Route.line_to(edit self, next: Point) {
  from = @end
  var crossed = List<(F64, Crossing)>()
  for post in @posts {
    (before, after) = (right_of_line(post, from), right_of_line(post, next))
    if (before > 0.0) == (after > 0.0) { continue }
    share = before / (before - after)
    if from.y + share * (next.y - from.y) < F64(post.y) {
      crossed.push((share, Crossing { post, is_rightward: after > 0.0 }))
    }
  }

  for (_, crossing) in crossed.sorted_by(pair => pair.0) { @cross(crossing) }
  @end = next
}

fn Route.cross(edit self, crossing: Crossing) {
  match @crossings.last() {
    none if crossing.post == @stake => {}  // The ring on the stake turns.
    some(last) if last.post == crossing.post and last != crossing => _ = @crossings.pop()
    else => @crossings.push(crossing)
  }
}

fn right_of_line(post: Square, point: Point) -> F64 {
  point.x - F64(post.x) - lean * (F64(post.y) - point.y)
}

fn middle(square: Square) -> Point { Point { x: F64(square.x), y: F64(square.y) } }

fn on_rim(post: Square, angle: F64) -> Point {
  Point { x: F64(post.x) + post_radius * angle.cos(), y: F64(post.y) + post_radius * angle.sin() }
}

fn bearing(from: Square, to: Square) -> F64 { F64(to.y - from.y).atan2(F64(to.x - from.x)) }

fn is_between(a: Square, post: Square, b: Square) -> Bool {
  (ax, ay, bx, by) = (a.x - post.x, a.y - post.y, b.x - post.x, b.y - post.y)
  ax * by == ay * bx and ax * bx + ay * by < 0
}
