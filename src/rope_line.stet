// Paints the rope. The rules treat posts as thin, but they're drawn thick, so the line has to
// skirt them for a child to see which side it's on.
import math { pi, tau }
import ./field { Field }
import ./game { Game }
import ./grid { Offset, Square }
import ./picture { Paint, Picture, Point, points_between }
import ./posts { room_for_post }
import ./rope { Contact, Rope }

// How far from the middle of a post the rope is drawn, in squares.
const clearance = 0.36

pub fn paint_rope(edit picture: Picture, field: Field, game: Game, thickness: Int, paint: Paint) {
  line = place_rope(field, game.now.rope, game.paddock.posts)
  for i in 1..line.size { picture.line(line[i - 1], line[i], thickness, paint) }
}

// Returns the corners of a line from the stake to the goat, measured in squares.
pub fn trace_rope(rope: Rope, posts: [Square]) -> List<Point> {
  corners = rope.corners()
  var line: List<Point> = [middle(rope.stake)]
  for i in 1..corners.size {
    (from, to) = (corners[i - 1], corners[i])
    bend: List<Point> = match rope.contacts.get(i - 1) {
      some(contact) => around(contact, from.to(to), to.to(corners[i + 1]))
      none => [middle(to)]
    }

    line.append(swerves(from, to, line[line.size - 1], bend[0], posts))
    line.append(bend)
  }

  line
}

// Returns that line in a picture. There it's moved out of each post's circle, but for where it's
// tied to the stake.
pub fn place_rope(field: Field, rope: Rope, posts: [Square]) -> List<Point> {
  circles = posts.map(post => circle_around(field, rope, post))
  corners = trace_rope(rope, posts).map(point => field.locate(point))
  var line: List<Point> = [field.middle_of(rope.stake)], has_left_stake = false
  for i in 1..corners.size {
    points = points_between(corners[i - 1], corners[i])
    for at, point in points {
      match circles.first_where(circle => circle.has(point)) {
        some(circle) => if has_left_stake { line.push(circle.edge_toward(point)) }
        none => {
          has_left_stake = true
          if at == points.size - 1 { line.push(point) }
        }
      }
    }
  }

  line
}

// In pixels.
pub data Circle { middle: Point, radius: F64 }

// Returns the tightest circle that the rope can follow, and still leave a post its room.
pub fn circle_around(field: Field, rope: Rope, post: Square) -> Circle {
  // The line is drawn with square dots, whose corners reach farthest.
  radius = room_for_post(field, rope, post) + F64(field.stroke()) * 0.5.sqrt()
  Circle { middle: field.middle_of(post), radius }
}

fn Circle.has(self, point: Point) -> Bool { @middle.distance_to(point) < @radius }

fn Circle.edge_toward(self, point: Point) -> Point {
  @middle.toward(point, @radius / @middle.distance_to(point))
}

pub fn middle(square: Square) -> Point { Point { x: F64(square.x), y: F64(square.y) } }

// Returns the arc that the rope follows around a post that it touches.
fn around(contact: Contact, arriving: Offset, leaving: Offset) -> List<Point> {
  way = if contact.spin is :clockwise { 1 } else { -1 }
  turn = F64(way * arriving.cross(leaving)).atan2(F64(arriving.dot(leaving)))
  bend = (if turn < 0.0 { turn + tau } else { turn }) + tau * F64(contact.coils)
  start = F64(arriving.dy).atan2(F64(arriving.dx)) - F64(way) * pi / 2.0

  pieces = 12 * (contact.coils + 1)
  List.filled_by(pieces + 1, piece => {
    share = F64(piece) / F64(pieces)
    angle = start + F64(way) * bend * share
    center = middle(contact.post)
    Point { x: center.x + clearance * angle.cos(), y: center.y + clearance * angle.sin() }
  })
}

// The stretch between two squares is drawn from `start` to `end`. Returns the points that take it
// clear of the posts that it only just misses.
fn swerves(from: Square, to: Square, start: Point, end: Point, posts: [Square]) -> List<Point> {
  stretch = from.to(to)
  length = F64(stretch.dot(stretch)).sqrt()
  sideways = Point { x: F64(-stretch.dy) / length, y: F64(stretch.dx) / length }
  alongside = posts.filter(post => 0 < stretch.dot(from.to(post)) < stretch.dot(stretch))
  alongside.sorted_by(post => stretch.dot(from.to(post))).filter_map(post => {
    share = F64(stretch.dot(from.to(post))) / F64(stretch.dot(stretch))
    side = F64(stretch.cross(from.to(post)).sign())
    center = middle(post)
    gap_x = center.x - (start.x + share * (end.x - start.x))
    gap_y = center.y - (start.y + share * (end.y - start.y))
    if side * (gap_x * sideways.x + gap_y * sideways.y) >= clearance { return none }

    Point {
      x: center.x - side * clearance * sideways.x,
      y: center.y - side * clearance * sideways.y,
    }
  })
}
