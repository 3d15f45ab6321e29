// Paints the goat as her mood has her, and the heart that she gets from a bite.
import ./app { App }
import ./field { Field }
import ./game { Refusal }
import ./grid { Direction }
import ./picture { Picture, Point }
import ./sprites

// How long the heart shows.
pub const heart_beats = 4

pub fn paint_goat(edit picture: Picture, field: Field, app: App, beat: Size) {
  square = app.game.now.rope.goat
  var middle = field.middle_of(square)
  if app.mood is :stopped(refusal, direction) {
    behind = square.neighbor(direction.opposite())
    has_post_behind = app.game.paddock.posts.any(post => post == behind)
    lean = field.stroke() * leans(refusal, direction, has_post_behind)[beat % 2]
    middle = Point {
      x: middle.x + F64(lean * direction.dx),
      y: middle.y + F64(lean * direction.dy),
    }
  }

  size = field.square_size()
  if app.mood is not :eating {
    return sprites.standing_goat.paint(edit picture, middle, size, app.faces_left)
  }

  // She takes a bite and chews it by turns.
  goat = if beat % 2 == 0 { sprites.grazing_goat } else { sprites.chewing_goat }
  goat.paint(edit picture, middle, size, app.faces_left)
}

// How many strokes she leans toward a step that was refused, on even beats and on odd ones. She
// tugs at a rope that's too short, and rocks back from what's in her way, but never into a post.
// She keeps back from the fence, or she'd hide the mark on it, though her feet are clear of the
// bottom one as she stands.
table leans(refusal: Refusal, direction: Direction, has_post_behind: Bool) -> [Int; 2] {
  :rope_too_short     | _     | _     => [1, 0]
  :in_the_way(:fence) | _     | false => [-2, -1]
  :in_the_way(:fence) | :down | true  => [0, 0]
  :in_the_way(:fence) | _     | true  => [-1, -1]
  :in_the_way(_)      | _     | false => [-1, 0]
  :in_the_way(_)      | _     | true  => [0, 0]
}

// A heart floats off toward the open paddock. It mustn't stay, or it could hide a post.
pub fn paint_heart(edit picture: Picture, field: Field, app: App) {
  if app.beat >= heart_beats { return }
  (middle, size) = (field.middle_of(app.game.now.rope.goat), field.square_size())
  away = if app.game.now.rope.goat.y < 2 { 1 } else { -1 }
  drift = away * (size + app.beat * field.stroke())
  sprites.heart.paint(edit picture, Point { ..middle, y: middle.y + F64(drift) }, size)
}
