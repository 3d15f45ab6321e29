// Paints the goat as her mood has her, and the heart that she gets from a bite.
import ./app { App }
import ./field { Field }
import ./game { Game, Refusal }
import ./grid { Direction }
import ./picture { Picture, Point }
import ./sprites

// How long the heart shows.
pub const heart_beats = 4

pub fn paint_goat(edit picture: Picture, field: Field, app: App, beat: Size) {
  var middle = field.middle_of(app.game.now.rope.goat)

  // She tugs at a rope that's too short, and steps back from what she has bumped into.
  if app.mood is :stopped(refusal, direction) {
    lean = field.stroke() * strokes_of_lean(app.game, refusal, direction, beat)
    middle = Point {
      x: middle.x + F64(lean * direction.dx),
      y: middle.y + F64(lean * direction.dy),
    }
  }

  size = field.square_size()
  if app.mood is not :eating {
    return sprites.standing_goat.paint(edit picture, middle, size, app.faces_left)
  }

  // She takes a bite and chews it by turns.
  goat = if beat % 2 == 0 { sprites.grazing_goat } else { sprites.chewing_goat }
  goat.paint(edit picture, middle, size, app.faces_left)
}

// In strokes. She keeps back from the fence, or she'd hide the mark on it.
table lean_toward(refusal: Refusal, is_moving: Bool) -> Int {
  :in_the_way(:fence) | true  => -2
  :in_the_way(:fence) | false => -1
  :in_the_way(_)      | true  => -1
  :rope_too_short     | true  => 1
  _                   | false => 0
}

// She keeps still if she'd back into a post. Her feet are clear of the bottom fence as she stands.
fn strokes_of_lean(game: Game, refusal: Refusal, direction: Direction, beat: Size) -> Int {
  behind = game.now.rope.goat.neighbor(direction.opposite())
  if refusal is :in_the_way(_) and game.paddock.posts.any(post => post == behind) {
    return if direction == :down { 0 } else { lean_toward(refusal, is_moving: false) }
  }

  lean_toward(refusal, is_moving: beat % 2 == 0)
}

// A heart floats off toward the open paddock. It mustn't stay, or it could hide a post.
pub fn paint_heart(edit picture: Picture, field: Field, app: App) {
  if app.beat >= heart_beats { return }
  (middle, size) = (field.middle_of(app.game.now.rope.goat), field.square_size())
  away = if app.game.now.rope.goat.y < 2 { 1 } else { -1 }
  drift = away * (size + app.beat * field.stroke())
  sprites.heart.paint(edit picture, Point { ..middle, y: middle.y + F64(drift) }, size)
}
