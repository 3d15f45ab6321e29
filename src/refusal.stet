// Whatever stopped the goat is marked in red and white. The rope's mark and the box differ in
// shape, so that they can be told apart without color.
import ./field { Field }
import ./game { Game }
import ./grid { Direction, Square }
import ./ground { paint_square }
import ./picture { Picture }
import ./posts { paint_post }
import ./rect { Rect }
import ./rope_line { paint_rope }

// A rope that's too short is white, with these red edges.
pub fn paint_red_edges(edit picture: Picture, field: Field, game: Game) {
  paint_rope(edit picture, field, game, field.stroke() + 2, :alarm)
}

pub fn paint_white_rope(edit picture: Picture, field: Field, game: Game) {
  paint_rope(edit picture, field, game, field.stroke(), :white)
}

// Paints the post or the pond that she bumped into, on its square, and the rope that may pass over
// it.
pub fn paint_obstacle(edit picture: Picture, field: Field, game: Game, direction: Direction) {
  square = game.now.rope.goat.neighbor(direction) else return
  paint_square(edit picture, field, game.paddock, square)
  if game.paddock.posts.has(square) { paint_post(edit picture, field, game.now.rope, square) }
  paint_rope(edit picture, field, game, field.stroke(), :rope)
}

// Puts a box around the square that she bumped into, or around that piece of the fence.
pub fn paint_red_box(edit picture: Picture, field: Field, goat: Square, direction: Direction) {
  thickness = field.stroke()
  area = match goat.neighbor(direction) {
    some(square) => field.bounds_of(square)
    none => {
      // With no colors, the piece only stands out if there's a gap in the fence at each end.
      (piece, gap) = (piece_of_fence(field, goat, direction), 3 * thickness)
      with_gaps = if direction.dx == 0 { piece.grown(gap, 0) } else { piece.grown(0, gap) }
      picture.fill(with_gaps, :black)
      piece
    }
  }

  picture.box(area, thickness, :white)
  picture.box(area.grown(thickness, thickness), thickness, :alarm)
}

// Returns the piece of fence on one side of a square.
fn piece_of_fence(field: Field, square: Square, side: Direction) -> Rect {
  (bounds, thickness) = (field.bounds_of(square), field.fence_thickness)
  match side {
    :up => Rect { ..bounds, top: bounds.top - thickness, height: thickness }
    :down => Rect { ..bounds, top: bounds.bottom(), height: thickness }
    :left => Rect { ..bounds, left: bounds.left - thickness, width: thickness }
    :right => Rect { ..bounds, left: bounds.right(), width: thickness }
  }
}
