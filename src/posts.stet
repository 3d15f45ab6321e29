// Paints the posts and the stake. A small square has too few pixels to keep those apart from the
// rope with no colors, so there they're outlined in characters.
import ./field { Field }
import ./grid { Square }
import ./picture { Picture, Symbol, nearest }
import ./rope { Rope }

// As a share of a square.
const post_radius = 0.27

// In pixels. The first keeps two pixels from meeting even at a corner. An outline needs less, since
// its lines run through the middles of their cells.
const gap = 1.5
const outline_gap = 0.6

pub fn paint_post(edit picture: Picture, field: Field, rope: Rope, post: Square) {
  is_stake = post == rope.stake
  picture.disc(field.middle_of(post), radius(field), if is_stake { :iron } else { :bark })
  picture.disc(field.middle_of(post), radius(field) * 0.6, if is_stake { :black } else { :wood })
}

fn radius(field: Field) -> F64 { post_radius * F64(field.square_size()) }

// How near a post's middle anything else may come, in pixels.
pub fn room_for_post(field: Field) -> F64 {
  radius(field) + if field.has_large_squares() { gap } else { outline_gap }
}

// With no colors, a post would run together with whatever touches it. So this clears a gap around
// it, and draws it again, as an outline if it's small.
pub fn set_post_apart(edit picture: Picture, field: Field, rope: Rope, post: Square) {
  middle = field.middle_of(post)
  picture.disc(middle, room_for_post(field), :black)
  if field.has_large_squares() { return paint_post(edit picture, field, rope, post) }

  (column, row) = (nearest(middle.x) - 2, nearest(middle.y) / 2 - 1)
  for i, text in if post == rope.stake { ["╔══╗", "╚══╝"] } else { ["╭──╮", "╰──╯"] } {
    picture.symbols.push(Symbol { column, row: row + i, text, paint: :wood })
  }
}
