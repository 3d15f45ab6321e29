// Paints the posts and the stake.
import ./field { Field }
import ./grid { Square }
import ./picture { Picture }
import ./rope { Rope }

// As a share of a square.
const post_radius = 0.27

pub fn paint_post(edit picture: Picture, field: Field, rope: Rope, post: Square) {
  is_stake = post == rope.stake
  picture.disc(field.middle_of(post), radius(field), if is_stake { :iron } else { :bark })
  picture.disc(field.middle_of(post), radius(field) * 0.6, if is_stake { :black } else { :wood })
}

fn radius(field: Field) -> F64 { post_radius * F64(field.square_size()) }
