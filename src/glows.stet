// Paints the glow around each post that a hint blames.
import ./field { Field }
import ./game { Game }
import ./grid { Square }
import ./ground { paint_square }
import ./picture { Picture }

// As a share of a square. It's wide enough to show around a red rope, or a red box.
const glow_radius = 1.1

// Lights the grass around each post that's to blame, but not a square that has anything else on it.
pub fn paint_glows(edit picture: Picture, field: Field, game: Game, posts: [Square]) {
  for contact in game.now.rope.contacts {
    if not posts.has(contact.post) { continue }
    picture.disc(field.middle_of(contact.post), glow_radius * F64(field.square_size()), :blame)
  }

  for square in game.paddock.posts + game.paddock.ponds + game.now.clover {
    if not posts.has(square) { paint_square(edit picture, field, game.paddock, square) }
  }
}
