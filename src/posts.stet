// Paints the posts and the stake, and a bead on them for each coil. A small square has too few
// pixels to keep beads apart from the rope, so there they're characters.
import ./field { Field }
import ./game { Game }
import ./grid { Square }
import ./layouts { max_coils }
import ./picture { Paint, Picture, Point, PostGlyphs, nearest }
import ./rect { Rect }
import ./rope { Rope }

// As a share of a square.
const post_radius = 0.27

// In pixels. The first keeps two pixels from meeting even at a corner. An outline needs less, since
// its lines run through the middles of their cells.
const gap = 1.5
const outline_gap = 0.6

// The places that the beads take in turn, as on a die.
const bead_places: [(Int, Int); max_coils] = [(0, 0), (1, 0), (0, 1), (1, 1)]

pub fn paint_posts(edit picture: Picture, field: Field, game: Game) {
  for post in game.paddock.posts { paint_post(edit picture, field, game.now.rope, post) }
}

pub fn paint_post(edit picture: Picture, field: Field, rope: Rope, post: Square) {
  is_stake = post == rope.stake
  picture.disc(field.middle_of(post), radius(field), if is_stake { :iron } else { :bark })
  picture.disc(field.middle_of(post), radius(field) * 0.6, if is_stake { :black } else { :wood })
}

fn radius(field: Field) -> F64 { post_radius * F64(field.square_size()) }

// How near a post's middle anything else may come, in pixels.
fn bare_room(field: Field) -> F64 {
  radius(field) + if field.has_large_squares() { gap } else { outline_gap }
}

// Returns how near a post's middle the rope may come, in pixels.
pub fn room_for_post(field: Field, rope: Rope, post: Square) -> F64 {
  if not has_tray(field, rope, post) { return bare_room(field) }
  half = F64(tray_half(field))
  max(bare_room(field), (half - 0.5).hypot(half - 1.5) + gap)
}

// Darkens the room that a post keeps to itself, and the post with it.
pub fn darken_room_for_post(edit picture: Picture, field: Field, rope: Rope, post: Square) {
  middle = field.middle_of(post)
  picture.disc(middle, bare_room(field), :black)
  if has_tray(field, rope, post) {
    fill_tray(edit picture, middle, tray_half(field) + 1, :black)
  }
}

// In a large square the beads lie in a dark tray, and in a small one they're characters.
pub fn paint_beads(edit picture: Picture, field: Field, rope: Rope, post: Square) {
  (middle, places) = (field.middle_of(post), bead_places[..coils_on(rope, post)])
  (x, y) = (nearest(middle.x), nearest(middle.y))
  if has_tray(field, rope, post) {
    (size, half) = (bead_size(field), tray_half(field))
    fill_tray(edit picture, middle, half, if post == rope.stake { :iron } else { :bark })
    picture.dot(middle, 2 * half - 2, :black)
    for (across, down) in places {
      (left, top) = (x - 1 - size + across * (size + 2), y - 1 - size + down * (size + 2))
      picture.fill(Rect { left, top, width: size, height: size }, :rope)
    }
  } else if not places.is_empty() {
    // With 16 colors, wood would look like more beads.
    picture.disc(middle, radius(field) * 0.6, :bark)
    for (across, down) in places {
      (column, row) = (x - 1 + across, y / 2 - 1 + down)
      picture.post_glyphs.push(PostGlyphs { column, row, text: "●", paint: :rope })
    }
  }
}

fn coils_on(rope: Rope, post: Square) -> Int {
  rope.contacts.sum(contact => if contact.post == post { contact.coils } else { 0 })
}

fn has_tray(field: Field, rope: Rope, post: Square) -> Bool {
  field.has_large_squares() and coils_on(rope, post) > 0
}

// In pixels.
fn bead_size(field: Field) -> Int { max(field.square_size() / 8, 2) }

// Half a tray's width is a bead, a pixel on each side of it, and the rim.
fn tray_half(field: Field) -> Int { bead_size(field) + 3 }

// Fills a square but for its corners.
fn fill_tray(edit picture: Picture, middle: Point, half: Int, paint: Paint) {
  (left, top) = (nearest(middle.x) - half, nearest(middle.y) - half)
  tray = Rect { left, top, width: 2 * half, height: 2 * half }
  picture.fill(tray.grown(0, -1), paint)
  picture.fill(tray.grown(-1, 0), paint)
}
