// What a child is shown when she asks for the way.
import ./game { Position, reason_against_step, rope_after_step }
import ./grid { Direction, Offset, Square }
import ./paddock { Paddock }
import ./rope { Rope }
import ./sweep { lies_among }
import ./way { find_way }

// How many steps a hint shows at first.
pub const first_arrow_count = 3

// A step, and the square that it leads to.
pub data Arrow { direction: Direction, square: Square }

// The part of the way that ends with the next bite, and the posts that the rope is bent around at
// its start, and either comes off during it or has unwound from by more than half a turn at its
// end.
pub data Leg { steps: List<Arrow>, posts_to_blame: List<Square> }

pub fn next_leg(paddock: Paddock, start: Position) -> Leg {
  proved require lies_among(start.rope, paddock.posts)

  claim result.steps.is_empty() == start.clover.is_empty()
  claim if result.steps.first() is some(first) { first.can_be_followed(paddock, start) }

  // `kept` counts the contacts, from the stake on, that have yet to come loose.
  var steps = List<Arrow>(), rope = copy start.rope, kept = start.rope.contacts.size
  for direction in find_way(paddock, start) {
    pulled = rope_after_step(paddock, rope, direction) catch _ { panic("the way is never refused") }
    steps.push(Arrow { direction, square: pulled.goat })
    kept = min(kept, shared_contacts(rope, pulled))
    rope = pulled
    if start.clover.has(rope.goat) { break }
  }

  // Of the contacts that are kept, the rope can only have turned about the last.
  is_unwound = kept > 0 and unwinds_over_half_turn(start.rope, rope, kept - 1)
  Leg { steps, posts_to_blame: bends_from(start.rope, if is_unwound { kept - 1 } else { kept }) }
}

// Counts the contacts, from the stake on, where both ropes go the same way around the same post.
fn shared_contacts(one: Rope, other: Rope) -> Size {
  for i, contact in one.contacts {
    twin = other.contacts.get(i) else return i
    if twin.post != contact.post or twin.spin != contact.spin { return i }
  }

  one.contacts.size
}

// Returns whether `after` goes more than half a turn less far around the post at contact `i`. Both
// ropes have to arrive there in the same way.
fn unwinds_over_half_turn(before: Rope, after: Rope, i: Size) -> Bool {
  (half_turns_before, leaving_before) = winding_at(before, i)
  (half_turns_after, leaving_after) = winding_at(after, i)
  match half_turns_before - half_turns_after {
    // If it unwinds by over half a turn, the shorter turn to its new heading is the way it's wound.
    1 => leaving_before.spin_to(leaving_after) == before.contacts[i].spin
    lost => lost > 1
  }
}

// Returns how many whole half turns the rope makes at contact `i`, and the heading that it leaves
// on.
fn winding_at(rope: Rope, i: Size) -> (Int, Offset) {
  contact = rope.contacts[i]
  (arriving, leaving) = headings_at(rope, i)
  has_odd_half = match arriving.spin_to(leaving) {
    some(spin) => spin != contact.spin
    none => arriving.dot(leaving) < 0
  }

  (2 * contact.coils + if has_odd_half { 1 } else { 0 }, leaving)
}

// Returns the headings on which the rope arrives at contact `i`, and leaves it.
fn headings_at(rope: Rope, i: Size) -> (Offset, Offset) {
  corners = rope.corners()
  (corners[i].to(corners[i + 1]), corners[i + 1].to(corners[i + 2]))
}

// Returns the posts that the rope is bent around, from its contact `first` on. That leaves out any
// that it just runs straight past.
fn bends_from(rope: Rope, first: Size) -> List<Square> {
  var posts = List<Square>()
  for i in first..rope.contacts.size {
    contact = rope.contacts[i]
    (arriving, leaving) = headings_at(rope, i)
    is_straight = arriving.cross(leaving) == 0 and arriving.dot(leaving) > 0
    if contact.coils > 0 or not is_straight { posts.push_unique(contact.post) }
  }

  posts
}

// The arrow is on the square beside her that it points to, and she may step there.
pub spec fn Arrow.can_be_followed(self, paddock: Paddock, position: Position) -> Bool {
  position.rope.goat.neighbor(@direction) == @square
    and reason_against_step(paddock, position.rope, @direction) is none
}

// The first `arrow_count` steps of the leg are showing.
pub data Hint { leg: Leg, arrow_count: Size }

pub fn Hint.arrows(self) -> [Arrow] { @leg.steps.first_items(@arrow_count) }

pub fn Hint.reaches_bite(self) -> Bool { @arrow_count >= @leg.steps.size }

// The hint has arrows, and they're the ones that she'd get by asking in this position. A child who
// follows the first isn't refused.
pub spec fn Hint.is_right_for(self, paddock: Paddock, position: Position) -> Bool {
  lies_among(position.rope, paddock.posts)
    and @leg == next_leg(paddock, position)
    and @arrow_count > 0
    and not position.clover.is_empty()
    and @leg.steps.first() is some(first)
    and first.can_be_followed(paddock, position)
}
