// What a child is shown when she asks for the way.
import ./game { Position, reason_against_step, rope_after_step }
import ./grid { Direction, Square }
import ./paddock { Paddock }
import ./sweep { lies_among }
import ./way { find_way }

// How many steps a hint shows at first.
pub const first_arrow_count = 3

// A step, and the square that it leads to.
pub data Arrow { direction: Direction, square: Square }

// The part of the way that ends with the next bite.
pub data Leg { steps: List<Arrow> }

pub fn next_leg(paddock: Paddock, start: Position) -> Leg {
  proved require lies_among(start.rope, paddock.posts)

  claim result.steps.is_empty() == start.clover.is_empty()
  claim if result.steps.first() is some(first) { first.can_be_followed(paddock, start) }

  var steps = List<Arrow>(), rope = copy start.rope
  for direction in find_way(paddock, start) {
    rope = rope_after_step(paddock, rope, direction) catch _ { panic("the way is never refused") }
    steps.push(Arrow { direction, square: rope.goat })
    if start.clover.has(rope.goat) { break }
  }

  Leg { steps }
}

// The arrow is on the square beside her that it points to, and she may step there.
pub spec fn Arrow.can_be_followed(self, paddock: Paddock, position: Position) -> Bool {
  position.rope.goat.neighbor(@direction) == @square
    and reason_against_step(paddock, position.rope, @direction) is none
}

// The first `arrow_count` steps of the leg are showing.
pub data Hint { leg: Leg, arrow_count: Size }

pub fn Hint.arrows(self) -> [Arrow] { @leg.steps.first_items(@arrow_count) }

pub fn Hint.reaches_bite(self) -> Bool { @arrow_count >= @leg.steps.size }

// The hint has arrows, and they're the ones that she'd get by asking in this position.
pub spec fn Hint.is_right_for(self, paddock: Paddock, position: Position) -> Bool {
  lies_among(position.rope, paddock.posts)
    and @leg == next_leg(paddock, position)
    and @arrow_count > 0
    and not position.clover.is_empty()
}
