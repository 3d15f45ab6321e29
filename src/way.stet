// Finds the way: the shortest walk that eats all the clover that's left.
import ./game { Position, reason_against_step, rope_after_step }
import ./grid { Direction }
import ./paddock { Paddock }
import ./sweep { lies_among }

// A position that the search has come to, and the walk that got there first.
data Visit { position: Position, walk: List<Direction> }

spec fn Visit.sets_out_from(self, paddock: Paddock, start: Position) -> Bool {
  lies_among(@position.rope, paddock.posts) and match @walk.first() {
    some(direction) => reason_against_step(paddock, start.rope, direction) is none
    none => @position == start
  }
}

// Between equal walks, the first step that differs decides, in the order up, down, left, right.
// That's the order of `Direction.all`, and the search keeps the walks of each length in it.
pub fn find_way(paddock: Paddock, start: Position) -> List<Direction> {
  proved require lies_among(start.rope, paddock.posts)

  // There's a step to take until the clover is gone, and it isn't one that's refused.
  claim result.is_empty() == start.clover.is_empty()
  claim if result.first() is some(direction) {
    reason_against_step(paddock, start.rope, direction) is none
  }

  if start.clover.is_empty() { return [] }
  var visits: List<Visit> = [Visit { position: start, walk: [] }], seen = Set.of([start])
  var next = 0
  while next < visits.size {
    invariant every visit in visits { visit.sets_out_from(paddock, start) }

    Visit { position, walk } = copy visits[next]
    if position.clover.is_empty() { return walk }
    for direction in Direction.all {
      rope = rope_after_step(paddock, position.rope, direction) catch _ { continue }
      reached = Position { rope, clover: position.clover.filter(patch => patch != rope.goat) }
      if seen.add(reached) {
        visits.push(Visit { position: reached, walk: walk + [direction] })
      }
    }

    next += 1
  }

  panic("every paddock can be finished, wherever she has wandered")
}
