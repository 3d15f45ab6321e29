// Solves paddocks by trying every walk.
import ./game { rope_after_step }
import ./grid { Direction, Square }
import ./paddock { Paddock }
import ./rope { Rope }

// Returns a walk that eats all the clover in as few steps as there can be, if there is one.
pub fn shortest_walk(paddock: Paddock) -> List<Direction>? {
  var queue = Deque<(Rope, List<Square>, List<Direction>)>(), seen = Set<(Rope, List<Square>)>()
  queue.push_back((paddock.first_rope, paddock.clover, []))
  while queue.pop_front() is some((rope, clover, walk)) {
    if clover.is_empty() { return walk }
    for direction in Direction.all {
      next = rope_after_step(paddock, rope, direction) catch _ { continue }
      left = clover.filter(patch => patch != next.goat)
      if seen.add((next, left)) { queue.push_back((next, left, walk + [direction])) }
    }
  }

  none
}

// Returns every way that the rope can come to lie.
pub fn every_rope(paddock: Paddock) -> List<Rope> {
  var seen = Set.of([paddock.first_rope]), waiting: List<Rope> = [paddock.first_rope]
  while waiting.pop() is some(rope) {
    for direction in Direction.all {
      next = rope_after_step(paddock, rope, direction) catch _ { continue }
      if seen.add(next) { waiting.push(next) }
    }
  }

  seen.keys()
}
