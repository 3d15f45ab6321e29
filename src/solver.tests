// Solves paddocks by trying every walk.
import ./game { rope_after_step }
import ./grid { Direction, Square }
import ./paddock { Paddock }
import ./rope { Rope }

// Returns a walk that eats all the clover in as few steps as there can be.
pub fn shortest_walk(paddock: Paddock) -> List<Direction> {
  var queue = Deque<(Rope, List<Square>, List<Direction>)>(), seen = Set<(Rope, List<Square>)>()
  queue.push_back((paddock.first_rope, paddock.clover, []))
  while queue.pop_front() is some((rope, clover, walk)) {
    if clover.is_empty() { return walk }
    for direction in Direction.all {
      next = rope_after_step(paddock, rope, direction) catch _ { continue }
      left = clover.filter(patch => patch != next.goat)
      if seen.add((next, left)) { queue.push_back((next, left, walk + [direction])) }
    }
  }

  panic("a paddock can't be finished")
}

// Returns the shortest walk to `patch` that fails just because the rope catches. She could take it
// if the posts were ponds, which are in her way too, but let the rope pass over.
pub fn shortest_wrong_walk(paddock: Paddock, patch: Square, max_steps: Int) -> List<Direction>? {
  start = paddock.first_rope
  without_posts = Paddock { ..paddock, posts: [start.stake], ponds: paddock.ponds + paddock.posts }

  // Each walk has the rope that she'd have without the posts, and the one that she'd really need.
  var queue = Deque<(Rope, Rope, List<Direction>)>(), seen = Set<Rope>()
  queue.push_back((start, start, []))
  while queue.pop_front() is some((straight, real, walk)) {
    if real.goat == patch and real.length() > paddock.reach() { return walk }
    if walk.size == max_steps { continue }
    for direction in Direction.all {
      next = rope_after_step(without_posts, straight, direction) catch _ { continue }
      pulled = real.pulled_to(next.goat, paddock.posts)
      if seen.add(pulled) { queue.push_back((next, pulled, walk + [direction])) }
    }
  }

  none
}
