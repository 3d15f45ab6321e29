// The rules: when the goat may take a step, what she eats, and taking a step back.
import ./grid { Direction, Square, columns, one_square, rows }
import ./paddock { Paddock }
import ./rope { Rope, walking_back_restores }
import ./sweep { is_real_step, lies_among }

pub type Obstacle = fence | post | pond
pub type Refusal = rope_too_short | in_the_way(Obstacle)
pub type Outcome = walked | ate | refused(Refusal)

// All that a step can change.
pub data Position { rope: Rope, clover: List<Square> }

pub spec fn is_allowed(paddock: Paddock, rope: Rope) -> Bool {
  rope.length() <= paddock.rope_length * one_square
    and not paddock.posts.has(rope.goat)
    and not paddock.ponds.has(rope.goat)
    and rope.stake == paddock.first_rope.stake
    and lies_among(rope, paddock.posts)
}

pub type Game { pub readonly paddock: Paddock, pub readonly now: Position }
  // The goat is never beyond her rope, on a post or in a pond, and the rope never runs through a
  // post, however many steps are taken back.
  claim is_allowed(@paddock, @now.rope)

pub fn Game.new(paddock: Paddock) -> Game {
  claim result.paddock == paddock
  claim result.now.rope == paddock.first_rope and result.now.clover == paddock.clover

  rope = paddock.first_rope
  if rope.length() > paddock.reach()
      or paddock.posts.has(rope.goat)
      or paddock.ponds.has(rope.goat) {
    panic("the goat can't start there")
  }

  Game { paddock, now: Position { rope, clover: paddock.clover } }
}

// Returns how much rope is left, in millionths of a square.
pub fn Game.slack(self) -> Int {
  claim result >= 0 and result + @now.rope.length() == @paddock.rope_length * one_square

  @paddock.reach() - @now.rope.length()
}

pub fn Game.is_finished(self) -> Bool {
  claim result == (@now.clover.size == 0)

  @now.clover.is_empty()
}

// Why the goat can't take this step with her rope lying so, or none if she can.
pub spec fn reason_against_step(paddock: Paddock, rope: Rope, direction: Direction) -> Refusal? {
  next = rope.goat.neighbor(direction) else return :in_the_way(:fence)
  if paddock.posts.has(next) { return :in_the_way(:post) }
  if paddock.ponds.has(next) { return :in_the_way(:pond) }

  needed = rope.pulled_to(next, paddock.posts).length()
  if needed > paddock.rope_length * one_square { :rope_too_short } else { none }
}

// Why the goat can't take this step from where she stands, or none if she can.
pub spec fn Game.reason_against(self, direction: Direction) -> Refusal? {
  reason_against_step(@paddock, @now.rope, direction)
}

// The goat has gone one square on from `before`, with her rope following as a real one would, and
// has eaten just what's there.
pub spec fn Game.is_one_step_on(self, before: Game, direction: Direction) -> Bool {
  @paddock == before.paddock
    and before.now.rope.goat.neighbor(direction) == @now.rope.goat
    and is_real_step(@paddock.posts, before.now.rope, @now.rope)
    and @now.clover == before.now.clover.filter(patch => patch != @now.rope.goat)
}

// Returns the rope after a step, or fails with the reason that the goat can't take it.
pub fn rope_after_step(paddock: Paddock, rope: Rope, direction: Direction) -> Rope {
  proved require lies_among(rope, paddock.posts)

  next = rope.goat.neighbor(direction) else fail Refusal.in_the_way(:fence)
  if paddock.posts.has(next) { fail Refusal.in_the_way(:post) }
  if paddock.ponds.has(next) { fail Refusal.in_the_way(:pond) }

  pulled = rope.pulled_to(next, paddock.posts)
  if pulled.length() > paddock.reach() { fail Refusal.rope_too_short }
  pulled
}

pub fn Game.step(edit self, direction: Direction) -> Outcome {
  spec next = (old @now).rope.goat.neighbor(direction)

  // A step is refused just when there's a reason, and that's the reason given.
  claim (result == :refused(:in_the_way(:fence))) == (next is none)
  claim if next is some(square) {
    if @paddock.posts.has(square) {
      result == :refused(:in_the_way(:post))
    } else if @paddock.ponds.has(square) {
      result == :refused(:in_the_way(:pond))
    } else if (old @now).rope.pulled_to(square, @paddock.posts).length() > @paddock.reach() {
      result == :refused(:rope_too_short)
    } else {
      result == if (old @now).clover.has(square) { Outcome.ate } else { Outcome.walked }
    }
  }

  // The rope follows her as a real one would.
  claim result is :refused(_) or is_real_step(@paddock.posts, (old @now).rope, @now.rope)

  // A refused step changes nothing. Any other moves her one square, and she eats just what's there.
  claim @paddock == old @paddock
  claim if result is :refused(_) {
    @now == old @now
  } else {
    next == @now.rope.goat
      and @now.rope == (old @now).rope.pulled_to(@now.rope.goat, @paddock.posts)
      and @now.clover == (old @now).clover.filter(patch => patch != @now.rope.goat)
  }

  rope = rope_after_step(@paddock, @now.rope, direction) catch refusal { return :refused(refusal) }
  eats = @now.clover.has(rope.goat)
  clover = @now.clover.filter(patch => patch != rope.goat)
  @now = Position { rope, clover }
  if eats { :ate } else { :walked }
}

// Takes back the steps since an earlier position.
pub fn Game.go_back_to(edit self, take position: Position) {
  proved require is_allowed(@paddock, position.rope)

  claim @paddock == old @paddock and @now == old position

  @now = position
}

// Taking back a step puts everything as it was.
pub fn undo_restores_all(game: Game, direction: Direction) -> Bool {
  claim result

  var trial = copy game
  if trial.step(direction) is not :refused(_) { trial.go_back_to(game.now) }
  trial == game
}

// Takes a walk, skipping the steps that are refused, and then retraces it. No step back is refused,
// and the rope ends up as it began, with the same slack.
pub fn retracing_restores_rope(edit game: Game, walk: [Direction]) -> Bool {
  claim result
  claim game.paddock == old game.paddock and game.now.rope == old game.now.rope
  claim game.slack() == (old game).slack()

  direction = walk.first() else return true
  spec start = game.now.rope
  if game.step(direction) is :refused(_) { return retracing_restores_rope(edit game, walk[1..]) }

  proof walking_back_restores(start, game.now.rope.goat, game.paddock.posts)
  retracing_restores_rope(edit game, walk[1..])
    and game.step(direction.opposite()) is not :refused(_)
}
