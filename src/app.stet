// The game that's being played, and how the goat looks. This module knows nothing about the screen.
import ./game { Game, Position, Refusal, is_allowed }
import ./grid { Direction }
import ./hint { Hint, first_arrow_count, next_leg }
import ./layouts { paddocks }

// How the last step went. It shows until the next, however long a child takes to look.
pub type Mood = calm | eating | stopped(Refusal, Direction)

pub type PaddockIndex = Int where 0 <= it < paddocks.size

// All that taking back a step puts as it was.
pub data Snapshot { position: Position, faces_left: Bool, hint: Hint? }

pub type App {
  pub readonly paddock_index: PaddockIndex,
  pub readonly game: Game,
  pub readonly mood: Mood = :calm,
  pub readonly faces_left: Bool = false,
  pub readonly beat: Size = 0,  // how many frames of animation have passed since the last step
  pub readonly has_celebrated: Bool = false,  // only the last paddock stays after that
  pub readonly hint: Hint? = none,
  pub readonly past: List<Snapshot> = [],  // from before each step that can be taken back

  // The paddocks that were finished when she left or restarted them. Until then, the last bite can
  // still be taken back.
  finished_earlier: Set<PaddockIndex> = Set(),
}
  claim @game.paddock == paddocks[@paddock_index]
  claim if @has_celebrated { @game.is_finished() }

  // A refusal that's on the screen is true of where she stands now.
  claim if @mood is :stopped(refusal, direction) { @game.reason_against(direction) == refusal }

  // So is a hint, however many steps are taken back.
  claim if @hint is some(hint) { hint.is_right_for(@game.paddock, @game.now) }
  claim every earlier in @past {
    if earlier.hint is some(hint) { hint.is_right_for(@game.paddock, earlier.position) }
  }

  // Taking back a step never puts her where she may not be.
  claim every earlier in @past { is_allowed(@game.paddock, earlier.position.rope) }

fn App.snapshot(self) -> Snapshot {
  Snapshot { position: @game.now, faces_left: @faces_left, hint: @hint }
}

// Nothing has happened yet in this paddock.
spec fn App.is_fresh(self) -> Bool {
  @game.now.rope == @game.paddock.first_rope
    and @game.now.clover == @game.paddock.clover
    and @past.is_empty()
    and @mood == :calm
    and @hint is none
}

pub fn App.new(paddock_index: PaddockIndex = 0) -> App {
  claim result.paddock_index == paddock_index and result.is_fresh()
  claim every index: PaddockIndex { not result.has_finished(index) }

  App { paddock_index, game: Game.new(paddocks[paddock_index]) }
}

// Returns whether a paddock's dot is filled.
pub fn App.has_finished(self, index: PaddockIndex) -> Bool {
  @finished_earlier.has(index) or (index == @paddock_index and @game.is_finished())
}

spec fn App.has_same_dots(self, other: App) -> Bool {
  every index: PaddockIndex { @has_finished(index) == other.has_finished(index) }
}

// Starts afresh in the paddock that's this many further on. The first comes after the last.
pub fn App.move_on(edit self, by_paddocks: Int) {
  claim (@paddock_index - old @paddock_index - by_paddocks) % paddocks.size == 0 and @is_fresh()
  claim @has_same_dots(old self)

  if @game.is_finished() { @finished_earlier.add(@paddock_index) }
  fresh = App.new((@paddock_index + by_paddocks).floor_mod(paddocks.size))
  self = App { ..fresh, finished_earlier: @finished_earlier }
}

pub fn App.is_in_last_paddock(self) -> Bool { @paddock_index == paddocks.size - 1 }

pub fn App.walk(edit self, direction: Direction) {
  spec before = old @game
  claim @paddock_index == old @paddock_index

  // If there's a reason against the step, she stays put and that's the reason shown. Otherwise she
  // takes it, and is shown eating just if there was clover.
  claim match before.reason_against(direction) {
    some(refusal) => @game == before and @mood == :stopped(refusal, direction)
    none => @game.is_one_step_on(before, direction)
      and @mood == if before.now.clover.has(@game.now.rope.goat) { Mood.eating } else { Mood.calm }
  }

  // A step can be taken back, unless it was refused.
  claim @past
    == if @mood is :stopped(_, _) { old @past } else { old @past + [(old self).snapshot()] }

  // She turns toward a step to either side, even one that's refused.
  claim @faces_left == if direction.dx == 0 { old @faces_left } else { direction.dx < 0 }

  // A refused step leaves the hint. The first arrow's step uses that arrow up, and any other clears
  // them all.
  claim if @mood is :stopped(_, _) {
    @hint == old @hint
  } else if old @hint is some(hint) and hint.leg.steps.first()?.direction == direction {
    @arrow_count() == hint.arrow_count - 1 or (@game.is_finished() and @hint is none)
  } else {
    @hint is none
  }

  // A step empties no dot. It fills this paddock's just if it leaves no clover, and no other.
  claim every index: PaddockIndex {
    @has_finished(index)
      == ((old self).has_finished(index)
        or (index == @paddock_index and @game.now.clover.size == 0))
  }

  snapshot = @snapshot()
  outcome = @game.step(direction)
  if outcome is not :refused(_) {
    @past.push(snapshot)
    @hint = hint_after_step(@hint, direction, @game)
  }

  if direction is :left | :right { @faces_left = direction == :left }
  @beat = 0
  @mood = match outcome {
    :walked => :calm
    :ate => :eating
    :refused(refusal) => :stopped(refusal, direction)
  }
}

// The way on from the first arrow is the rest of the same way. It's found again, and not just
// shortened, since the posts to blame change as she goes.
fn hint_after_step(hint: Hint?, direction: Direction, game: Game) -> Hint? {
  before = try hint
  is_followed = before.leg.steps.first()?.direction == direction
  if not is_followed or before.arrow_count == 1 or game.is_finished() { return none }

  Hint { leg: next_leg(game.paddock, game.now), arrow_count: before.arrow_count - 1 }
}

spec fn App.arrow_count(self) -> Int { @hint?.arrow_count else 0 }

// Shows the next few steps, or extends them to the next bite, or hides them if they reach it.
pub fn App.ask_for_hint(edit self) {
  // Nothing but the hint changes, not even the refusal that's shown or what can be taken back.
  claim self == App { ..old self, hint: @hint }

  claim match old @hint {
    none if @game.is_finished() => @hint is none
    none => @hint is some(hint) and hint.arrow_count == min(3, hint.leg.steps.size)
    some(was) if was.arrow_count < was.leg.steps.size => @arrow_count() == was.leg.steps.size
    some(_) => @hint is none
  }

  if @game.is_finished() { return }
  @hint = match @hint {
    none => {
      leg = next_leg(@game.paddock, @game.now)
      Hint { arrow_count: min(first_arrow_count, leg.steps.size), leg }
    }
    some(hint) if hint.reaches_bite() => none
    some(hint) => Hint { ..hint, arrow_count: hint.leg.steps.size }
  }
}

pub fn App.undo(edit self) {
  claim @paddock_index == old @paddock_index and @mood == :calm
  claim if (old @past).is_empty() {
    @game == old @game and @hint == old @hint and @past.is_empty()
  } else {
    @past + [@snapshot()] == old @past
  }

  // It changes no other paddock's dot, nor one that was filled on an earlier visit.
  claim @finished_earlier == old @finished_earlier

  if @past.pop() is some(earlier) {
    @game.go_back_to(earlier.position)
    @faces_left = earlier.faces_left
    @hint = earlier.hint
  }

  if not @game.is_finished() { @has_celebrated = false }
  @mood = :calm
}

// Taking back a step puts everything as it was, apart from her mood and its animation. That's so
// after a wait too, after asking for a hint, and after a `second` step that was refused or taken
// back.
pub fn undo_takes_back_step(
  app: App,
  direction: Direction,
  asks: Bool,
  second: Direction?,
) -> Bool {
  claim result

  var trial = copy app
  trial.walk(direction)
  if trial.mood is :stopped(_, _) { return true }
  if asks { trial.ask_for_hint() }
  if second is some(next) {
    trial.walk(next)
    if trial.mood is not :stopped(_, _) { trial.undo() }
  }

  trial.animate()
  trial.undo()
  trial == App { ..app, mood: :calm, beat: trial.beat }
}

pub fn App.is_celebrating(self) -> Bool { @game.is_finished() and not @has_celebrated }

// Goes on to the next paddock, if there is one.
pub fn App.end_celebration(edit self) {
  require @is_celebrating()

  claim if (old self).is_in_last_paddock() {
    self == App { ..old self, has_celebrated: true }
  } else {
    @paddock_index == old @paddock_index + 1 and @is_fresh()
  }

  claim @has_same_dots(old self)

  if @is_in_last_paddock() { @has_celebrated = true } else { @move_on(1) }
}

pub fn App.is_animated(self) -> Bool { @mood is not :calm or @is_celebrating() }

pub fn App.animate(edit self) {
  // Waiting changes neither the game nor the refusal that's shown.
  claim self == App { ..old self, beat: old @beat + 1 }

  @beat += 1
}

pub fn App.is_straining(self) -> Bool {
  // The rope is blamed just when it's what stopped her.
  claim result
    == (@mood is :stopped(_, direction) and @game.reason_against(direction) == :rope_too_short)

  @mood is :stopped(:rope_too_short, _)
}

// The rope is red, and a hint could be shown but isn't.
pub fn App.should_offer_hint(self) -> Bool {
  @is_straining() and @hint is none and not @game.is_finished()
}
