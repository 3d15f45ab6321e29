// The game that's being played, and how the goat looks. This module knows nothing about the screen.
import ./game { Game, Refusal }
import ./grid { Direction }
import ./layouts { paddocks }

// How the last step went. It shows until the next key, however long a child takes to look.
pub type Mood = calm | eating | stopped(Refusal, Direction)

pub type PaddockIndex = Int where 0 <= it < paddocks.size

pub type App {
  pub readonly paddock_index: PaddockIndex,
  pub readonly game: Game,
  pub readonly mood: Mood = :calm,
  pub readonly faces_left: Bool = false,
  pub readonly beat: Size = 0,  // how many frames of animation have passed since the last step
  faced_left: List<Bool> = [],  // before each step that can be taken back
}

pub fn App.new(paddock_index: PaddockIndex = 0) -> App {
  App { paddock_index, game: Game.new(paddocks[paddock_index]) }
}

// Starts afresh in the paddock that's this many further on. The first comes after the last.
pub fn App.move_on(edit self, by_paddocks: Int) {
  self = App.new((@paddock_index + by_paddocks).floor_mod(paddocks.size))
}

pub fn App.is_in_last_paddock(self) -> Bool { @paddock_index == paddocks.size - 1 }

pub fn App.walk(edit self, direction: Direction) {
  outcome = @game.step(direction)
  if outcome is not :refused(_) { @faced_left.push(@faces_left) }
  if direction is :left | :right { @faces_left = direction == :left }
  @beat = 0
  @mood = match outcome {
    :walked => :calm
    :ate => :eating
    :refused(refusal) => :stopped(refusal, direction)
  }
}

pub fn App.undo(edit self) {
  @game.undo()
  if @faced_left.pop() is some(faced_left) { @faces_left = faced_left }
  @mood = :calm
}

pub fn App.is_animated(self) -> Bool { @mood is not :calm or @game.is_finished() }

pub fn App.animate(edit self) { @beat += 1 }

pub fn App.is_straining(self) -> Bool { @mood is :stopped(:rope_too_short, _) }
