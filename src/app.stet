// The game that's being played, and how the goat looks. This module knows nothing about the screen.
import ./game { Game, Refusal }
import ./grid { Direction }
import ./layouts { paddocks }

// How the last step went. It shows until the next key, however long a child takes to look.
pub type Mood = calm | eating | stopped(Refusal, Direction)

pub type App {
  pub readonly game: Game,
  pub readonly mood: Mood = :calm,
  pub readonly faces_left: Bool = false,
  pub readonly beat: u8 = 0,  // counts the frames of whatever is moving
}

pub fn App.new() -> App { App { game: Game.new(paddocks[0]) } }

pub fn App.walk(edit self, direction: Direction) {
  if direction is :left | :right { @faces_left = direction == :left }
  @beat = 0
  @mood = match @game.step(direction) {
    :walked => :calm
    :ate => :eating
    :refused(refusal) => :stopped(refusal, direction)
  }
}

pub fn App.undo(edit self) {
  @game.undo()
  @mood = :calm
}

pub fn App.is_animated(self) -> Bool { @mood is not :calm }

pub fn App.animate(edit self) { @beat = @beat +% 1 }

pub fn App.is_straining(self) -> Bool { @mood is :stopped(:rope_too_short, _) }
