// The game that's being played, and how the goat looks. This module knows nothing about the screen.
import ./game { Game }
import ./grid { Direction }
import ./layouts { paddocks }

pub type App { pub readonly game: Game, pub readonly faces_left: Bool = false }

pub fn App.new() -> App { App { game: Game.new(paddocks[0]) } }

pub fn App.walk(edit self, direction: Direction) {
  if direction is :left | :right { @faces_left = direction == :left }
  _ = @game.step(direction)
}

pub fn App.undo(edit self) { @game.undo() }
