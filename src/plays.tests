// Shorthand for tests that play a paddock.
import ./app { App }
import ./walks { steps }

// Plays keys such as "RRHB": a letter for each step, H for a hint, and B for Backspace.
pub fn play(edit app: App, keys: Str) {
  for key in keys.chars {
    match key {
      'H' => app.ask_for_hint()
      'B' => app.undo()
      else => app.walk(steps("{key}")[0])
    }
  }
}

// Paddocks are counted from 1 here, as a player would.
pub fn played(paddock_number: Int, keys: Str) -> App {
  var app = App.new(paddock_number - 1)
  play(edit app, keys)
  app
}
