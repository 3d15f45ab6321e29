// What the screen shows, and what each key does.
import colors { ColorSupport }
import extra/term_ui as ui
import extra/tui { Style }
import ./app { App }
import ./layouts { paddocks }
import ./scene { paint_scene }
import ./slack_bar { draw_bar }

const key_help = "←↑↓→ walk  Backspace step back  R restart  P/N paddock  Q quit"

const beat_time = 300ms

// How long a finished paddock stays on the screen.
const celebration_time = 3s

// This runs again after every key or timer, so change the state only inside a handler, such as
// `if ui.is_pressed(…)` or `if ui.every(…)`.
pub fn show(edit app: App, palette: ColorSupport) {
  handle_keys(edit app)
  if app.is_animated() and ui.every("beat", beat_time) { app.animate() }
  has_next = app.game.is_finished() and not app.is_in_last_paddock()
  if has_next and ui.after("celebration", celebration_time) { app.move_on(1) }

  ui.canvas(height: :fixed(1), (edit frame) => {
    draw_bar(edit frame, app.game.slack(), app.game.paddock.reach(), app.is_straining(), palette)
  })

  ui.canvas((edit frame) => paint_scene(app, frame.columns, frame.rows).show(edit frame, palette))
  ui.row(gap: 2, () => {
    ui.label(progress(app))
    ui.label(key_help, style: Style { dim: true })
  })
}

// Returns a dot for each paddock, filled in as far as this one.
fn progress(app: App) -> Text {
  " " + "●".repeat(app.paddock_index + 1) + "○".repeat(paddocks.size - app.paddock_index - 1)
}

fn handle_keys(edit app: App) {
  if ui.is_pressed(:up) { app.walk(:up) }
  if ui.is_pressed(:down) { app.walk(:down) }
  if ui.is_pressed(:left) { app.walk(:left) }
  if ui.is_pressed(:right) { app.walk(:right) }
  if is_backspace_pressed() { app.undo() }
  if is_letter_pressed('h', 'H') { app.ask_for_hint() }
  if is_letter_pressed('r', 'R') { app.move_on(0) }
  if is_letter_pressed('n', 'N') { app.move_on(1) }
  if is_letter_pressed('p', 'P') { app.move_on(-1) }
  if is_letter_pressed('q', 'Q') { ui.quit() }
}

// Some terminals send Ctrl-H for that key.
fn is_backspace_pressed() -> Bool {
  ui.is_pressed(:backspace) or ui.is_pressed(:char('h'), mods: :ctrl)
}

// A child may well have left Caps Lock on.
fn is_letter_pressed(lower: Char, upper: Char) -> Bool {
  ui.is_pressed(:char(lower)) or ui.is_pressed(:char(upper))
}
