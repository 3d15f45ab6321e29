// What the screen shows, and what each key does.
import colors { ColorSupport }
import extra/term_ui as ui
import extra/tui { Event, Run, Style }
import ./app { App }
import ./grid { Direction }
import ./layouts { paddocks }
import ./picture { arrow_style, has_colors }
import ./scene { paint_scene }
import ./slack_bar { draw_bar }

const beat_time = 300ms

// How long a finished paddock shows its hearts.
const celebration_time = 3s

// This runs again after every key or timer, so change the state only inside a handler, such as
// `if ui.is_pressed(…)` or `if ui.every(…)`.
pub fn show(edit app: App, palette: ColorSupport) {
  handle_keys(edit app)
  if app.is_animated() and ui.every("beat", beat_time) { app.animate() }
  if app.is_celebrating() and ui.after("celebration", celebration_time) { app.end_celebration() }

  ui.canvas(height: :fixed(1), (edit frame) => {
    draw_bar(edit frame, app.game.slack(), app.game.paddock.reach(), app.is_straining(), palette)
  })

  ui.canvas((edit frame) => {
    paint_scene(app, frame.columns, frame.rows, has_colors(palette)).show(edit frame, palette)
  })

  ui.row(gap: 2, () => {
    // On a narrow screen, it's the help that's cut short.
    dots = progress(app)
    ui.label(dots, width: :fixed(dots.char_count()))
    ui.styled_text(key_help(app, palette), wraps: false)
  })
}

// This has to fit 80 columns, along with the dots. The H lights up like a hint's first arrow.
fn key_help(app: App, palette: ColorSupport) -> List<Run> {
  dim = Style { dim: true }
  hint_style = if app.should_offer_hint() { arrow_style(is_lit: true, palette) } else { dim }
  [
    Run { text: "←↑↓→ walk ", style: dim },
    Run { text: " H ", style: hint_style },
    Run { text: "hint  Bksp step back  R restart  P/N paddock  Q quit", style: dim },
  ]
}

// Returns a dot for each paddock, filled if she has finished it. The one that she's in has
// brackets.
fn progress(app: App) -> Text {
  var dots = " "
  for index in 0..paddocks.size {
    dot = if app.has_finished(index) { "●" } else { "○" }
    dots.add(if index == app.paddock_index { "[{dot}]" } else { dot })
  }

  dots
}

fn handle_keys(edit app: App) {
  ui.on_event(event => {
    app.walk(arrow_in(event) else return false)
    true
  })

  if is_backspace_pressed() { app.undo() }
  if is_letter_pressed('h', 'H') { app.ask_for_hint() }
  if is_letter_pressed('r', 'R') { app.move_on(0) }
  if is_letter_pressed('n', 'N') { app.move_on(1) }
  if is_letter_pressed('p', 'P') { app.move_on(-1) }
  if is_letter_pressed('q', 'Q') { ui.quit() }
}

// Small children lean on keys, so it doesn't matter what's held with an arrow.
fn arrow_in(event: Event) -> Direction? {
  match event {
    :key(:up, _) => :up
    :key(:down, _) => :down
    :key(:left, _) => :left
    :key(:right, _) => :right
    :unknown(bytes) => old_style_arrow(bytes)
    else => none
  }
}

// Older terminals send what's held as the only number, as in Esc O 2 A, which extra/tui can't read.
fn old_style_arrow(bytes: [u8]) -> Direction? {
  sequence = bytes.trim_chars("\x1b")
  ['O' | '[', .., letter] = sequence else return none
  _ = try sequence[1..sequence.size - 1].parse_digits(10)
  match letter {
    'A' => :up
    'B' => :down
    'C' => :right
    'D' => :left
    else => none
  }
}

// Some terminals send Ctrl-H for that key.
fn is_backspace_pressed() -> Bool {
  ui.is_pressed(:backspace) or ui.is_pressed(:char('h'), mods: :ctrl)
}

// A child may well have left Caps Lock on.
fn is_letter_pressed(lower: Char, upper: Char) -> Bool {
  ui.is_pressed(:char(lower)) or ui.is_pressed(:char(upper))
}
