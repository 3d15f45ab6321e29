// Plays the game by its keys and its clock. A Session runs the view with no terminal.
import colors { ColorSupport }
import extra/term_ui as ui
import extra/tui { Frame }
import ./app { App }
import ./grid { Direction }
import ./view

pub const backspace = "\x7f"

// Turns a walk such as "RRUL" into arrow keys.
pub fn arrows(walk: Str) -> Text {
  walk.char_list()
    .map(letter => match letter {
      'U' => "\x1b[A"
      'D' => "\x1b[B"
      'R' => "\x1b[C"
      else => "\x1b[D"
    })
    .join("")
}

pub fn arrow_key(direction: Direction) -> Text {
  arrows(direction.name.first_bytes(1).upper_ascii())
}

pub data Player { app: App, session: ui.Session, palette: ColorSupport = :no_color }

pub fn Player.new(columns: Int = 80, rows: Int = 24) -> Player {
  Player { app: App.new(), session: ui.Session.new((columns, rows)) }
}

// Returns the screen after these keys.
pub fn Player.press(edit self, keys: Str) -> ignorable Frame {
  @session.send_keys(keys)
  @session.render((edit provider) => with ui.View = edit provider {
    view.show(edit @app, @palette)
  })
}

// Returns the dots that are on the screen after these keys.
pub fn Player.dots_after(edit self, keys: Str) -> Text {
  screen = @press(keys).text()
  screen.lines().last()?.words().first() else panic("the last line is blank")
}

// Lets time pass, and returns the screens that are shown meanwhile, ten to a second.
pub fn Player.wait(edit self, time: Duration) -> ignorable List<Frame> {
  List.filled_by(time.ms() / 100, _ => {
    @session.advance(100ms)
    @press("")
  })
}

// Presses only H and the lit arrow's key until the paddock is finished. Returns how many steps that
// took.
pub fn Player.follow_hints(edit self) -> ignorable Int {
  var steps = 0
  while not @app.game.is_finished() {
    if @app.hint is none { @press("h") }
    @press(arrow_key((@app.hint else panic("there's clover left")).arrows()[0].direction))
    steps += 1
  }

  steps
}
