// Types into the built program, PROGRAM, on a terminal of its own, and checks what it draws.
//
// Keep this to starting, one paddock, the slowest hint and quitting. Test whole screens with a
// ui.Session.
import exec
import net
import settings
import tasks
import extra/tui

// Plays more of the program's output on `screen`, which is a terminal emulator.
fn read_more(terminal: net.Conn, edit screen: tui.Pane, awaited: Str) {
  output = tasks.limit_waits(10s, () => terminal.next()) catch _ { none }
  _ = screen.push(output else panic("it didn't show {awaited}, but {screen.frame(0).text()}"))
}

fn wait_for(terminal: net.Conn, edit screen: tui.Pane, text: Str) {
  while not screen.frame(0).text().contains(text) { read_more(terminal, edit screen, text) }
}

// This leaves out the last line, where the key help has arrows too.
fn has_arrows(screen: tui.Pane) -> Bool {
  screen.frame(0).text().lines()[..23].any(line => line.chars.any(letter => letter is '←'..='↓'))
}

fn wait_for_arrows(terminal: net.Conn, edit screen: tui.Pane, are_shown: Bool) {
  while has_arrows(screen) != are_shown { read_more(terminal, edit screen, "the right arrows") }
}

// Returns how long H takes to show its arrows, and then hides them.
fn time_hint(terminal: net.Conn, edit screen: tui.Pane) -> Duration {
  start = Clock.monotonic()
  terminal.add("h".bytes)
  wait_for_arrows(terminal, edit screen, are_shown: true)
  took = Clock.monotonic() - start
  terminal.add("hh".bytes)
  wait_for_arrows(terminal, edit screen, are_shown: false)
  took
}

fn main() {
  program = settings.program("PROGRAM") else panic("PROGRAM isn't set")
  options = exec.Start {
    input: :terminal,
    output: :terminal,
    rows: 24,
    columns: 80,
    input_permit: exec.any_input(),
  }

  // To pass arguments, write "{program} ARG" in place of `program`.
  :started(child) = exec.start(program, options) else panic("it didn't start")
  terminal = Exec.stream(child, :input) else panic("it has no terminal")
  var screen = tui.Pane.new(80, 24, 0)
  wait_for(terminal, edit screen, "step back")

  // Pull on the rope until it's too short, take back a step, and eat both patches of clover.
  (up, down, right, backspace) = ("\x1b[A", "\x1b[B", "\x1b[C", "\x7f")
  terminal.add("{up}{right}{right}{right}{right}".bytes)
  wait_for(terminal, edit screen, "×××")
  terminal.add("{backspace}{down}{right}{right}".bytes)

  // The second paddock follows by itself.
  wait_for(terminal, edit screen, "●[○]○○○○○○○○")

  // No hint takes longer to find than the one after this walk in the fifth paddock. The best time
  // counts, since the machine may be busy.
  left = "\x1b[D"
  walk = up.repeat(3) + right.repeat(3) + down.repeat(4) + left.repeat(2) + up.repeat(2)
  terminal.add("nnn{walk}{right}{right}{up}".bytes)
  wait_for(terminal, edit screen, "●○○○[○]○○○○○")
  best = List.filled_by(5, _ => time_hint(terminal, edit screen)).min() else panic("it was timed")
  if best > 100ms { panic("H took {best}") }
  terminal.add("q".bytes)

  // Read to the end, since it can't end while the terminal's buffer is full.
  while tasks.limit_waits(10s, () => terminal.next()) is not none {}
  if not exec.wait_for_end(child) is :exited(0) { panic("it didn't end cleanly") }
}
