import random
import extra/tui { Frame, Run }
import ./app { PaddockIndex }
import ./eye { are_distinct, color_palettes, is_red, palettes }
import ./grid { Direction }
import ./player { Player, arrow_key, arrows, backspace }
import ./plays { played }
import ./solver { shortest_walk }
import ./walks { at, tenth_solution }

fn has_red(rows: [List<Run>]) -> Bool {
  rows.any(runs => runs.any(run => is_red(run.style.color) or is_red(run.style.background)))
}

test "the arrows walk the goat, and Backspace takes back a step" {
  var player = Player.new()
  start = player.press("").text()
  expect player.press(arrows("UURRD")).text() != start
  expect player.app.game.now.rope.goat == at(7, 2)
  player.press(arrows("L") + backspace.repeat(2))
  expect player.app.game.now.rope.goat == at(7, 1)
}

test "Backspace takes back a step on a terminal that sends it as Ctrl-H" {
  var player = Player.new()
  player.press(arrows("UU") + "\x08")
  expect player.app.game.now.rope.goat == at(5, 2)
}

// These are as xterm sends them. The number is 1, plus 1 for Shift, 2 for Alt and 4 for Ctrl.
test "arrows with Shift, Ctrl or Alt held finish a paddock, a step for each" {
  var player = Player.new()
  player.press("\x1b[1;2A")
  expect player.app.game.now.rope.goat == at(5, 2)
  expect player.dots_after("\x1b[1;5C\x1b[1;3C\x1b[1;6B\x1b[1;4C\x1b[1;8C") == "[●]○○○○○○○○○"
  expect player.app.game.now.rope.goat == at(9, 3)
  player.press(backspace)
  expect player.app.game.now.rope.goat == at(8, 3)
}

test "an arrow with Shift or Ctrl held is refused like any other" {
  var player = Player { ..Player.new(), palette: :true_color }
  expect has_red(player.press("\x1b[1;2D").runs()[1..])
  expect player.app.mood == :stopped(:in_the_way(:post), :left)
  expect has_red(player.press("\x1b[1;5C".repeat(5)).runs()[1..])
  expect player.app.game.now.rope.goat == at(9, 3) and player.app.is_straining()
}

test "an arrow with Alt held uses up a hint's first arrow" {
  var player = Player.new()
  expect arrows_on(player.press("nnnh\x1b[1;3A")) == "[↑41] →51"
  expect player.app.game.now.rope.goat == at(4, 2)
}

type KeyPress = up | down | left | right | back | hint | restart | next | previous | other

// The ways in which terminals send the arrow that has this letter, whatever is held with it.
fn arrow_spellings(letter: Str) -> List<Text> {
  // rxvt has small letters for Shift and Ctrl.
  var all = [letter, letter.lower_ascii()].flat_map(last => ["\x1b[{last}", "\x1bO{last}"])

  // The rest send a number, which older ones put first. Some count Alt as Meta, which adds 8.
  for held in 2..=16 {
    all.append(["[1;", "O1;", "[", "O"].map(start => "\x1b{start}{held}{letter}"))
  }

  // Any of them may send Alt as an Esc before the key.
  all + all.map(keys => "\x1b{keys}")
}

// The ways in which terminals send each key. They differ by make and by mode, and with Caps Lock.
table spellings(press: KeyPress) -> List<Text> {
  :up       => arrow_spellings("A")
  :down     => arrow_spellings("B")
  :right    => arrow_spellings("C")
  :left     => arrow_spellings("D")
  :back     => ["\x7f", "\x08"]
  :hint     => ["h", "H"]
  :restart  => ["r", "R"]
  :next     => ["n", "N"]
  :previous => ["p", "P"]
  :other    => ["x \r", "\x1bh\x1bn\x12\x1b\x7f", "\x1b[1;2H\x1b[3;5~\x1bO2P\x1b[2E\x1b[?2A"]
}

test "whatever is held, and however it's sent, an arrow does just what the plain one does" {
  (press, direction) =
    each((KeyPress.up, Direction.up), (:down, :down), (:left, :left), (:right, :right))
  keys = each(spellings(press))
  var held = Player.new(), plain = Player.new()
  expect held.press("h" + keys).text() == plain.press("h" + arrow_key(direction)).text()
  expect held.app == plain.app
}

test "each key does just what it's for, however it's sent, and the bar follows" (
  presses: List<(KeyPress, u8)>,
) {
  var player = Player.new(), expected = App.new()
  for (press, spelling) in presses {
    keys = spellings(press)

    // She walks several squares at a time, so as to get to the end of her rope.
    for _ in 0..if press is :up | :right { 3 } else { 1 } {
      match press {
        :up => expected.walk(:up)
        :down => expected.walk(:down)
        :left => expected.walk(:left)
        :right => expected.walk(:right)
        :back => expected.undo()
        :hint => expected.ask_for_hint()
        :restart => expected.move_on(0)
        :next => expected.move_on(1)
        :previous => expected.move_on(-1)
        :other => {}
      }

      bar = player.press(keys[Int(spelling) % keys.size]).text().lines()[0]
      expect player.app == expected

      share = F64(expected.game.slack()) / F64(expected.game.paddock.reach())
      expect (F64(bar.count("█")) - 78.0 * share).abs() < 1.0
    }
  }
}

test "the bar shrinks as she walks away, and grows as she walks back" {
  var player = Player.new(52, 24)
  expect player.press("").text().lines()[0].count("█") == 40
  expect player.press(arrows("RRR")).text().lines()[0].count("█") == 10
  expect player.press(arrows("LL")).text().lines()[0].count("█") == 30
}

test "with any number of colors, the bar stands out from what's behind it" {
  var player = Player { ..Player.new(), palette: each(color_palettes) }
  bar = player.press(arrows(each("", "DRRRR"))).runs()[0]
  expect bar.any(run => run.text.contains("█"))
  expect bar.all(run => are_distinct(run.style.color, run.style.background))
}

test "she tugs at a rope that's too short, and the bar shows it, until the next key" {
  var player = Player.new()
  tugging = player.press(arrows("DDDRRRR")).text()
  expect tugging.contains("×××")
  player.session.advance(beat_time)
  expect player.press("").text() != tugging and player.press("").text().contains("×××")
  expect not player.press(each(arrows("L"), Text(backspace))).text().contains("×")
}

test "the bar doesn't blame the rope when something is in the way" {
  var player = Player.new()
  expect not player.press(arrows(each("L", "DDDD"))).text().contains("×")
}

test "if a pond is in the way and the rope is too short as well, the bar and the help stay plain" {
  var player = Player { ..Player.new(), palette: each(palettes) }
  before = player.press("p" + arrows("DRRRRRRRRUU")).runs()
  after = player.press(arrows("U")).runs()
  expect after != before and after[0] == before[0] and after[23] == before[23]
  expect not has_red(after[..1]) and after[23].all(run => not run.style.reverse)
}

test "with any number of colors, each refusal puts red on the screen, and Backspace clears it" {
  // In the second paddock, these meet the stake, a pond, the fence and the end of the rope.
  (walk, is_too_short) = each(("L", false), ("RR", false), ("UUUU", false), ("DDRRRRR", true))
  var player = Player { ..Player.new(), palette: each(color_palettes) }
  rows = player.press("n" + arrows(walk)).runs()
  expect has_red(rows[1..]) and has_red(rows[..1]) == is_too_short
  expect not has_red(player.press(backspace).runs())
}

// Lists the arrows on a screen of 80 by 24, row by row, as in "↑52" for up on (5, 2). The first
// arrow is in brackets.
fn arrows_on(frame: Frame) -> Text {
  var found = List<Text>()
  for row, runs in frame.runs()[1..23] {
    var column = 0
    for run in runs {
      for letter in run.text.chars {
        if letter is '↑' | '↓' | '←' | '→' {
          expect not is_red(run.style.color) and not is_red(run.style.background)
          arrow = "{letter}{(column - 1) / 6}{row / 3}"
          found.push(if run.style.reverse { "[{arrow}]" } else { arrow })
        }

        column += 1
      }
    }
  }

  found.join(" ")
}

test "with any number of colors, H puts arrows on the squares that they lead to" {
  (paddock_number, walk, keys, expected) = each(
    (1, "", "h", "[↑52] →62 →72"),
    (1, "", "hH", ""),
    (4, "UURRRRDDDD", "h", "↑81 ↑82 [↑83]"),
    (4, "UURRRRDDDD", "hh", "←51 ←61 ←71 ↑81 ↓52 ↑82 ↓53 [↑83] ↓54 ↓55 →65 →75 →85"),
    (4, "", "h" + arrows("U"), "[↑41] →51"),
    (4, "", "h" + arrows("UL"), ""),
    (4, "", "h" + arrows("UL") + backspace.repeat(3), "↑41 →51 [↑42]"),
    (4, "", "hr", ""),
    (8, "", "h" + arrows("L"), "↑20 →30 [↑21]"),
    (9, "DRRRRURRRUUUU", "h", "[↓83] ↓84 ↓85"),
    (5, "URRRRRRDDLLUURRR", "h", "←72 [←82] ↓73"),
    (5, "URRRUULLDDRRUULLDD", "hh", "↑40 →50 →60 [↑41] ↓61 →71 →81 →91 ←52 ↓62"),
  )
  var player = Player { ..Player.new(), palette: each(palettes) }
  before = player.press("n".repeat(paddock_number - 1) + arrows(walk))
  after = player.press(keys)
  expect arrows_on(before) == "" and arrows_on(after) == expected

  // H leaves the bar as it was, red or not.
  if keys.lower_ascii().trim_chars("h") == "" { expect after.runs()[0] == before.runs()[0] }
}

test "resizing and back leaves the screen as it was, and the hint goes on" {
  var player = Player { ..Player.new(), palette: each(palettes) }
  before = player.press("nnn" + arrows("UURRRRDDD") + "h").runs()
  for size in [(200, 55), (40, 10), (80, 24)] {
    player.session.resize(size)
    expect player.press("").columns == size.0
  }

  expect player.press("").runs() == before
  expect arrows_on(player.press(arrows("U"))) == "↑81 [↑82]"
  expect player.app.game.now.rope.goat == at(8, 3)
}

test "the key help names H, and all of it fits 80 columns" {
  var player = Player.new()
  help = player.press(arrows(each("", "DRRRR"))).text().lines()[23].trim_end()
  expect help.contains(" H hint ") and help.ends_with("Q quit")
  expect help.starts_with(" [○]○○○○○○○○○  ←↑↓→ walk ")
}

test "the help's H is lit just while the rope is red and a hint could be shown but isn't" {
  (paddock_number, walk, keys, is_lit) = each(
    (4, "", "", false),
    (4, "UURRRRDDDD", "", true),
    (4, "UURRRRDDDD", "h", false),
    (4, "UURRRRDDDD", "h" + arrows("D"), false),
    (4, "UURRRRDDDD", "hhh", true),
    (4, "UURRRRDDDD", Text(backspace), false),
    (4, "UUUU", "", false),
    (4, "L", "", false),
    (1, "URRDRRR", "", false),
  )
  (columns, rows) = each((80, 24), (40, 10))
  var player = Player { ..Player.new(columns, rows), palette: each(palettes) }
  help = player.press("n".repeat(paddock_number - 1) + arrows(walk) + keys).runs()[rows - 1]
  lit = help.filter(run => run.style.reverse and not run.style.dim)
  expect lit.map(run => Text(run.text.trim())).join("") == if is_lit { "H" } else { "" }
  expect not has_red([help])
}

test "each finished paddock leads to the next, and the last one stays" {
  var player = Player.new()
  for index, paddock in paddocks {
    expect player.app.paddock_index == index
      and player.dots_after("") == "●".repeat(index) + "[○]" + "○".repeat(9 - index)
    walk = shortest_walk(paddock)
    player.press(walk.map(arrow_key).join(""))
    expect player.app.game.is_finished()
    player.session.advance(celebration_time)
    player.press("")
  }

  expect player.app.is_in_last_paddock() and player.app.game.is_finished()
}

test "the dots start empty, and skipping only moves the mark" {
  var player = Player { ..Player.new(), palette: each(palettes) }
  expect player.dots_after("") == "[○]○○○○○○○○○"
  expect player.dots_after("p") == "○○○○○○○○○[○]"
  expect player.dots_after("nnnn") == "○○○[○]○○○○○○"
}

test "a dot fills at the last bite, and stays filled when the next paddock starts" {
  var player = Player.new()
  expect player.dots_after(arrows("URR")) == "[○]○○○○○○○○○"
  expect player.dots_after(arrows("DRR")) == "[●]○○○○○○○○○" and player.app.is_celebrating()
  player.session.advance(3s)
  expect player.dots_after("") == "●[○]○○○○○○○○"
}

test "a dot stays filled when she skips on, comes back, restarts and finishes again" {
  var player = Player.new()
  expect player.dots_after(arrows("URRDRR") + "n") == "●[○]○○○○○○○○"
  expect player.dots_after("p") == "[●]○○○○○○○○○" and player.app.game == App.new().game
  expect player.app.past.is_empty()
  for keys in [arrows("U"), "r", arrows("URRDRR")] {
    expect player.dots_after(keys) == "[●]○○○○○○○○○"
  }

  expect player.app.game.is_finished()
}

test "finishing a later paddock fills none of the dots before it" {
  var player = Player.new()
  expect player.dots_after("nnn" + arrows("UURRRRLLLDDDDRRR")) == "○○○[●]○○○○○○"
  player.session.advance(3s)
  expect player.dots_after("") == "○○○●[○]○○○○○" and player.app.game == played(5, "").game
  expect player.app.past.is_empty()
}

test "following the hints fills a dot too, and the last paddock alone still gets the trophy" {
  var player = Player.new()
  player.press("p")
  expect player.follow_hints() == 42
  expect player.dots_after("") == "○○○○○○○○○[●]" and player.app.is_celebrating()
  player.session.advance(3s)
  expect player.dots_after("") == "○○○○○○○○○[●]" and player.app.has_celebrated
  expect player.dots_after("n") == "[○]○○○○○○○○●"
}

test "taking back the last bite puts the dot as it was before that bite" {
  var player = Player.new()
  expect player.dots_after(arrows("URRDRRL") + backspace) == "[●]○○○○○○○○○"
  expect player.dots_after(backspace) == "[○]○○○○○○○○○"
  expect player.dots_after("np") == "[○]○○○○○○○○○"
  expect player.dots_after(arrows("URRDRR") + "r") == "[●]○○○○○○○○○"
  expect player.dots_after(arrows("URRDRR") + backspace) == "[●]○○○○○○○○○"
}

test "at 40 by 10, all ten dots and the help's H show" {
  var player = Player { ..Player.new(40, 10), palette: each(palettes) }
  expect player.dots_after(arrows("URRDRR") + "nnnnnn") == "●○○○○○[○]○○○"
  expect player.press("").text().lines()[9].contains(" H hint")
}

// The model fills a dot at the bite, and keeps a copy of all the dots for each step to take back.
test "whatever is pressed, the dots show what she has finished and where she is" (seed: u64) {
  var player = Player.new(), rng = random.new(seed)
  var here = 0, filled = [false; 10], past = List<[Bool; 10]>()
  for _ in 0..60 {
    match rng.below(12) {
      0 => {
        (key, distance) = [("r", 0), ("n", 1), ("p", 9)][rng.below(3)]
        player.press(key)
        (here, past) = ((here + distance) % 10, [])
      }
      1 | 2 => {
        player.press(backspace)
        if past.pop() is some(earlier) { filled = earlier }
      }
      3 => {
        if player.app.game.now.clover.is_empty() and here < 9 { (here, past) = (here + 1, []) }
        player.session.advance(3s)
      }
      else => {
        // She mostly follows a hint, so as to finish some paddocks.
        if player.app.hint is none { player.press("h") }
        any_step = Direction.all[rng.below(4)]
        hinted = player.app.hint?.leg.steps.first()?.direction else any_step
        player.press(arrow_key(if rng.below(8) == 0 { any_step } else { hinted }))
        if player.app.mood is not :stopped(_, _) { past.push(filled) }
        if player.app.game.now.clover.is_empty() { filled[here] = true }
      }
    }

    var expected = filled.map(is_filled => Text(if is_filled { "●" } else { "○" }))
    expected[here] = "[{expected[here]}]"
    expect player.dots_after("") == expected.join("")
  }
}

test "the trophy shrinks three seconds after the last bite, even if she walks on" {
  var player = Player.new()
  player.press("p" + arrows(tenth_solution))

  // Taking back the last bite and eating it again gets the whole celebration.
  for _ in 0..2 {
    player.session.advance(celebration_time - 1s)
    player.press(arrows("R"))
    expect player.app.is_celebrating()
    player.session.advance(1s)
    shrunk = player.press("").text()
    expect player.app.has_celebrated and player.press("h").text() == shrunk
    player.press(backspace)
    expect player.app.has_celebrated
    player.press(backspace)
    expect not player.app.has_celebrated
    player.press(arrows("L"))
  }
}

test "taking back the last bite keeps her in the paddock" {
  var player = Player.new()
  player.press(arrows("URRDRR"))
  player.session.advance(celebration_time - 1s)
  player.press(backspace)
  player.session.advance(celebration_time)
  player.press("")
  expect player.app.paddock_index == 0

  // Finishing again gets the whole celebration.
  player.press(arrows("R"))
  player.session.advance(celebration_time - 1s)
  player.press("")
  expect player.app.paddock_index == 0 and player.app.game.is_finished()
}

test "N or R during the hearts stops their timer, and can't be taken back" {
  (key, dots) = each(("n", "●[○]○○○○○○○○"), ("r", "[●]○○○○○○○○○"))
  var player = Player.new()
  player.press(arrows("URRDRR"))
  player.wait(1s)
  player.press(key)
  player.wait(4s)
  expect player.dots_after("") == dots

  (app, screen) = (copy player.app, player.press("").runs())
  expect player.press(backspace).runs() == screen and player.app == app
}

test "N and P choose a paddock, and R starts it again" {
  (keys, paddock_number) =
    each(("n", 2), ("NNp", 2), ("p", 10), ("Pn", 1), ("nn" + arrows("UU") + "r", 3))
  var player = Player.new()
  player.press(keys)
  expect player.app == played(paddock_number, "")
}

test "Q quits, with Caps Lock or without" {
  var player = Player.new()
  player.press(each("q", "Q"))
  expect player.session.has_quit()
}

test "a screen of any size can be drawn" (columns: u8, rows: u8) {
  var player = Player.new(Int(columns), Int(rows) / 3)
  frame = player.press(arrows("UR"))
  expect frame.columns == Int(columns)
}

test "whatever keys are pressed, each paddock is drawn" (paddock: PaddockIndex, seed: u64) {
  var player = Player.new(), rng = random.new(seed)
  player.press("n".repeat(paddock))
  keys = [arrows("U"), arrows("D"), arrows("L"), arrows("R"), arrows("RR"), Text(backspace), "h"]
  for _ in 0..20 {
    player.session.advance(beat_time)
    screen = player.press(keys[rng.below(keys.size)] + keys[rng.below(keys.size)]).text()
    expect screen.contains("×") == player.app.is_straining()
  }
}
