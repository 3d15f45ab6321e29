// Shorthand for tests that play a paddock.
import ./app { App }
import ./grid { Direction }
import ./walks { steps }

// Plays keys such as "RRHB": a letter for each step, H for a hint, and B for Backspace.
pub fn play(edit app: App, keys: Str) {
  for key in keys.chars {
    match key {
      'H' => app.ask_for_hint()
      'B' => app.undo()
      else => app.walk(steps("{key}")[0])
    }
  }
}

// Returns a paddock after those keys. A test that names a paddock counts from 1, as a player would.
pub fn played(paddock_number: Int, keys: Str) -> App {
  var app = App.new(paddock_number - 1)
  play(edit app, keys)
  app
}

// Returns the game with arrows all the way to the next bite.
pub fn with_all_arrows(take app: App) -> App {
  app.ask_for_hint()
  if app.hint?.reaches_bite() == false { app.ask_for_hint() }
  app
}

// Returns the game with the rope in each way that it can lie.
pub fn every_lie(start: App) -> List<App> {
  var seen = Set.of([start.game.now.rope]), apps: List<App> = [start], next = 0
  while next < apps.size {
    for direction in Direction.all {
      var app = copy apps[next]
      app.walk(direction)
      if seen.add(app.game.now.rope) { apps.push(app) }
    }

    next += 1
  }

  apps
}

// Returns the fifth paddock with each rope that has a coil. It has the most of them.
pub fn every_coiled_lie() -> List<App> {
  every_lie(played(5, "")).filter(app => app.game.now.rope.contacts.any(it => it.coils > 0))
}

// Returns the game after each step that's refused where she stands.
fn refusals_of(app: App) -> List<App> {
  Direction.all.filter_map(direction => {
    var refused = copy app
    refused.walk(direction)
    if refused.mood is :stopped(_, _) { refused } else { none }
  })
}

// Returns the game after each step that's refused, from each way that the rope can lie.
pub fn every_refusal(start: App) -> List<App> { every_lie(start).flat_map(refusals_of) }

// Returns the game as it is, and after each step that's refused there, in both of her poses. Each
// comes with a hint too.
pub fn every_look(start: App) -> List<App> {
  var apps = List<App>()
  for app in [start, with_all_arrows(start)] {
    apps.push(app)
    for refused in refusals_of(app) {
      var next_pose = copy refused
      next_pose.animate()
      apps.append([refused, next_pose])
    }
  }

  apps
}
