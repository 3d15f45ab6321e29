import ./app { App, PaddockIndex }
import ./layouts { paddocks }
import ./painting { Painting, shows, sizes_for_each_sprite }
import ./picture { Paint, Point, nearest }
import ./plays { every_refusal, played }
import ./rope { Rope }
import ./rope_line { place_rope }
import ./solver { shortest_walk }
import ./walks { at }

// Expects red to go most of the way around a rectangle, and to be nowhere else.
fn Painting.expect_red_box(self, area: Rect) {
  margin = @field.square_size() / 3
  red = @red_pixels()
  expect red.all(((x, y)) => {
    -margin <= x - area.left < area.width + margin
      and -margin <= y - area.top < area.height + margin
  })

  // The goat stands in front of it, and the screen's edge may cut off a side.
  expect Set.of(red.map(pixel => pixel.0)).size >= area.width * 3 / 4
  expect Set.of(red.map(pixel => pixel.1)).size >= area.height * 3 / 4
}

fn is_coiled_on(rope: Rope, post: Square) -> Bool {
  rope.contacts.any(contact => contact.post == post and contact.coils > 0)
}

// Expects the white middle of a red rope to show all along `line`, except where the goat covers it,
// or the beads on a coiled stake do.
fn Painting.expect_whole_rope(self, line: [Point], rope: Rope) {
  var middle = @picture.clear_sheet()
  for i in 1..line.size { middle.line(line[i - 1], line[i], 1, :rope) }
  middle.dot(@field.middle_of(rope.goat), 2 * @field.square_size(), :clear)
  if is_coiled_on(rope, rope.stake) { middle.dot(@field.middle_of(rope.stake), 2, :clear) }
  for y in 0..middle.height {
    for x in 0..middle.width {
      if middle.at(x, y) == :rope { expect @picture.at(x, y) == :white }
    }
  }
}

fn expect_refusal_shown(app: App, size: (Size, Size)) {
  :stopped(refusal, direction) = app.mood else panic("the step was taken")
  scene = Painting.new(app, size)
  (field, rope) = (scene.field, app.game.now.rope)
  match refusal {
    :in_the_way(:post | :pond) => {
      square = at(rope.goat.x + direction.dx, rope.goat.y + direction.dy)
      scene.expect_red_box(field.bounds_of(square))

      // What's in the box can be seen. A rope that's wound around a post may cover its bark.
      if refusal is :in_the_way(:pond) {
        expect scene.pixels_of(:water, square) > 0
      } else if square == rope.stake {
        expect scene.pixels_of(:iron, square) > 0
      } else {
        // A coiled post is dark behind its beads.
        middle = field.middle_of(square)
        expect scene.picture.at(nearest(middle.x), nearest(middle.y))
          == if is_coiled_on(rope, square) { Paint.bark } else { Paint.wood }
      }
    }
    :in_the_way(:fence) => {
      bounds = field.bounds_of(rope.goat)
      scene.expect_red_box(match direction {
        :up => Rect { ..bounds, height: 0 }
        :down => Rect { ..bounds, top: bounds.top + bounds.height, height: 0 }
        :left => Rect { ..bounds, width: 0 }
        :right => Rect { ..bounds, left: bounds.left + bounds.width, width: 0 }
      })
    }
    :rope_too_short => {
      line = place_rope(field, rope, app.game.paddock.posts)
      scene.expect_whole_rope(line, rope)

      // The red follows the rope, and reaches back to the stake.
      var near_rope = scene.picture.clear_sheet()
      for i in 1..line.size {
        near_rope.line(line[i - 1], line[i], field.square_size() / 2, :rope)
      }

      red = scene.red_pixels()
      expect red.all(((x, y)) => near_rope.at(x, y) == :rope)
      expect red.any(((x, y)) => {
        (F64(x) - line[0].x).hypot(F64(y) - line[0].y) < F64(field.square_size())
      })
    }
  }
}

fn start_of(paddock_index: PaddockIndex, is_finished: Bool) -> App {
  var app = App.new(paddock_index)
  if is_finished {
    for direction in shortest_walk(app.game.paddock) { app.walk(direction) }
  }

  app
}

test "in every paddock, finished or not, what refused a step is in view and alone has red on it" {
  set_time_limit(120s)
  start = start_of(each(0..paddocks.size), is_finished: each(false, true))
  size = each(sizes_for_each_sprite[..2])
  expect Painting.new(start, size).red_pixels().is_empty()
  for refused in every_refusal(start) {
    // She leans on every other beat.
    var app = copy refused
    expect_refusal_shown(app, size)
    app.animate()
    expect_refusal_shown(app, size)
  }
}

test "on a screen too small for the paddock, the red is still in view" {
  start = start_of(each(0..paddocks.size), is_finished: each(false, true))
  size = each((40, 12), (20, 10))
  for app in every_refusal(start) { expect not Painting.new(app, size).red_pixels().is_empty() }
}

// In the first paddock the stake is at (4, 3), and the goat starts at (5, 3).

test "a rope that's too short turns red, and nothing ahead of her does" {
  expect shows(played(1, "DLLLL"), at(3, 3), :rope)
    and not shows(played(1, "DLLLL"), at(3, 3), :alarm)
  app = played(1, "DRRRR")
  expect shows(app, at(5, 3), :alarm) and not shows(app, at(5, 3), :rope)
  expect not shows(app, at(9, 4), :alarm)
}

test "a post that's in the way is boxed in, and the rope stays as it was" {
  app = played(1, "ULD")
  expect shows(app, at(4, 3), :white) and shows(app, at(4, 3), :iron)
  expect [at(3, 3), at(5, 3), at(4, 4)].all(square => shows(app, square, :alarm))
  expect shows(app, at(4, 3), :rope)
}

test "a pond that's in the way is boxed in, and the rope stays as it was" {
  app = played(2, "RR")
  expect shows(app, at(6, 3), :white) and shows(app, at(6, 3), :water)
  expect [at(6, 2), at(7, 3), at(6, 4)].all(square => shows(app, square, :alarm))
  expect shows(app, at(4, 3), :rope) and not shows(app, at(4, 3), :alarm)
}

test "if a pond is in the way and the rope is too short as well, it's the pond that's marked" {
  app = played(10, "DRRRRRRRRUU" + "U")
  (paddock, rope) = (app.game.paddock, app.game.now.rope)
  expect rope.goat == at(9, 4) and 585_000 <= app.game.slack() < 595_000
  expect rope.pulled_to(at(9, 3), paddock.posts).length() > paddock.reach()

  expect app.mood == :stopped(:in_the_way(:pond), :up)
  expect_refusal_shown(app, (80, 24))
  expect shows(app, at(5, 5), :rope) and not shows(app, at(5, 5), :white)
}

test "a fence that's in the way turns red, and the rope stays as it was" {
  (walk, fence, rope) = each(
    ("UUUU", at(4, 0), at(4, 2)),
    ("DDDD", at(4, 6), at(4, 4)),
    ("ULLLLLDL", at(0, 2), at(2, 3)),
  )
  app = played(1, walk)
  expect shows(app, fence, :alarm)
  expect shows(app, rope, :rope) and not shows(app, rope, :alarm)
}

test "only the piece of fence in front of her is marked, and with no colors gaps set it apart" {
  picture = Painting.new(played(4, "UUUU")).picture

  // She's on (4, 0), whose pixels are 25 to 30.
  marked = List.filled_by(80, x => x).filter(x => picture.at(x, 0) is :alarm | :white)
  blank = List.filled_by(80, x => x).filter(x => not picture.at(x, 0).is_ink)
  expect marked == [24, 25, 26, 27, 28, 29, 30, 31] and blank == [22, 23, 32, 33]
}
