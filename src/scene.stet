// Paints the paddock, the rope and the goat.
import ./app { App }
import ./field { Field }
import ./game { Game }
import ./grid { Square, columns, rows }
import ./paddock { Paddock }
import ./picture { Paint, Picture }
import ./rope_line { trace_rope }
import ./sprites

// As a share of a square.
const post_radius = 0.27

// Returns a picture that covers this many of the terminal's cells.
pub fn paint_scene(app: App, cells_across: Size, cells_down: Size) -> Picture {
  var picture = Picture.new(cells_across, cells_down, :hedge)
  field = Field.fit(picture.width, picture.height, app.game.now.rope.goat)
  paint_fence(edit picture, field)
  paint_ground(edit picture, field, app.game.paddock)
  for patch in app.game.now.clover {
    sprites.clover.paint(edit picture, field.middle_of(patch), field.square_size())
  }

  for post in app.game.paddock.posts {
    paint_post(edit picture, field, post, is_stake: post == app.game.now.rope.stake)
  }

  paint_rope(edit picture, field, app.game, rope_thickness(field), :rope)
  paint_goat(edit picture, field, app)
  picture
}

fn paint_fence(edit picture: Picture, field: Field) {
  thickness = field.fence_thickness
  (left, top) = (field.left - thickness, field.top - thickness)
  (width, height) = (field.width + 2 * thickness, field.height + 2 * thickness)
  picture.fill(left, top, width, height, :wood)

  // The grass will cover all of these but their ends, which are the fence's uprights.
  for x in 1..columns {
    picture.fill(left + (width - thickness) * x / columns, top, thickness, height, :bark)
  }

  for y in 1..rows {
    picture.fill(left, top + (height - thickness) * y / rows, width, thickness, :bark)
  }
}

fn paint_ground(edit picture: Picture, field: Field, paddock: Paddock) {
  for y in 0..rows {
    for x in 0..columns {
      square = Square { x, y }
      (left, top, width, height) = field.bounds_of(square)
      if paddock.ponds.has(square) {
        picture.fill(left, top, width, height, :water)
        picture.fill(left + width / 6, top + height / 4, width / 3, 1, :ripple)
        picture.fill(left + width / 2, top + height * 3 / 4, width / 3, 1, :ripple)
      } else {
        picture.fill(left, top, width, height, if (x + y) % 2 == 0 { :grass } else { :pale_grass })
      }
    }
  }
}

fn paint_post(edit picture: Picture, field: Field, post: Square, is_stake: Bool) {
  radius = post_radius * F64(field.square_size())
  picture.disc(field.middle_of(post), radius, if is_stake { :iron } else { :bark })
  picture.disc(field.middle_of(post), radius * 0.6, if is_stake { :black } else { :wood })
}

fn rope_thickness(field: Field) -> Int { max(field.square_size() / 8, 1) }

fn paint_rope(edit picture: Picture, field: Field, game: Game, thickness: Int, paint: Paint) {
  line = trace_rope(game.now.rope, game.paddock.posts).map(point => field.locate(point))
  for i in 1..line.size { picture.line(line[i - 1], line[i], thickness, paint) }
}

fn paint_goat(edit picture: Picture, field: Field, app: App) {
  middle = field.middle_of(app.game.now.rope.goat)
  sprites.standing_goat.paint(edit picture, middle, field.square_size(), app.faces_left)
}
