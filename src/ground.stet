// Paints the fence, the grass, the ponds and the clover.
import ./field { Field }
import ./grid { Square, columns, rows }
import ./paddock { Paddock }
import ./picture { Paint, Picture }
import ./rect { Rect }
import ./sprites

pub fn paint_ground(edit picture: Picture, field: Field, paddock: Paddock) {
  paint_fence(edit picture, field)
  for y in 0..rows {
    for x in 0..columns { paint_square(edit picture, field, paddock, Square { x, y }) }
  }
}

fn paint_fence(edit picture: Picture, field: Field) {
  thickness = field.fence_thickness
  fence = field.inside.grown(thickness, thickness)
  picture.fill(fence, :wood)

  // The grass will cover all of these but their ends, which are the fence's uprights.
  for x in 1..columns {
    left = fence.left + (fence.width - thickness) * x / columns
    picture.fill(Rect { ..fence, left, width: thickness }, :bark)
  }

  for y in 1..rows {
    top = fence.top + (fence.height - thickness) * y / rows
    picture.fill(Rect { ..fence, top, height: thickness }, :bark)
  }
}

pub fn paint_square(edit picture: Picture, field: Field, paddock: Paddock, square: Square) {
  bounds = field.bounds_of(square)
  if paddock.ponds.has(square) {
    picture.fill(bounds, :water)
    for (sixths_across, quarters_down) in [(1, 1), (3, 3)] {
      left = bounds.left + bounds.width * sixths_across / 6
      top = bounds.top + bounds.height * quarters_down / 4
      picture.fill(Rect { left, top, width: bounds.width / 3, height: 1 }, :ripple)
    }
  } else {
    grass: Paint = if (square.x + square.y) % 2 == 0 { :grass } else { :pale_grass }
    picture.fill(bounds, grass)
  }
}

pub fn paint_clover(edit picture: Picture, field: Field, patches: [Square]) {
  for patch in patches {
    sprites.clover.paint(edit picture, field.middle_of(patch), field.square_size())
  }
}
