// A rectangle of pixels. It has none if its width or its height isn't positive.
pub data Rect { left: Int, top: Int, width: Int, height: Int }

// These two are just outside it.
pub fn Rect.right(self) -> Int { @left + @width }
pub fn Rect.bottom(self) -> Int { @top + @height }

// Moves its left and right sides out by `across`, and its top and bottom by `down`.
pub fn Rect.grown(self, across: Int, down: Int) -> Rect {
  Rect {
    left: @left - across,
    top: @top - down,
    width: @width + 2 * across,
    height: @height + 2 * down,
  }
}

// Returns the part that's in another too.
pub fn Rect.within(self, other: Rect) -> Rect {
  (left, top) = (max(@left, other.left), max(@top, other.top))
  (right, bottom) = (min(@right(), other.right()), min(@bottom(), other.bottom()))
  Rect { left, top, width: right - left, height: bottom - top }
}

const sample = Rect { left: 1, top: 2, width: 3, height: 4 }

expect sample.right() == 4 and sample.bottom() == 6
expect sample.grown(1, -1) == Rect { left: 0, top: 3, width: 5, height: 2 }
expect sample.within(sample.grown(1, -1)) == Rect { left: 1, top: 3, width: 3, height: 2 }
expect sample.within(Rect { ..sample, left: 4 }).width == 0
