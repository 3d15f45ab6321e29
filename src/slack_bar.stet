// The bar that shows how much rope is left.
import colors { ColorSupport }
import extra/tui { Frame, Style }
import ./picture { Paint }

const partial_blocks = ["", "▏", "▎", "▍", "▌", "▋", "▊", "▉"]

// Returns how many eighths of a cell to fill, in a bar of this many cells.
fn filled_eighths(slack: Int, reach: Int, cells: Size) -> Int {
  require 0 <= slack <= reach and reach > 0

  claim 0 <= result <= 8 * cells

  // It's in proportion to the slack, to within an eighth of a cell.
  claim (result - 1) * reach < 8 * cells * slack <= result * reach

  // The bar is only empty when there's no slack at all.
  claim if cells > 0 { (result == 0) == (slack == 0) }

  (8 * cells * slack).ceil_div(reach)
}

// Draws the bar across the top row of the frame. A full bar stands for `reach`.
pub fn draw_bar(
  edit frame: Frame,
  slack: Int,
  reach: Int,
  is_straining: Bool,
  palette: ColorSupport,
) {
  cells = max(frame.columns - 2, 0)
  eighths = filled_eighths(slack, reach, cells)
  filled = "█".repeat(eighths / 8) + partial_blocks[eighths % 8]
  empty = (if is_straining { "×" } else { "·" }).repeat(cells - eighths.ceil_div(8))
  (paint, behind) = if is_straining {
    (Paint.white, Paint.alarm)
  } else {
    (Paint.rope, Paint.black)
  }

  style = Style { color: paint.color(palette), background: behind.color(palette) }
  frame.put(0, 0, "[{filled}{empty}]", style)
}

fn bar(slack: Int, reach: Int) -> Text {
  var frame = Frame.new((6, 1))
  draw_bar(edit frame, slack, reach, is_straining: false, palette: :no_color)
  frame.text().trim()
}

test bar {
  8, 8    => "[████]"
  5, 8    => "[██▌·]"
  1, 1000 => "[▏···]"
  0, 8    => "[····]"
}
