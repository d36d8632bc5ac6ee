// Draws the table of limits.
import extra/tui { Frame }
import ./collision { Measure, measure_count }
import ./paint
import ./selection { Limit, Selection, Side }

// The headings, and a row for each measurement.
pub const height = measure_count + 2

pub fn draw(edit frame: Frame, top: Int, selection: Selection, measure: Measure, side: Side) {
  paint.right(edit frame, 35, top, "keep readings", paint.faint)
  paint.right(edit frame, 26, top + 1, "from", paint.faint)
  paint.right(edit frame, 35, top + 1, "to", paint.faint)
  for index, limit in selection.limits {
    draw_limit(
      edit frame,
      top + 2 + index,
      limit,
      if limit.measure == measure { side } else { none },
    )
  }
}

fn draw_limit(edit frame: Frame, row: Int, limit: Limit, cursor: Side?) {
  if cursor is not none { frame.put(1, row, "▸", paint.strong) }
  frame.put(3, row, limit.measure.title, if cursor is none { paint.plain } else { paint.strong })
  for side in Side.all {
    is_wide_open = limit.end(side) == Limit { measure: limit.measure }.end(side)
    style = if cursor == side {
      paint.cursor
    } else if is_wide_open {
      paint.faint
    } else {
      paint.plain
    }

    text = " {limit.measure.label(limit.end(side)).pad_start(7)} "
    frame.put(18 + 9 * Int(side), row, text, style)
  }
}
