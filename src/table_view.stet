// Draws the table of limits, with the collisions that survive them.
import extra/tui { Frame, Style }
import ./collision { Measure, measure_count }
import ./counts
import ./paint
import ./selection { Limit, Selection, Side }
import ./sheet { Series, Sheet }

// Two lines of headings, a row for each measurement, and the total.
pub const height = measure_count + 3

// The columns at which the first sample's counts end. The second sample's follow them.
const alone_end = 46
const without_end = 68
const count_width = 9

pub fn draw(
  edit frame: Frame,
  top: Int,
  sheet: Sheet,
  selection: Selection,
  measure: Measure,
  side: Side,
) {
  paint.right(edit frame, 35, top, "keep readings", paint.faint)
  paint.right(edit frame, alone_end + count_width, top, "pass this row", paint.faint)
  paint.right(edit frame, without_end + count_width, top, "pass the others", paint.faint)
  paint.right(edit frame, 26, top + 1, "from", paint.faint)
  paint.right(edit frame, 35, top + 1, "to", paint.faint)
  for index, limit in selection.limits {
    draw_limit(
      edit frame,
      top + 2 + index,
      limit,
      if limit.measure == measure { side } else { none },
    )
  }

  frame.put(3, top + height - 1, "Pass every row", paint.strong)
  draw_counts(edit frame, top + 1, 0, sheet.first, selection)
  draw_counts(edit frame, top + 1, count_width, sheet.second, selection)
}

fn draw_limit(edit frame: Frame, row: Int, limit: Limit, cursor: Side?) {
  if cursor is not none { frame.put(1, row, "▸", paint.strong) }
  frame.put(3, row, limit.measure.title, if cursor is none { paint.plain } else { paint.strong })
  for side in Side.all {
    is_wide_open = limit.end(side) == Limit { measure: limit.measure }.end(side)
    idle = if is_wide_open { paint.faint } else { paint.plain }
    text = " {limit.measure.label(limit.end(side)).pad_start(7)} "
    frame.put(18 + 9 * Int(side), row, text, if cursor == side { paint.cursor } else { idle })
  }
}

fn draw_counts(edit frame: Frame, top: Int, shift: Int, series: Series, selection: Selection) {
  for end in [alone_end, without_end] {
    paint.right(edit frame, end + shift, top, series.title, series.style)
  }

  for index, measure in Measure.all {
    row = counts.for_row(series.sample, selection, measure)
    paint.right(
      edit frame,
      alone_end + shift,
      top + 1 + index,
      series.label(row.alone),
      series.style,
    )
    paint.right(
      edit frame,
      without_end + shift,
      top + 1 + index,
      series.label(row.without),
      series.style,
    )
  }

  total = counts.survivors(series.sample, selection.limits)
  bottom = top + 1 + measure_count
  paint.right(edit frame, alone_end + shift, bottom, series.label(total), Style {
    ..series.style,
    bold: true,
  })
}
