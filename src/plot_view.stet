// Draws how one measurement is spread among the collisions that pass the other rows, which is what
// the player needs to see to place that row's limits.
import extra/tui { Frame, Style }
import ./collision { Measure, top_reading }
import ./counts
import ./paint
import ./selection { Limit, Selection, Side }
import ./sheet { Series, Sheet }

// The column of reading 0.
const left = 14
const eighths = [" ", "▁", "▂", "▃", "▄", "▅", "▆", "▇", "█"]

// Fills `height` rows: a title, a plot for each sample, and two rows for the axis.
pub fn draw(
  edit frame: Frame,
  top: Int,
  height: Int,
  sheet: Sheet,
  selection: Selection,
  measure: Measure,
  side: Side,
) {
  paint.rule(edit frame, top)
  frame.put(left - 1, top, " {measure.title}, of the collisions that pass the others ", paint.plain)
  first_height = (height - 3) / 2
  second_height = height - 3 - first_height
  draw_bars(edit frame, top + 1, first_height, sheet.first, selection, measure)
  draw_bars(edit frame, top + 1 + first_height, second_height, sheet.second, selection, measure)
  draw_axis(edit frame, top + height - 2, selection.limit(measure), side)
}

fn draw_bars(
  edit frame: Frame,
  top: Int,
  height: Int,
  series: Series,
  selection: Selection,
  measure: Measure,
) {
  bins = counts.histogram(series.sample, selection.others(measure), measure)
  tallest = bins.max() else panic("there's a bin for each reading")
  paint.right(edit frame, left - 2, top + height - 2, series.title, series.style)
  paint.right(edit frame, left - 2, top + height - 1, "max {series.label(tallest)}", paint.faint)

  limit = selection.limit(measure)
  for reading, count in bins {
    style = if limit.low <= reading <= limit.high { series.style } else { paint.rejected }
    size = bar_eighths(count, tallest, height)
    for level in 0..height {
      frame.put(
        left + reading,
        top + height - 1 - level,
        eighths[(size - 8 * level).clamp(0, 8)],
        style,
      )
    }
  }
}

// A plot's scale goes up to at least this, so that a few stray collisions don't look like a peak.
const min_scale = 5

// This rounds up, so even one collision shows. The top half row is left clear, to part the plots.
fn bar_eighths(count: Int, tallest: Int, height: Int) -> Int {
  (count * (8 * height - 4)).ceil_div(max(tallest, min_scale))
}

expect bar_eighths(0, 0, 3) == 0 and bar_eighths(1, 900, 3) == 1 and bar_eighths(900, 900, 3) == 20

fn draw_axis(edit frame: Frame, row: Int, limit: Limit, side: Side) {
  frame.put(left, row, "─".repeat(top_reading + 1), paint.faint)
  frame.put(left + Int(limit.low), row, "━".repeat(Int(limit.high - limit.low) + 1), paint.plain)

  // The brackets stand just outside the readings that are kept.
  frame.put(
    left + Int(limit.low) - 1,
    row,
    "[",
    if side is :lower { paint.cursor } else { paint.strong },
  )
  frame.put(
    left + Int(limit.high) + 1,
    row,
    "]",
    if side is :upper { paint.cursor } else { paint.strong },
  )
  for reading in 0..=top_reading by 15 {
    label = limit.measure.label(u8(reading))
    frame.put(left + reading - label.char_count() / 2, row + 1, label, paint.faint)
  }
}
