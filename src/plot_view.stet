// Draws how one measurement is spread among the collisions that pass the other rows, which is what
// the player needs to see to place that row's limits.
import extra/tui { Frame, Style }
import ./collision { Measure, top_reading }
import ./counts
import ./paint
import ./selection { Limit, Selection, Side }
import ./sheet { Series, Sheet }

// The column of reading 0.
const left = 14
const eighths = [" ", "▁", "▂", "▃", "▄", "▅", "▆", "▇", "█"]

// Fills `height` rows: a title, a plot for each sample, and two rows for the axis.
pub fn draw(
  edit frame: Frame,
  top: Int,
  height: Int,
  sheet: Sheet,
  selection: Selection,
  measure: Measure,
  side: Side,
) {
  paint.rule(edit frame, top)
  frame.put(left - 1, top, " {measure.title}, of the collisions that pass the others ", paint.plain)
  first = Panel.of(sheet.first, selection, measure, height: (height - 3) / 2)
  second = Panel.of(sheet.second, selection, measure, height: height - 3 - first.height)
  (first_scale, second_scale) = if sheet.has_one_scale {
    both = first.scale().shared_with(second.scale())
    (both, both)
  } else {
    (first.scale(), second.scale())
  }

  limit = selection.limit(measure)
  draw_bars(edit frame, top + 1, first, first_scale, limit)
  draw_bars(edit frame, top + 1 + first.height, second, second_scale, limit)
  draw_axis(edit frame, top + height - 2, limit, side)
}

// One sample's plot, with a count for each reading.
data Panel { series: Series, bins: List<Size>, height: Int }

fn Panel.of(series: Series, selection: Selection, measure: Measure, height: Int) -> Panel {
  Panel {
    series,
    bins: counts.histogram(series.sample, selection.others(measure), measure),
    height,
  }
}

fn Panel.tallest(self) -> Size { @bins.max() else panic("there's a bin for each reading") }

fn Panel.scale(self) -> Scale { Scale { amount: @series.amount(@tallest()), rows: @height } }

fn draw_bars(edit frame: Frame, top: Int, panel: Panel, scale: Scale, limit: Limit) {
  (series, bottom) = (panel.series, top + panel.height - 1)
  paint.right(edit frame, left - 2, bottom - 1, series.title, series.style)
  paint.right(edit frame, left - 2, bottom, "max {series.label(panel.tallest())}", paint.faint)

  for reading, count in panel.bins {
    style = if limit.low <= reading <= limit.high { series.style } else { paint.rejected }
    size = scale.bar_eighths(series.amount(count))
    for level in 0..panel.height {
      frame.put(left + reading, bottom - level, eighths[(size - 8 * level).clamp(0, 8)], style)
    }
  }
}

// A bar for `amount` takes up `rows`.
data Scale { amount: F64, rows: Int }

// The scale on which both plots fit. One of them may have a row more than the other.
fn Scale.shared_with(self, other: Scale) -> Scale {
  Scale { amount: max(@amount, other.amount), rows: min(@rows, other.rows) }
}

// A plot's scale goes up to at least this, so that a few stray collisions don't look like a peak.
const min_scale = 5.0

// This rounds up, so even one collision shows. The top half row is left clear, to part the plots.
fn Scale.bar_eighths(self, amount: F64) -> Int {
  (amount * F64(8 * @rows - 4) / max(@amount, min_scale)).ceil().to_int() else panic("it's finite")
}

expect Scale { amount: 0.0, rows: 3 }.bar_eighths(0.0) == 0
expect Scale { amount: 900.0, rows: 3 }.bar_eighths(1.0) == 1
expect Scale { amount: 900.0, rows: 3 }.bar_eighths(900.0) == 20

fn draw_axis(edit frame: Frame, row: Int, limit: Limit, side: Side) {
  frame.put(left, row, "─".repeat(top_reading + 1), paint.faint)
  frame.put(left + Int(limit.low), row, "━".repeat(Int(limit.high - limit.low) + 1), paint.plain)

  // The brackets stand just outside the readings that are kept.
  frame.put(
    left + Int(limit.low) - 1,
    row,
    "[",
    if side is :lower { paint.cursor } else { paint.strong },
  )
  frame.put(
    left + Int(limit.high) + 1,
    row,
    "]",
    if side is :upper { paint.cursor } else { paint.strong },
  )
  for reading in 0..=top_reading by 15 {
    label = limit.measure.label(u8(reading))
    frame.put(left + reading - label.char_count() / 2, row + 1, label, paint.faint)
  }
}
