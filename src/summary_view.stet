// Draws the lines below the table, which say what its counts add up to.
import extra/tui { Frame, Style }
import ./fair_test { FairTest }
import ./forecast { Forecast }
import ./paint
import ./sigma { Tenths }

// An open box has one more line for its fair test, and one for each warning.
pub const height = 2

pub fn warning_count(forecast: Forecast, tested: FairTest?) -> Int {
  [forecast.is_thin(), tested?.forecast.is_thin() else false].count(is_thin => is_thin)
}

pub fn draw_forecast(edit frame: Frame, top: Int, forecast: Forecast) {
  frame.put(3, top, "Forecast for the box: ", paint.plain)
  append_forecast(edit frame, forecast)
  draw_meter(edit frame, top + 1, forecast.promise())
  if forecast.warning() is some(warning) { frame.append("  {warning}", paint.warning) }
}

// `count` is the real collisions that have passed so far, with `uncounted` still to be tried.
pub fn draw_opening(
  edit frame: Frame,
  top: Int,
  forecast: Forecast,
  tested: FairTest?,
  count: Size,
  uncounted: Size,
) {
  frame.put(3, top, "The box has ", paint.plain)
  frame.append("{count.with_commas()}", Style { ..paint.real, bold: true })
  frame.append(". Forecast: ", paint.plain)
  frame.append("{with_uncertainty(forecast)} background", paint.background)
  frame.append(" + ", paint.plain)
  frame.append("{forecast.signal.to_fixed(1)} signal", paint.signal)
  draw_warning(edit frame, top + 2, "The forecast", forecast)
  if uncounted > 0 {
    frame.put(3, top + 1, "Counting, with {uncounted.with_commas()} to go…", paint.real)
  } else {
    draw_meter(edit frame, top + 1, forecast.apparent(count))
    frame.append("  if that background is right", paint.faint)
    draw_fair_test(edit frame, top + if forecast.is_thin() { 3 } else { 2 }, tested, count)
  }
}

fn draw_fair_test(edit frame: Frame, row: Int, tested: FairTest?, count: Size) {
  frame.put(3, row, "Fair forecast: ", paint.plain)
  fair = tested else return frame.append("untested", paint.warning)
  append_forecast(edit frame, fair.forecast)
  frame.append(". Fair σ: ", paint.plain)
  frame.append(sigma.label(fair.significance(count)), paint.strong)
  draw_warning(edit frame, row + 1, "The fair forecast", fair.forecast)
}

fn draw_warning(edit frame: Frame, row: Int, subject: Str, forecast: Forecast) {
  warning = forecast.warning() else return
  frame.put(3, row, "{subject} {warning}.", paint.warning)
}

pub fn draw_hindsight(edit frame: Frame, top: Int, reach: Tenths, is_frozen_table: Bool) {
  frame.put(
    3,
    top,
    "These are the box's collisions. Edits no longer change the score.",
    paint.plain,
  )
  draw_meter(edit frame, top + 1, reach)
  frame.append(
    "  true reach of {if is_frozen_table { "your frozen" } else { "this" }} table",
    paint.faint,
  )
}

fn append_forecast(edit frame: Frame, forecast: Forecast) {
  frame.append("{forecast.signal.to_fixed(1)} signal", paint.signal)
  frame.append(" over ", paint.plain)
  frame.append("{with_uncertainty(forecast)} background", paint.background)
}

fn with_uncertainty(forecast: Forecast) -> Text {
  "{forecast.background.to_fixed(1)} ± {forecast.uncertainty.to_fixed(1)}"
}

// A bar with four cells for each sigma, and marks at the bars for evidence and discovery.
fn draw_meter(edit frame: Frame, row: Int, tenths: Tenths) {
  style = if tenths >= sigma.discovery {
    paint.good
  } else if tenths >= sigma.evidence {
    paint.warning
  } else {
    paint.plain
  }

  frame.put(3, row, "{sigma.label(tenths).pad_end(6)} ", Style { ..style, bold: true })
  for cell in 1..=32 {
    needed = cell * 10 / 4
    mark = if needed == sigma.evidence { "3" } else if needed == sigma.discovery { "5" } else { "" }
    if tenths >= needed {
      frame.append(if mark.is_empty() { "█" } else { mark }, Style {
        ..style,
        reverse: not mark.is_empty(),
      })
    } else {
      frame.append(if mark.is_empty() { "·" } else { mark }, paint.faint)
    }
  }
}
