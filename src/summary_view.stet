// The lines below the table, which say what its counts add up to. The plot starts after the last of
// them, however many there are.
import extra/tui { Frame, Run, Style }
import ./fair_test { FairTest }
import ./forecast { Forecast }
import ./paint
import ./sigma { Tenths }

pub data Line { runs: List<Run>, has_warning: Bool = false }

pub fn draw(edit frame: Frame, top: Int, lines: [Line], is_behind_dialog: Bool) {
  // A dialog could cover a warning and leave its forecast showing.
  if is_behind_dialog and lines.any(line => line.has_warning) { return }
  for at, line in lines { frame.put_row(3, top + at, line.runs) }
}

pub fn of_forecast(forecast: Forecast) -> List<Line> {
  var meter = Line { runs: meter_runs(forecast.promise()) }
  if forecast.warning() is some(warning) {
    meter.runs.push(run("  {warning}", paint.warning))
    meter.has_warning = true
  }

  [Line { runs: [run("Forecast for the box: ")] + forecast_runs(forecast) }, meter]
}

// `count` is the real collisions that have passed so far, with `uncounted` still to be tried.
pub fn of_opening(
  forecast: Forecast,
  tested: FairTest?,
  count: Size,
  uncounted: Size,
) -> List<Line> {
  totals = [
    run("The box has "),
    run(count.with_commas(), Style { ..paint.real, bold: true }),
    run(". Forecast: "),
    background_run(forecast),
    run(" + "),
    signal_run(forecast),
  ]
  progress: List<Run> = if uncounted > 0 {
    [run("Counting, with {uncounted.with_commas()} to go…", paint.real)]
  } else {
    meter_runs(forecast.apparent(count)) + [run("  if that background is right", paint.faint)]
  }

  // Until the count is done these are blank, but keep their rows so that the plot doesn't move.
  var fair = fair_lines(tested, count)
  if uncounted > 0 {
    for edit line in fair { line.runs.clear() }
  }

  [Line { runs: totals }, Line { runs: progress }] + warning_lines("The forecast", forecast) + fair
}

fn fair_lines(tested: FairTest?, count: Size) -> List<Line> {
  title = run("Fair forecast: ")
  fair = tested else return [Line { runs: [title, run("untested", paint.warning)] }]
  figure = [run(". Fair σ: "), run(sigma.label(fair.significance(count)), paint.strong)]
  [Line { runs: [title] + forecast_runs(fair.forecast) + figure }]
    + warning_lines("The fair forecast", fair.forecast)
}

// One line if the forecast is thin, and otherwise none.
fn warning_lines(subject: Str, forecast: Forecast) -> List<Line> {
  warning = forecast.warning() else return []
  [Line { runs: [run("{subject} {warning}.", paint.warning)], has_warning: true }]
}

pub fn of_hindsight(reach: Tenths, is_frozen_table: Bool) -> List<Line> {
  which = if is_frozen_table { "your frozen" } else { "this" }
  [
    Line { runs: [run("These are the box's collisions. Edits no longer change the score.")] },
    Line { runs: meter_runs(reach) + [run("  true reach of {which} table", paint.faint)] },
  ]
}

fn run(take text: Text, style: Style = paint.plain) -> Run { Run { text, style } }

fn forecast_runs(forecast: Forecast) -> List<Run> {
  [signal_run(forecast), run(" over "), background_run(forecast)]
}

fn signal_run(forecast: Forecast) -> Run {
  run("{forecast.signal.to_fixed(1)} signal", paint.signal)
}

fn background_run(forecast: Forecast) -> Run {
  (size, uncertainty) = (forecast.background.to_fixed(1), forecast.uncertainty.to_fixed(1))
  run("{size} ± {uncertainty} background", paint.background)
}

// A bar with four cells for each sigma, and marks at the bars for evidence and discovery.
fn meter_runs(tenths: Tenths) -> List<Run> {
  style = if tenths >= sigma.discovery {
    paint.good
  } else if tenths >= sigma.evidence {
    paint.warning
  } else {
    paint.plain
  }

  var runs: List<Run> = [run("{sigma.label(tenths).pad_end(6)} ", Style { ..style, bold: true })]
  for cell in 1..=32 {
    needed = cell * 10 / 4
    mark = if needed == sigma.evidence { "3" } else if needed == sigma.discovery { "5" } else { "" }
    (text, cell_style) = if tenths >= needed {
      (if mark.is_empty() { "█" } else { mark }, Style { ..style, reverse: not mark.is_empty() })
    } else {
      (if mark.is_empty() { "·" } else { mark }, paint.faint)
    }

    // A few long runs are quicker to make and draw than one for each cell.
    if runs[runs.size - 1].style != cell_style { runs.push(run("", cell_style)) }
    runs[runs.size - 1].text.add(text)
  }

  runs
}
