// Checks the table, its plots and its summary against the plain model.
import ./app { App }
import ./collision { Collision, Measure }
import ./desk { Desk }
import ./model
import ./player { Player, line_with, starting, table_of, tuned }
import ./selection { Limit }

// A sample, and how the screen should write a count from it.
data Column { title: Text, sample: List<Collision>, scale: F64? = none }

fn Column.label(self, count: Int) -> Text {
  scale = @scale else return count.with_commas()
  "~{((F64(count) * scale).round().to_int() else panic("it's finite")).with_commas()}"
}

fn Column.passing(self, limits: [Limit]) -> Text { @label(model.passing(@sample, limits)) }

fn sorted_columns(signal: [Collision], background: [Collision]) -> (Column, Column) {
  (Column { title: "signal", sample: signal }, Column { title: "backgr.", sample: background })
}

fn expect_samples(screen: Str, app: App, columns: (Column, Column)) {
  (first, second) = columns
  limits = app.game.desk.selection.limits
  expect line_with(screen, " from ")
    == "from to {first.title} {second.title} {first.title} {second.title}"
  for limit in limits {
    measure = limit.measure
    others = limits.filter(other => other != limit)
    expect line_with(screen, measure.title).trim_prefix("▸ ")
      == "{measure.title} {measure.label(limit.low)} {measure.label(limit.high)} "
        + "{first.passing([limit])} {second.passing([limit])} {first.passing(others)} {second.passing(others)}"
  }

  expect line_with(screen, "Pass every row")
    == "Pass every row {first.passing(limits)} {second.passing(limits)}"

  // On 24 rows, these are the lines that the two plots have. An open box's warnings each take one.
  warnings = screen.count("rests on")
  (top, middle, end) = match app.game.desk.stage {
    :sealed => (13, 16, 19)
    :opened(_) => (14 + warnings, 17 + warnings / 2, 20)
    :judged(_, _) => (13, 16, 20)
  }

  // While the player decides, both plots are on one scale, by which the tallest bar of either would
  // fill the shorter plot.
  (first_peak, second_peak) = (first.peak(app), second.peak(app))
  (first_scale, second_scale) = if app.game.desk.stage is :opened(_) {
    both = (max(first_peak, second_peak), min(middle - top, end - middle))
    (both, both)
  } else {
    ((first_peak, middle - top), (second_peak, end - middle))
  }

  expect_plot(screen.lines()[top..middle], app, first, first_scale)
  expect_plot(screen.lines()[middle..end], app, second, second_scale)
}

fn Column.bins(self, app: App) -> List<Int> {
  others = app.game.desk.selection.limits.filter(limit => limit.measure != app.measure)
  var bins = List.filled(61, 0)
  for event in @sample {
    bins[event.readings[Int(app.measure)]] += model.passing([event], others)
  }

  bins
}

fn Column.tallest(self, app: App) -> Int { @bins(app).max() else panic("there are bins") }

// A count in eighths of a collision, which is the least that a practice collision stands for.
fn Column.weighed(self, count: Int) -> Int {
  count * ((8.0 * (@scale else 1.0)).to_int() else panic("it's finite"))
}

fn Column.peak(self, app: App) -> Int { @weighed(@tallest(app)) }

// The height of the bar at each reading, in eighths of a row.
fn bar_heights(lines: [Str]) -> List<Int> {
  blocks = " ▁▂▃▄▅▆▇█".char_list()
  rows = lines.map(line => line.pad_end(80).char_list())
  List.filled_by(
    61,
    reading => rows.sum(row => blocks.find(row[14 + reading]) else panic("it isn't part of a bar")),
  )
}

fn expect_plot(lines: [Str], app: App, column: Column, scale: (Int, Int)) {
  (peak, rows) = scale
  expect lines[lines.size - 1].first_bytes(13).trim() == "max {column.label(column.tallest(app))}"
  expect bar_heights(lines) == column.bins(app)
    .map(count => (column.weighed(count) * (8 * rows - 4)).ceil_div(max(peak, 8 * 5)))
}

// Checks the table, the plots and the summary, sealed, open and judged.
fn expect_true_screens(take player: Player) {
  Desk { hunt, practice, selection, .. } = copy player.app.game.desk
  told = model.expected(hunt.box_signal, practice.signal, practice.background, selection.limits)
  signal = "{told.signal.to_fixed(1)} signal"
  background = "{told.background.to_fixed(1)} ± {told.uncertainty.to_fixed(1)} background"
  support = model.passing(practice.background, selection.limits)

  tuning = player.press("")
  expect_samples(tuning, player.app, sorted_columns(practice.signal, practice.background))
  expect line_with(tuning, "Forecast") == "Forecast for the box: {signal} over {background}"
  expect line_with(tuning, "σ").starts_with("{told.promise()} ")
  expect tuning.contains("rests on {support} practice") == (support < 10)
  expect player.press("o").contains("Your table promises {told.promise()}.")

  opened = player.press("y\r")
  :opened(opening) = player.app.game.desk.stage else panic("it's open")
  count = model.passing(opening.recorded, selection.limits)
  expect_samples(
    opened,
    player.app,
    (
      Column { title: "real", sample: opening.recorded },
      Column {
        title: "backgr.",
        sample: practice.background,
        scale: 4000.0 / F64(practice.background.size),
      },
    ),
  )
  expect line_with(opened, "Forecast")
    == "The box has {count.with_commas()}. Forecast: {background} + {signal}"
  expect line_with(opened, "σ").starts_with("{model.sigmas(F64(count), told.background)} ")

  hindsight = player.press("w\rL")
  :judged(_, verdict) = player.app.game.desk.stage else panic("it's judged")
  expect_samples(
    hindsight,
    player.app,
    sorted_columns(verdict.truth.signal, verdict.truth.background),
  )
  reach = model.truly_expected(hunt, player.app.game.desk.selection.limits).promise()
  expect line_with(hindsight, "σ").starts_with("{reach} ")
}

test "every count and bar is true at each stage, whichever row is picked" {
  var player = Player.with_box(true)
  player.load_par()
  row = each(0..6)
  _ = player.press("{"m".repeat(row % 4)}{"j".repeat(row)}l")
  expect_true_screens(player)
}

test "every count and bar is true of any hunt" (seed: u32, a: Limit, b: Limit, row: Measure) {
  var player = starting(seed)
  _ = player.press("j".repeat(Int(row)))
  player.app.load(table_of([a, b]))
  expect_true_screens(player)
}

test "while the player decides, the larger amount never has the shorter bar, in a window of any height" {
  var player = tuned(2)
  rows = each(24, 25, 34)
  player.session.resize((80, rows))
  screen = player.press("{"m".repeat(each(0, 3))}oy\r")
  desk = player.app.game.desk
  :opened(opening) = desk.stage else panic("it's open")
  real = Column { title: "real", sample: opening.recorded }.bins(player.app)
  expected = Column { title: "backgr.", sample: desk.practice.background }.bins(player.app)

  top = 14 + screen.count("rests on")
  middle = top + (rows - 4 - top) / 2
  real_bars = bar_heights(screen.lines()[top..middle])
  expected_bars = bar_heights(screen.lines()[middle..rows - 4])
  expect real_bars.max() != expected_bars.max()
  for a in 0..61 {
    for b in 0..61 {
      excess = real[a] * desk.practice.background.size - expected[b] * 4000
      if excess >= 0 { expect real_bars[a] >= expected_bars[b] }
      if excess <= 0 { expect real_bars[a] <= expected_bars[b] }
    }
  }
}
