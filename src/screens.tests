// Checks the numbers on each screen against the plain model.
import ./app { App }
import ./collision { Collision, Measure }
import ./experiment { Experiment }
import ./game { Desk, Game }
import ./model
import ./notebook { Slot }
import ./player { Player, all_pages, dialog_lines, line_with, starting, table_of, tuned }
import ./selection { Limit, Selection }

test "each doubling tests the table on the new half alone" {
  var player = tuned(each(1, 2, 3))
  for half in [1, 2, 4, 8, 16] {
    screen = player.press("m")
    desk = player.app.game.desk
    (signal, background) = (desk.practice.signal, desk.practice.background)
    (box_signal, limits) = (desk.hunt.box_signal, desk.selection.limits)
    was = model.expected(box_signal, signal[..50 * half], background[..1000 * half], limits)
    fresh = model.expected(box_signal, signal[50 * half..], background[1000 * half..], limits)
    result = match model.passing(background[1000 * half..], limits) {
      1 => "The fresh {fresh.promise()} rests on 1 practice collision."
      support if support < 10 =>
        "The fresh {fresh.promise()} rests on {support} practice collisions."
      else => "On the fresh data alone, it gives {fresh.promise()}."
    }

    expect line_with(screen, "promised") == "Your table promised {was.promise()}. {result}"
  }
}

// The report that the rules call for, when this game's table was frozen after these hours. It was
// set before any of them were spent, so all but the free data is its test sample.
fn report_for(desk: Desk, truth: Experiment, hours: Int, is_claimed: Bool) -> List<Text> {
  Desk { hunt, practice, selection, .. } = desk
  (name, limits) = (hunt.theory.name, selection.limits)
  told = model.expected(hunt.box_signal, practice.signal, practice.background, limits)
  real = model.truly_expected(hunt, limits)
  count = F64(model.passing(truth.recorded, limits))
  evidence = model.tenths(count, real.background)
  evidence_label = model.sigmas(count, real.background)
  (headline, reason, award) = match (is_claimed, truth.has_particle) {
    (true, true) if evidence >= 30 => (
      "DISCOVERY! The {name} is real, and you saw it first.",
      "A discovery, with {evidence_label} of evidence",
      300 + 10 * evidence,
    )
    (true, true) => (
      "A LUCKY GUESS. The {name} is real, but your evidence was under 3σ.",
      "{evidence_label} of evidence",
      10 * max(evidence, 0),
    )
    (true, false) =>
      ("RETRACTED. There is no {name}. All that you saw was background.", "A false claim", -500)
    (false, true) =>
      ("SCOOPED. The {name} was there, and a rival lab has found it.", "A missed particle", 0)
    (false, false) => (
      "RULED OUT. There is no {name}, and you weren't fooled.",
      "A search that could have seen {real.promise()}",
      10 * model.tenths(real.signal + real.background, real.background),
    )
  }

  signal = model.passing(truth.signal, limits)
  background = model.passing(truth.background, limits)
  (fair_background, fair_promise, fair_sigma) = if hours == 0 {
    ("untested", "untested", "untested")
  } else {
    tested = practice.background[1000..]
    fair = model.expected(hunt.box_signal, practice.signal[50..], tested, limits)
    tenths = model.fair_tenths(signal + background, model.passing(tested, limits), F64(hours) / 4.0)
    (fair.background.to_fixed(1), fair.promise(), model.label(tenths))
  }

  par = model.truly_expected(hunt, hunt.par.limits)
  [
    headline,
    "Your table kept {signal} signal and {background.with_commas()} background from the box.",
    "practice said fair test the truth",
    "Background to expect {told.background.to_fixed(1)} {fair_background} {real.background.to_fixed(1)}",
    "Reach of your table (par is {par.promise()}) {told.promise()} {fair_promise} {real.promise()}",
    "Evidence in the box {model.sigmas(count, told.background)} {fair_sigma} {evidence_label}",
    "{reason} {if award > 0 { "+" } else { "" }}{award}",
    "{hours} {if hours == 1 { "hour" } else { "hours" }} of computing {-10 * hours}",
    "Score {award - 10 * hours}",
    "Enter look inside the box b notebook n next hunt q quit",
  ]
}

fn expect_true_report(take player: Player, doublings: Int, is_claimed: Bool) {
  _ = player.press("m".repeat(doublings))
  frozen = player.app.game.desk
  screen = player.press("oy\r{if is_claimed { "c" } else { "w" }}")
  :judged(_, verdict) = player.app.game.desk.stage else panic("it's judged")
  expected = report_for(frozen, verdict.truth, hours: 2.pow(doublings) - 1, is_claimed)
  expect dialog_lines(screen) == expected
  expect dialog_lines(player.press("\rLLjx\tHHr")) == expected
}

test "the report is true in every outcome, and stays so after edits in hindsight" {
  var player = Player.with_box(each(true, false))
  if each(true, false) { player.load_par() }
  expect_true_report(player, doublings: each(0, 1, 2), is_claimed: each(true, false))
}

test "the report is true of any hunt" (seed: u32, limit: Limit, is_claimed: Bool) {
  var player = tuned(seed)
  player.app.load(player.app.game.desk.selection.replacing(limit))
  expect_true_report(player, doublings: 1, is_claimed)
}

// A sample, and how the screen should write a count from it.
data Column { title: Text, sample: List<Collision>, scale: F64? = none }

fn Column.label(self, count: Int) -> Text {
  scale = @scale else return count.with_commas()
  "~{((F64(count) * scale).round().to_int() else panic("it's finite")).with_commas()}"
}

fn Column.passing(self, limits: [Limit]) -> Text { @label(model.passing(@sample, limits)) }

fn sorted_columns(signal: [Collision], background: [Collision]) -> (Column, Column) {
  (Column { title: "signal", sample: signal }, Column { title: "backgr.", sample: background })
}

fn expect_samples(screen: Str, app: App, columns: (Column, Column)) {
  (first, second) = columns
  limits = app.game.desk.selection.limits
  expect line_with(screen, " from ")
    == "from to {first.title} {second.title} {first.title} {second.title}"
  for limit in limits {
    measure = limit.measure
    others = limits.filter(other => other != limit)
    expect line_with(screen, measure.title).trim_prefix("▸ ")
      == "{measure.title} {measure.label(limit.low)} {measure.label(limit.high)} "
        + "{first.passing([limit])} {second.passing([limit])} {first.passing(others)} {second.passing(others)}"
  }

  expect line_with(screen, "Pass every row")
    == "Pass every row {first.passing(limits)} {second.passing(limits)}"

  // On 24 rows, these are the lines that the two plots have. An open box's warnings each take one.
  warnings = screen.count("rests on")
  (top, middle, end) = match app.game.desk.stage {
    :sealed => (13, 16, 19)
    :opened(_) => (14 + warnings, 17 + warnings / 2, 20)
    :judged(_, _) => (13, 16, 20)
  }

  // While the player decides, both plots are on one scale, by which the tallest bar of either would
  // fill the shorter plot.
  (first_peak, second_peak) = (first.peak(app), second.peak(app))
  (first_scale, second_scale) = if app.game.desk.stage is :opened(_) {
    both = (max(first_peak, second_peak), min(middle - top, end - middle))
    (both, both)
  } else {
    ((first_peak, middle - top), (second_peak, end - middle))
  }

  expect_plot(screen.lines()[top..middle], app, first, first_scale)
  expect_plot(screen.lines()[middle..end], app, second, second_scale)
}

fn Column.bins(self, app: App) -> List<Int> {
  others = app.game.desk.selection.limits.filter(limit => limit.measure != app.measure)
  var bins = List.filled(61, 0)
  for event in @sample {
    bins[event.readings[Int(app.measure)]] += model.passing([event], others)
  }

  bins
}

fn Column.tallest(self, app: App) -> Int { @bins(app).max() else panic("there are bins") }

// A count in eighths of a collision, which is the least that a practice collision stands for.
fn Column.weighed(self, count: Int) -> Int {
  count * ((8.0 * (@scale else 1.0)).to_int() else panic("it's finite"))
}

fn Column.peak(self, app: App) -> Int { @weighed(@tallest(app)) }

// The height of the bar at each reading, in eighths of a row.
fn bar_heights(lines: [Str]) -> List<Int> {
  blocks = " ▁▂▃▄▅▆▇█".char_list()
  rows = lines.map(line => line.pad_end(80).char_list())
  List.filled_by(
    61,
    reading => rows.sum(row => blocks.find(row[14 + reading]) else panic("it isn't part of a bar")),
  )
}

fn expect_plot(lines: [Str], app: App, column: Column, scale: (Int, Int)) {
  (peak, rows) = scale
  expect lines[lines.size - 1].first_bytes(13).trim() == "max {column.label(column.tallest(app))}"
  expect bar_heights(lines) == column.bins(app)
    .map(count => (column.weighed(count) * (8 * rows - 4)).ceil_div(max(peak, 8 * 5)))
}

// Checks the table, the plots and the summary, sealed, open and judged.
fn expect_true_screens(take player: Player) {
  Desk { hunt, practice, selection, .. } = copy player.app.game.desk
  told = model.expected(hunt.box_signal, practice.signal, practice.background, selection.limits)
  signal = "{told.signal.to_fixed(1)} signal"
  background = "{told.background.to_fixed(1)} ± {told.uncertainty.to_fixed(1)} background"
  support = model.passing(practice.background, selection.limits)

  tuning = player.press("")
  expect_samples(tuning, player.app, sorted_columns(practice.signal, practice.background))
  expect line_with(tuning, "Forecast") == "Forecast for the box: {signal} over {background}"
  expect line_with(tuning, "σ").starts_with("{told.promise()} ")
  expect tuning.contains("rests on {support} practice") == (support < 10)
  expect player.press("o").contains("Your table promises {told.promise()}.")

  opened = player.press("y\r")
  :opened(opening) = player.app.game.desk.stage else panic("it's open")
  count = model.passing(opening.recorded, selection.limits)
  expect_samples(
    opened,
    player.app,
    (
      Column { title: "real", sample: opening.recorded },
      Column {
        title: "backgr.",
        sample: practice.background,
        scale: 4000.0 / F64(practice.background.size),
      },
    ),
  )
  expect line_with(opened, "Forecast")
    == "The box has {count.with_commas()}. Forecast: {background} + {signal}"
  expect line_with(opened, "σ").starts_with("{model.sigmas(F64(count), told.background)} ")

  hindsight = player.press("w\rL")
  :judged(_, verdict) = player.app.game.desk.stage else panic("it's judged")
  expect_samples(
    hindsight,
    player.app,
    sorted_columns(verdict.truth.signal, verdict.truth.background),
  )
  reach = model.truly_expected(hunt, player.app.game.desk.selection.limits).promise()
  expect line_with(hindsight, "σ").starts_with("{reach} ")
}

test "every count and bar is true at each stage, whichever row is picked" {
  var player = Player.with_box(true)
  player.load_par()
  row = each(0..6)
  _ = player.press("{"m".repeat(row % 4)}{"j".repeat(row)}l")
  expect_true_screens(player)
}

test "every count and bar is true of any hunt" (seed: u32, a: Limit, b: Limit, row: Measure) {
  var player = starting(seed)
  _ = player.press("j".repeat(Int(row)))
  player.app.load(table_of([a, b]))
  expect_true_screens(player)
}

test "while the player decides, the larger amount never has the shorter bar, in a window of any height" {
  var player = tuned(2)
  rows = each(24, 25, 34)
  player.session.resize((80, rows))
  screen = player.press("{"m".repeat(each(0, 3))}oy\r")
  desk = player.app.game.desk
  :opened(opening) = desk.stage else panic("it's open")
  real = Column { title: "real", sample: opening.recorded }.bins(player.app)
  expected = Column { title: "backgr.", sample: desk.practice.background }.bins(player.app)

  top = 14 + screen.count("rests on")
  middle = top + (rows - 4 - top) / 2
  real_bars = bar_heights(screen.lines()[top..middle])
  expected_bars = bar_heights(screen.lines()[middle..rows - 4])
  expect real_bars.max() != expected_bars.max()
  for a in 0..61 {
    for b in 0..61 {
      excess = real[a] * desk.practice.background.size - expected[b] * 4000
      if excess >= 0 { expect real_bars[a] >= expected_bars[b] }
      if excess <= 0 { expect real_bars[a] <= expected_bars[b] }
    }
  }
}

// A page as the rules have it. It's handed a copy of each collision that's bought.
data PlainPage {
  selection: Selection,
  signal: List<Collision> = [],
  background: List<Collision> = [],
}

fn PlainPage.fair(self, desk: Desk) -> model.Expected {
  model.expected(desk.hunt.box_signal, @signal, @background, @selection.limits)
}

// The page's line in the notebook, after its number.
fn PlainPage.line(self, desk: Desk) -> Text {
  (hunt, practice, limits) = (desk.hunt, desk.practice, @selection.limits)
  told = model.expected(hunt.box_signal, practice.signal, practice.background, limits)
  tested = if @signal.is_empty() {
    "untested"
  } else {
    "{out_of(@signal, limits)} {out_of(@background, limits)} "
      + "{@fair(desk).promise()}{mark(@background, limits)}"
  }

  reach = if desk.stage is :judged(_, _) {
    " {model.truly_expected(hunt, limits).promise()}"
  } else {
    ""
  }

  "{told.promise()}{mark(practice.background, limits)} {tested}{reach}"
}

fn mark(background: [Collision], limits: [Limit]) -> Str {
  if model.passing(background, limits) < 10 { "?" } else { "" }
}

fn out_of(sample: [Collision], limits: [Limit]) -> Text {
  "{model.passing(sample, limits).with_commas()} of {sample.size.with_commas()}"
}

fn save_plainly(edit pages: List<PlainPage?>, selection: Selection) {
  if pages.any(page => page?.selection == selection) { return }
  if pages.find_where(page => page is none) is some(free) { pages[free] = PlainPage { selection } }
}

fn expect_true_notebook(edit player: Player, pages: [PlainPage?]) {
  lines = all_pages(edit player)
  desk = player.app.game.desk
  expect lines == List.filled_by(9, at => "{at + 1} {pages[at]?.line(desk) else "empty"}")
}

// With so few tables and pages, steps often come back to the same ones.
type Near = Slot where it < 3
type Step = tighten | loosen | save | buy | delete(Near) | load(Near) | undo
type Steps = List<Step> where it.size <= 12

test "the notebook and the fair test agree with plain pages, whatever the player does" (
  seed: u32,
  steps: Steps,
) {
  var player = tuned(seed), pages = List<PlainPage?>.filled(9, none)

  // The table and the pages before each step. The first step loaded the par table.
  var past: List<(Selection, List<PlainPage?>)> = [(Selection.new(), copy pages)]
  for step in steps {
    (was, had) = (copy player.app.game.desk, copy pages)
    _ = player.press(match step {
      :tighten => "l"
      :loosen => "h"
      :save => "s"
      :buy => "m"
      :undo => "u"
      :delete(slot) => "b{"j".repeat(slot)}db"
      :load(slot) => "b{"j".repeat(slot)}\r{if pages[slot] is none { "b" } else { "" }}"
    })

    now = player.app.game.desk
    match step {
      :tighten | :loosen => {}
      :save => save_plainly(edit pages, was.selection)
      :buy => if was.practice.hours_spent < 31 {
        save_plainly(edit pages, was.selection)
        for edit kept in pages {
          if edit kept is some(page) {
            page.signal.extend(now.practice.signal[was.practice.signal.size..])
            page.background.extend(now.practice.background[was.practice.background.size..])
          }
        }
      }
      :delete(slot) => pages[slot] = none
      :load(slot) => expect now.selection == (pages[slot]?.selection else was.selection)
      :undo => if past.pop() is some((selection, earlier_pages)) {
        expect now.selection == selection
        pages = copy earlier_pages
      } else {
        expect now.selection == was.selection
      }
    }

    if now.practice.hours_spent != was.practice.hours_spent {
      past.clear()
    } else if step is not :undo and (now.selection != was.selection or pages != had) {
      past.push((was.selection, had))
    }
  }

  expect_true_notebook(edit player, pages)
  desk = copy player.app.game.desk
  tested = pages
    .filter_map(page => page)
    .first_where(page => page.selection == desk.selection and not page.signal.is_empty())
  (question, opened) = (player.press("o"), player.press("y\r"))
  if tested is some(page) {
    fair = page.fair(desk)
    :opened(opening) = player.app.game.desk.stage else panic("it's open")
    tenths = model.fair_tenths(
      model.passing(opening.recorded, desk.selection.limits),
      model.passing(page.background, desk.selection.limits),
      F64(page.background.size) / 4000.0,
    )
    expect question.contains("Its fair promise is {fair.promise()}.")
    expect line_with(opened, "Fair")
      == "Fair forecast: {fair.signal.to_fixed(1)} signal over {fair.background.to_fixed(1)} "
        + "± {fair.uncertainty.to_fixed(1)} background. Fair σ: {model.label(tenths)}"
  } else {
    expect question.contains("is untested") and opened.contains("Fair forecast: untested")
  }

  expect_true_notebook(edit player, pages)
  _ = player.press("w\r")
  expect_true_notebook(edit player, pages)
}
