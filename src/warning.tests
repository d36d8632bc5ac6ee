// A forecast or a promise is thin if it rests on fewer than ten practice background collisions.
import ./desk { Desk }
import ./model
import ./notebook { Page }
import ./player {
  Player, dialog_lines, line_with, pages, screen_after, starting, table_a, table_b, table_c,
  table_d, tuned, with_full_notebook,
}

const legend = "? marks a promise that rests on fewer than ten practice collisions."

// Each line that has a warning, without any border around it.
fn warnings(screen: Str) -> List<Text> {
  screen.lines()
    .filter(line => line.contains("rests on"))
    .map(line => Text((line.split_text("│").get(1) else line).trim()))
}

test "a forecast that rests on little says so" {
  expect not screen_after("").contains("rests on")
  expect screen_after("{"L".repeat(12)}j{"L".repeat(12)}")
    .contains("rests on 0 practice collisions")
}

test "a fair promise that rests on little says so" {
  var player = starting(4, table_a)
  screen = player.press("mo")
  expect screen.contains("Its fair promise is 6.4σ.")
  expect screen.contains("That rests on 3 practice collisions.")
}

test "the question before opening warns of a table that's unsaved, or saved and untested" {
  var player = starting(4, table_a)
  screen = player.press(each("o", "so", "mlso", "mlo"))
  expect screen.contains("This table is untested") and not screen.contains("fair promise")
}

test "a thin forecast keeps its warning from the question to the decision" {
  (start, warning) = each(
    (starting(4, table_a), "rests on 1 practice collision."),
    (starting(10, table_b), "rests on 9 practice collisions."),
  )
  var player = start
  question = player.press("o")
  expect warnings(question) == ["That promise {warning}"] and question.contains("is untested")

  counting = player.press("y")
  expect counting.contains("Counting") and warnings(counting) == ["The forecast {warning}"]
  expect warnings(player.press("\r")) == ["The forecast {warning}"]
}

test "the warning stands beside the figures that a false claim would go by" {
  var player = starting(4, table_a)
  expect player.press("o").contains("Your table promises 9.3σ.")
  screen = player.press("y\r")
  expect screen.contains("The box has 17. Forecast: 4.0 ± 4.0 background")
  expect line_with(screen, "if that background is right").starts_with("4.8σ ")
  expect screen.contains("rests on 1 practice collision")
}

test "the forecast and the fair forecast each get their own warning" {
  var player = starting(26, table_d)
  expect warnings(player.press("mo")) == [
    "That promise rests on 4 practice collisions.",
    "That rests on 0 practice collisions.",
    "Your table promised 4.4σ. The fresh 9.3σ rests on 0 practice collisions.",
  ]

  screen = player.press("y\r")
  expect warnings(screen) == [
    "The forecast rests on 4 practice collisions.",
    "The fair forecast rests on 0 practice collisions.",
  ]
  expect screen.contains("The box has 8.") and screen.contains("Fair σ: 1.9σ")

  report = player.press("w")
  expect dialog_lines(report).has("Score 470") and warnings(report).is_empty()
}

test "a forecast that rests on exactly ten has no warning, though its fair forecast does" {
  var player = starting(2, table_c)
  expect warnings(player.press("mo")) == [
    "That rests on 3 practice collisions.",
    "Your table promised 5.1σ. The fresh 5.3σ rests on 3 practice collisions.",
  ]
  expect warnings(player.press("y\r")) == ["The fair forecast rests on 3 practice collisions."]
}

test "m says what a thin figure for the fresh data rests on" {
  var player = starting(26, table_d)
  expect line_with(player.press("m"), "promised")
    == "Your table promised 4.4σ. The fresh 9.3σ rests on 0 practice collisions."
}

test "the notebook marks each thin promise at every stage, and says what the mark means" {
  (keys, reach) = each(("m", ""), ("moy", ""), ("moy\r", ""), ("moy\rw", " 4.8σ"))
  var player = starting(26, table_d)
  _ = player.press(keys)
  [page] = pages(edit player) else panic("there's one page")
  expect page.starts_with("1 6.0σ? ") and page.ends_with(" 0 of 1,000 9.3σ?{reach}")
  expect dialog_lines(player.press("b")).has(legend)
  expect dialog_lines(player.press("j")).has(legend)
}

test "a mark leaves the figures lined up" {
  var player = starting(4, table_a)
  lines = player.press("skxkxmb").lines().filter(line => line.contains(" of 50 "))
  expect lines[0].contains("σ? ") and not lines[1].contains("?")
  ends = lines.map(line => line.split_text("σ").list()[..2].map(part => part.char_count()))
  expect ends[0] == ends[1]
}

test "the notebook doesn't mark a promise that rests on exactly ten" {
  var player = starting(2, table_c)
  _ = player.press("m")
  [page] = pages(edit player) else panic("there's one page")
  expect page.starts_with("1 5.1σ ") and page.ends_with(" 3 of 1,000 5.3σ?")
}

test "the notebook marks a promise that rests on eight, though its page is untested" {
  var player = starting(4, table_a)
  expect line_with(player.press("jjxs"), "Pass every row") == "Pass every row 35 8"
  expect pages(edit player) == ["1 5.1σ? untested"]
}

test "with exactly ten in the fresh data, there's no warning or mark anywhere" {
  var player = starting(7, table_b)
  expect line_with(player.press("m"), "Pass every row").ends_with(" 17")
  expect pages(edit player)[0].contains(" 10 of 1,000 ")
  for keys in ["", "b", "bo", "y", "\r", "b", "bw", "b"] {
    screen = player.press(keys)
    expect warnings(screen).is_empty() and not screen.contains("σ?")
  }
}

test "m's question never covers a warning and leaves its forecast showing" {
  var player = with_full_notebook(4)
  player.app.load(table_a)
  player.session.resize((80, each(24..40)))
  expect player.press("m").contains("Buy more data?")
  expect_warned(edit player)
}

test "the help never covers a warning and leaves its forecast showing, in a tall window" {
  var player = starting(4, table_a)
  player.session.resize((80, each(42..52)))
  screen = player.press(each("?", "oy\r?"))
  expect screen.contains("4.0 ± 4.0") == screen.contains("rests on 1 practice collision")
}

test "in a large window, the forecast shows above the help unless it has a warning" {
  var clear = starting(4), thin = starting(4, table_a)
  clear.session.resize((120, 50))
  thin.session.resize((120, 50))
  shown = clear.press("?").lines()[10..12].map(line => Text(line.trim()))
  expect shown[0] == "Forecast for the box: 47.0 signal over 4000.0 ± 4.0 background"
  expect shown[1].starts_with("0.7σ ")

  before = thin.press("")
  expect before.lines()[10].contains("Forecast") and before.lines()[11].contains("rests on 1")
  expect thin.press("?").lines()[10..12].all(line => line.is_blank())
  expect thin.press("?") == before
}

// What a figure is about: the table on all the data, its fair test, or the half that m last bought.
type Subject = own | fair | fresh

// Every line that has a forecast or a σ must be listed here, so a new one can't go unchecked.
fn subject_of(line: Str) -> Subject? {
  has_sigma = line.words().any(word => word.cut_text("σ") is (number, some(_)) and number.has('.'))
  if not has_sigma and not line.contains("±") { return none }
  if ["Fair forecast:", "Its fair promise"].any(text => line.contains(text)) { return :fair }
  if line.contains("Your table promised") { return :fresh }

  // The last two are the meter, with its mark at 3σ.
  if ["Forecast", "Your table promises", "·3", "█3"].any(text => line.contains(text)) {
    return :own
  }

  panic("what does this rest on? {line}")
}

fn test_support(desk: Desk, page: Page) -> Int {
  model.passing(desk.practice.background[1000 * (1 + page.saved_at)..], page.selection.limits)
}

fn support(desk: Desk, subject: Subject) -> Int {
  (background, limits) = (desk.practice.background, desk.selection.limits)
  match subject {
    :own => model.passing(background, limits)
    :fresh => model.passing(background[background.size / 2..], limits)
    :fair => {
      kept = desk.notebook.pages.filter_map(page => page)
      [page] = kept.filter(page => page.selection == desk.selection) else panic("it has a page")
      test_support(desk, page)
    }
  }
}

// A warning is taken to be about the nearest figure before it, as a reader would take it.
fn expect_true_warnings(screen: Str, desk: Desk) {
  var due = Set<(Subject, Int)>(), given = Set<(Subject, Int)>(), latest: Subject? = none
  for line in screen.lines() {
    if subject_of(line) is some(subject) {
      latest = subject
      if support(desk, subject) < 10 { due.add((subject, support(desk, subject))) }
    }

    if line.cut_text("rests on ") is (_, some(rest)) {
      (number, some(noun)) = rest.cut(' ') else panic("a warning is cut off: {line}")
      count = number.to_int() else panic("a warning has no count: {line}")
      expect noun.starts_with(if count == 1 { "practice collision" } else { "practice collisions" })
      given.add((latest else panic("a warning is about nothing: {line}"), count))
    }
  }

  expect given == due and not screen.contains("σ?")
}

fn expect_true_marks(screen: Str, desk: Desk) {
  lines = dialog_lines(screen)
  var promises = 0
  for slot, kept in desk.notebook.pages {
    page = kept else continue
    var due: List<Bool> = [model.passing(desk.practice.background, page.selection.limits) < 10]
    if page.saved_at < desk.practice.hours_spent { due.push(test_support(desk, page) < 10) }
    shown = lines[2 + slot].words().filter(word => word.contains("σ"))
    expect shown.map(word => word.ends_with("σ?")) == due
    promises += due.size
  }

  expect screen.count("σ") == promises and not screen.contains("±")
  expect warnings(screen) == if screen.contains("σ?") { [legend] } else { [] }
}

fn expect_warned(edit player: Player) {
  screen = player.press("")
  desk = player.app.game.desk
  if desk.stage is :judged(_, _) { return }
  if screen.contains("test background") {
    expect_true_marks(screen, desk)
  } else {
    expect_true_warnings(screen, desk)
  }
}

table Move | keys: Str {
  tighten  | "l"
  loosen   | "H"
  clear    | "xj"
  save     | "s"
  buy      | "m"
  undo     | "u"
}

type Moves = List<Move> where it.size <= 6

test "before the verdict, each screen warns of just the thin figures that it gives" (
  seed: u32,
  moves: Moves,
  rows: u8,
) {
  set_time_limit(120s)

  // The par table passes about ten of the first few thousand, so there are figures on both sides.
  var player = tuned(seed)
  player.session.resize((80, 24 + Int(rows) % 32))
  for move in moves {
    _ = player.press(move.keys)
    expect_warned(edit player)
  }

  // At each stage, try every key that the screen listens for, including any that's added later.
  for keys in ["", "m", "o", "y", "\r"] {
    _ = player.press(keys)
    expect_warned(edit player)
    for event in player.session.active_events() {
      var tried = copy player
      tried.session.send_event(event)
      expect_warned(edit tried)
    }
  }
}
