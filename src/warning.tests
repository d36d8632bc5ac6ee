// A forecast or a promise is thin if it rests on fewer than ten practice background collisions.
import ./player { dialog_lines, line_with, pages, starting, table_a, table_b, table_c, table_d }

const legend = "? marks a promise that rests on fewer than ten practice collisions."

// Each line that has a warning, without any border around it.
fn warnings(screen: Str) -> List<Text> {
  screen.lines()
    .filter(line => line.contains("rests on"))
    .map(line => Text((line.split_text("│").get(1) else line).trim()))
}

test "a thin forecast keeps its warning from the question to the decision" {
  (start, warning) = each(
    (starting(4, table_a), "rests on 1 practice collision."),
    (starting(10, table_b), "rests on 9 practice collisions."),
  )
  var player = start
  question = player.press("o")
  expect warnings(question) == ["That promise {warning}"] and question.contains("is untested")

  counting = player.press("y")
  expect counting.contains("Counting") and warnings(counting) == ["The forecast {warning}"]
  expect warnings(player.press("\r")) == ["The forecast {warning}"]
}

test "the warning stands beside the figures that a false claim would go by" {
  var player = starting(4, table_a)
  expect player.press("o").contains("Your table promises 9.3σ.")
  screen = player.press("y\r")
  expect screen.contains("The box has 17. Forecast: 4.0 ± 4.0 background")
  expect line_with(screen, "if that background is right").starts_with("4.8σ ")
  expect screen.contains("rests on 1 practice collision")
}

test "the forecast and the fair forecast each get their own warning" {
  var player = starting(26, table_d)
  expect warnings(player.press("mo"))
    == ["That promise rests on 4 practice collisions.", "That rests on 0 practice collisions."]

  screen = player.press("y\r")
  expect warnings(screen) == [
    "The forecast rests on 4 practice collisions.",
    "The fair forecast rests on 0 practice collisions.",
  ]
  expect screen.contains("The box has 8.") and screen.contains("Fair σ: 1.9σ")

  report = player.press("w")
  expect dialog_lines(report).has("Score 470") and warnings(report).is_empty()
}

test "a forecast that rests on exactly ten has no warning, though its fair forecast does" {
  var player = starting(2, table_c)
  expect warnings(player.press("mo")) == ["That rests on 3 practice collisions."]
  expect warnings(player.press("y\r")) == ["The fair forecast rests on 3 practice collisions."]
}

test "m says what a thin figure for the fresh data rests on" {
  var player = starting(26, table_d)
  expect line_with(player.press("m"), "promised")
    .ends_with("σ. The fresh 9.3σ rests on 0 practice collisions.")
}

test "the notebook marks each thin promise at every stage, and says what the mark means" {
  (keys, reach) = each(("m", ""), ("moy", ""), ("moy\r", ""), ("moy\rw", " 4.8σ"))
  var player = starting(26, table_d)
  _ = player.press(keys)
  [page] = pages(edit player) else panic("there's one page")
  expect page.starts_with("1 6.0σ? ") and page.ends_with(" 0 of 1,000 9.3σ?{reach}")
  expect dialog_lines(player.press("b")).has(legend)
  expect dialog_lines(player.press("j")).has(legend)
}

test "the notebook doesn't mark a promise that rests on exactly ten" {
  var player = starting(2, table_c)
  _ = player.press("m")
  [page] = pages(edit player) else panic("there's one page")
  expect page.starts_with("1 5.1σ ") and page.ends_with(" 3 of 1,000 5.3σ?")
}

test "with exactly ten in the fresh data, there's no warning or mark anywhere" {
  var player = starting(7, table_b)
  expect line_with(player.press("m"), "Pass every row").ends_with(" 17")
  expect pages(edit player)[0].contains(" 10 of 1,000 ")
  for keys in ["", "b", "bo", "y", "\r", "b", "bw", "b"] {
    screen = player.press(keys)
    expect warnings(screen).is_empty() and not screen.contains("σ?")
  }
}

test "the help never covers a warning and leaves its forecast showing, in a tall window" {
  var player = starting(4, table_a)
  player.session.resize((80, each(42..52)))
  screen = player.press(each("?", "oy\r?"))
  expect screen.contains("4.0 ± 4.0") == screen.contains("rests on 1 practice collision")
}
