import ./player {
  Player, down, escape, left, line_with, right, screen_after, shift_left, shift_right, starting,
  table_a, up,
}

test "arrows and letters both move the limits" {
  keys = each("{down}{right}{shift_right}\t{shift_left}{left}{left}", "jlL Hhh")
  expect line_with(screen_after(keys), "▸").starts_with("▸ Energy 30 GeV 265 GeV")
}

test "the cursor wraps around" {
  expect line_with(screen_after(up), "▸").starts_with("▸ Flight path")
  expect line_with(screen_after("kj"), "▸").starts_with("▸ Mass")
}

test "x clears only the row that the cursor is on" {
  screen = screen_after("LjL\tHx")
  expect line_with(screen, "Mass").starts_with("Mass 110 GeV 220 GeV")
  expect line_with(screen, "Energy").starts_with("▸ Energy 0 GeV 300 GeV")
}

test "the table is frozen once the box is open" {
  var player = Player.new()
  _ = player.press("Loy\r")
  before = player.app.game
  expect player.press("Lxmo").contains("The table is frozen.") and player.app.game == before
}

test "an opened box is counted in a few seconds, or at once after Enter" {
  var player = Player.new()
  expect player.press("LLLLLLoy").contains("The box has 0.")
  for _ in 0..100 {
    player.session.advance(counting_beat)
    _ = player.press("")
  }

  screen = player.press("")
  expect screen == screen_after("LLLLLLoy\r") and not screen.contains("Counting")
  :opened(opening) = player.app.game.desk.stage else panic("it's open")
  passed = opening.recorded.count(event => event.readings[0] >= 30)
  expect screen.contains("The box has {passed.with_commas()}.")
}

test "partway through the count, the table and the summary agree on what's been counted" {
  var player = Player.new()
  _ = player.press("LLLLLLoy")
  for _ in 0..30 {
    player.session.advance(counting_beat)
    screen = player.press("")
    :opened(opening) = player.app.game.desk.stage else panic("it's open")
    to_go = player.app.uncounted
    passed = opening.recorded[to_go..].count(event => event.readings[0] >= 30).with_commas()
    expect 0 < to_go < opening.recorded.size and screen.contains("with {to_go.with_commas()} to go")
    expect screen.contains("The box has {passed}.")
    expect line_with(screen, "Pass every row").starts_with("Pass every row {passed} ")
  }
}

test "the count goes on behind the notebook and the help" {
  key = each("b", "?")
  var player = starting(4, table_a)
  _ = player.press("oy{key}")
  for _ in 0..5000 / 40 {
    player.session.advance(40ms)
    _ = player.press("")
  }

  screen = player.press(key)
  expect screen.contains("The box has 17.")
  expect screen.contains("c claim a discovery  w withhold the claim")
}

test "there's no deciding until the count is done" {
  expect screen_after("oycw") == screen_after("oy")
}

test "p and f each replace the whole table, and only the frozen one is called that" {
  var player = Player.new()
  _ = player.press("{"L\tH\tj".repeat(6)}oy\rw\r")
  frozen = player.app.game.desk.selection
  expect player.press("p").contains("true reach of this table")
  expect player.app.game.desk.selection == player.app.game.desk.hunt.par
  expect player.press("f").contains("true reach of your frozen table")
  expect player.app.game.desk.selection == frozen
}

test "Esc closes the report, and n does nothing in the help" {
  var player = starting(4, table_a)
  expect player.press("oy\rw").contains("The verdict on seed")
  inside = player.press(escape)
  expect inside.contains("These are the box's collisions.") and not inside.contains("The verdict")
  help = player.press("?")
  before = copy player.app
  expect player.press("n") == help and player.app == before
}
