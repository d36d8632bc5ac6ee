import ./player { fill_notebook, line_with, screen_after, starting, table_a }

test "in a large window, the table's screen is centered and 34 lines tall" {
  var player = starting(4, table_a)
  player.session.resize((120, 50))
  lines = player.press("").lines().map(line => Text(line))
  expect lines[0].starts_with("{" ".repeat(21)}BEFORE OPENING THE BOX")
  expect lines[33].trim().ends_with("q quit") and lines[34..].all(line => line.is_blank())
}

test "the key hints have the notebook wherever b opens it, and still fit" {
  screen = screen_after(each("", "mmmm", "oy", "oy\r", "oy\rw", "oy\rw\r"))
  expect screen.contains("b notebook") and screen.contains("q quit")
}

test "the key hints have u wherever there can be a step to take back, and still fit" {
  screen = screen_after(each("", "b", "oy\rw\r", "oy\rwb"))
  expect screen.contains("u undo") and screen.contains("q quit")
  expect screen_after("{fill_notebook}ls")
    .contains("u undo  No page is free, so the table wasn't saved.")
  expect line_with(screen_after("oy\rw\rpu"), "u undo") == "u undo Took back loading a table."
}
