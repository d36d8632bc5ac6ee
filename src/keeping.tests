// Plays with the notebook, through the keys.
import ./player { Player, line_with, screen_after }

test "s says where the table went, until the next edit" {
  var player = Player.new()
  expect line_with(player.press("s"), "s save").ends_with(" Saved on page 1.")
  expect player.press("ls").contains("Saved on page 2.")
  expect player.press("hs").contains("This table is already on page 1.")
  expect player.press("ll") == screen_after("ll")
}

test "m says where the table went, beside its test of the fresh half" {
  (keys, said) = each(
    ("slm", "Saved on page 2."),
    ("sm", "This table is already on page 1."),
    ("{"ls".repeat(9)}lm", "No page is free, so the table wasn't saved."),
  )
  screen = screen_after(keys)
  expect screen.contains(said) and screen.contains("On the fresh data alone, it gives")
}

test "an m that buys nothing says nothing of saving" {
  screen = screen_after("mmmmmm")
  expect screen.contains("There's no computing time left.") and not screen.contains("page")
}

test "s does nothing from the opening on" {
  keys = each("oy", "oy\r", "oy\rw\r")
  var player = Player.new()
  screen = player.press(keys)
  before = copy player.app
  expect player.press("s") == screen and player.app == before
}
