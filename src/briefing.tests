import ./game { Game }
import ./player { Player, dialog_lines, escape, line_with, screen_after, starting, table_a }
import ./seed { Seed }

test "a sitting starts with the briefing, which fits the smallest screen and which ? brings back" {
  var player = Player.at_briefing(Game.new(Seed { hunt: 1 }))
  first = player.press("")
  expect first.contains("perhapson may exist") and first.contains("Enter go to the table")
  expect not first.contains("…")
  expect player.press("L\r") == screen_after("")
  expect player.press("?") == first
}

test "Esc or a second ? closes the help, and gives back the very screen" {
  var player = starting(4, table_a)
  before = player.frame().runs()
  expect player.press("?").contains("may exist")
  _ = player.press(each(escape, "?"))
  expect player.frame().runs() == before
}

test "the briefing gives the size of the box and the real stakes" {
  screen = screen_after("?")
  expect screen.contains("If it does, about 56 of") and screen.contains("some 4,000 ordinary")
  expect screen.contains("at 10 points an hour")
  expect line_with(screen, "Claim").contains("Claim 100 per σ, +300 from 3σ up -500")
  expect line_with(screen, "Withhold").contains("Withhold 0 100 per σ of your reach")
}

test "the briefing teaches the notebook, and only vouches for the fair σ" {
  screen = screen_after("?")
  expect screen.contains("s saves the table") and screen.contains("b opens it")
  expect screen.count("rarely chance") == 1 and screen.contains("fair σ: 3σ is rarely chance")
  expect screen.contains("BEFORE OPENING THE BOX") and screen.contains("╰")
}

test "the briefing teaches u, and what it can't take back" {
  expect dialog_lines(screen_after("?"))
    .has("Undo u undoes a step, but never a purchase, opening or decision.")
}
