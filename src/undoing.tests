// Takes steps back, through the keys.
import ./player { Player, line_with, pages, screen_after, starting, table_a }

const up = "\x1b[A"
const right = "\x1b[C"
const left = "\x1b[D"
const shift_right = "\x1b[1;2C"
const nothing = "Nothing to undo."

fn has_table_a(player: Player) -> Bool {
  player.app.game.desk.selection == starting(4, table_a).app.game.desk.selection
}

fn shows_mass_from(screen: Str, gev: Int) -> Bool {
  line_with(screen, "Mass").starts_with("▸ Mass {gev} GeV 220 GeV")
}

fn shows_sigma(screen: Str, sigma: Str) -> Bool { line_with(screen, "σ").starts_with("{sigma} ") }

test "each u takes back one move, with or without Shift, and there's no redo" (seed: u32) {
  var player = starting(seed, [])
  expect player.press("u").contains(nothing)
  expect shows_mass_from(player.press("{right}{right}{shift_right}"), 114)
  for gev in [104, 102, 100] {
    screen = player.press("u")
    expect shows_mass_from(screen, gev) and not screen.contains(nothing)
  }

  expect player.press("u").contains(nothing)
  screen = player.press("{shift_right}uu")
  expect shows_mass_from(screen, 100) and screen.contains(nothing)
}

test "a key that changed nothing isn't a step, and nor is the help" (seed: u32) {
  var player = starting(seed, [])
  expect player.press("{right}{left}{left}xss?\r").contains("already on page 1.")
  expect not player.press("u").contains("on page 1") and pages(edit player).is_empty()
  expect shows_mass_from(player.press("u"), 102)
  expect shows_mass_from(player.press("u"), 100)
  expect player.press("u").contains(nothing)
}

test "u takes back an x, and puts the cursor where it was" {
  var player = starting(4, table_a)
  expect shows_sigma(player.press("{up}\tx"), "5.4σ")
  screen = player.press("{up}{up}\tu")
  expect has_table_a(player) and player.app.measure == :flight and player.app.side == :upper
  expect line_with(screen, "Pass every row") == "Pass every row 32 1"
  expect shows_sigma(screen, "9.3σ")
}

test "a load is one step, however many rows it changed" {
  var player = starting(4, table_a)
  expect shows_sigma(player.press("skxkx"), "2.8σ")
  _ = player.press("b\r")
  expect has_table_a(player)
  expect shows_sigma(player.press("u"), "2.8σ")
  expect shows_sigma(player.press("u"), "5.4σ")
  expect pages(edit player) == ["1 9.3σ untested"]
}

test "loading the table that's already set isn't a step" {
  expect screen_after("lsb\ru").contains("page 1 is empty")
}

test "u says what it took back, and only a move or an x brings the cursor back" {
  (keys, said, row) = each(
    ("jl\tjj", "Took back a move of Energy's lower limit.", "Energy"),
    ("k\tHjj", "Took back a move of Flight path's upper limit.", "Flight path"),
    ("jjlxk", "Took back clearing Angle.", "Angle"),
    ("slb\rj", "Took back loading a table.", "Energy"),
    ("slsj", "Took back a save, so page 2 is empty.", "Energy"),
    ("slsbjdbj", "Brought back page 2.", "Energy"),
    ("j", nothing, "Energy"),
  )
  screen = screen_after("{keys}u")
  expect line_with(screen, said) == said and line_with(screen, "▸").starts_with("▸ {row} ")
}

test "what u says replaces any earlier message, and the next one replaces it" {
  screen = screen_after("{each("m", "mmmmmm", "oy\rl")}u")
  expect line_with(screen, nothing) == nothing and not screen.contains("page")

  next = each("l", "x", "s", "m", "bdb", "oy")
  expect screen_after("lu{next}") == screen_after(next)
}

test "u does nothing in the help, the question or the report" {
  var player = Player.new()
  screen = player.press(each("l?", "lo", "oy\rw\rlr"))
  before = copy player.app
  expect player.press("u") == screen and player.app == before
}

test "u takes back no purchase, opening or decision, nor any step before one" {
  var player = Player.new()
  _ = player.press("lsl{each("m", "oy", "oy\r", "oy\rw\r", "oy\rc\r")}")
  before = copy player.app
  expect player.press("juu").contains(nothing) and player.app.game == before.game
  expect player.app.uncounted == before.uncounted and player.app.measure == :energy
}

test "u goes back past an m that bought nothing, and a question that was declined" {
  expect shows_mass_from(screen_after("mmmmml{each("m", "on")}u"), 100)
}

test "after the verdict, u takes back edits for no points, and never reaches another hunt" {
  var player = starting(4, table_a[..3])
  expect player.press("oy\rw").contains("scored 400")
  expect shows_sigma(player.press("\rp"), "5.0σ")
  screen = player.press("u")
  expect line_with(screen, "true reach of your frozen table").starts_with("4.0σ ")
  expect screen.contains("scored 400 · total 400")

  screen_of_next = player.press("pnu")
  expect screen_of_next.contains(nothing) and screen_of_next.contains("#2 ")
  expect screen_of_next.contains("total 400")
}
