// Takes steps back, through the keys.
import random
import ./app { App }
import ./player {
  Player, dialog_lines, left, line_with, pages, right, screen_after, shift_right, starting, table_a,
  table_b, table_c, up, with_two_pages,
}

const nothing = "Nothing to undo."

fn shows_mass_from(screen: Str, gev: Int) -> Bool {
  line_with(screen, "Mass").starts_with("▸ Mass {gev} GeV 220 GeV")
}

fn shows_sigma(screen: Str, sigma: Str) -> Bool { line_with(screen, "σ").starts_with("{sigma} ") }

test "each u takes back one move, with or without Shift, and there's no redo" (seed: u32) {
  var player = starting(seed)
  expect player.press("u").contains(nothing)
  expect shows_mass_from(player.press("{right}{right}{shift_right}"), 114)
  for gev in [104, 102, 100] {
    screen = player.press("u")
    expect shows_mass_from(screen, gev) and not screen.contains(nothing)
  }

  expect player.press("u").contains(nothing)
  screen = player.press("{shift_right}uu")
  expect shows_mass_from(screen, 100) and screen.contains(nothing)
}

test "a key that changed nothing isn't a step, and nor is the help" (seed: u32) {
  var player = starting(seed)
  expect player.press("{right}{left}{left}xss?\r").contains("already on page 1.")
  expect not player.press("u").contains("on page 1") and pages(edit player).is_empty()
  expect shows_mass_from(player.press("u"), 102)
  expect shows_mass_from(player.press("u"), 100)
  expect player.press("u").contains(nothing)
}

test "u takes back an x, and puts the cursor where it was" {
  var player = starting(4, table_a)
  expect shows_sigma(player.press("{up}\tx"), "5.4σ")
  screen = player.press("{up}{up}\tu")
  expect player.app.game.desk.selection == table_a
    and player.app.measure == :flight
    and player.app.side == :upper
  expect line_with(screen, "Pass every row") == "Pass every row 32 1"
  expect shows_sigma(screen, "9.3σ")
}

test "a load is one step, however many rows it changed" {
  var player = starting(4, table_a)
  expect shows_sigma(player.press("skxkx"), "2.8σ")
  _ = player.press("b\r")
  expect player.app.game.desk.selection == table_a
  expect shows_sigma(player.press("u"), "2.8σ")
  expect shows_sigma(player.press("u"), "5.4σ")
  expect pages(edit player) == ["1 9.3σ? untested"]
}

test "loading the table that's already set isn't a step" {
  expect screen_after("lsb\ru").contains("page 1 is empty")
}

test "u says what it took back, and only a move or an x brings the cursor back" {
  (keys, said, row) = each(
    ("jl\tjj", "Took back a move of Energy's lower limit.", "Energy"),
    ("k\tHjj", "Took back a move of Flight path's upper limit.", "Flight path"),
    ("jjlxk", "Took back clearing Angle.", "Angle"),
    ("slb\rj", "Took back loading a table.", "Energy"),
    ("slsj", "Took back a save, so page 2 is empty.", "Energy"),
    ("slsbjdbj", "Brought back page 2.", "Energy"),
    ("j", nothing, "Energy"),
  )
  screen = screen_after("{keys}u")
  expect line_with(screen, said) == said and line_with(screen, "▸").starts_with("▸ {row} ")
}

test "u does nothing in the help, the question or the report" {
  var player = Player.new()
  screen = player.press(each("l?", "lo", "oy\rw\rlr"))
  before = copy player.app
  expect player.press("u") == screen and player.app == before
}

test "u takes back no purchase, opening or decision, nor any step before one" {
  var player = Player.new()
  _ = player.press("lsl{each("m", "oy", "oy\r", "oy\rw\r", "oy\rc\r")}")
  before = copy player.app
  expect player.press("juu").contains(nothing) and player.app.game == before.game
  expect player.app.uncounted == before.uncounted and player.app.measure == :energy
}

test "u goes back past an m that bought nothing, and a question that was declined" {
  expect shows_mass_from(screen_after("mmmmml{each("m", "on")}u"), 100)
}

test "after the verdict, u takes back edits for no points, and never reaches another hunt" {
  var player = starting(4, table_b)
  expect player.press("oy\rw").contains("scored 400")
  expect shows_sigma(player.press("\rp"), "5.0σ")
  screen = player.press("u")
  expect line_with(screen, "true reach of your frozen table").starts_with("4.0σ ")
  expect screen.contains("scored 400 · total 400")

  screen_of_next = player.press("pnu")
  expect screen_of_next.contains(nothing) and screen_of_next.contains("#2 ")
  expect screen_of_next.contains("total 400")
}

const page_a = "1 5.8σ 85 of 150 14 of 3,000 5.2σ"
const page_b = "2 4.9σ 62 of 100 18 of 2,000 4.4σ"

test "in the notebook, u brings back each deleted page with its number and its test" {
  var player = with_two_pages()
  before = copy player.app.game
  lines = dialog_lines(player.press("bdjdu"))
  expect lines[2..4] == ["1 empty", "▸ {page_b}"] and lines.has("Brought back page 2.")

  screen = player.press("u")
  expect dialog_lines(screen)[2..4] == [page_a, "▸ {page_b}"] and screen.contains("Notebook")
  expect screen.contains("Brought back page 1.") and screen.count("Brought back") == 1
  expect player.app.game == before
  expect dialog_lines(player.press("u")).has(nothing) and player.app.game == before
}

test "a page gets its test back even after its table was saved afresh" {
  var player = with_two_pages()
  _ = player.press("bdjduudbs")
  expect pages(edit player) == [page_a, "2 4.9σ untested"]
  _ = player.press("u")
  expect pages(edit player) == [page_a]
  _ = player.press("u")
  expect pages(edit player) == [page_a, page_b]
  question = player.press("o")
  expect question.contains("Its fair promise is 4.4σ.") and player.press("u") == question
}

test "a page that's brought back goes on to give the fair σ" {
  var player = starting(2, table_c)
  expect line_with(player.press("mmmmmbdu"), "▸ 1").contains("840 of 1,550 138 of 31,000 5.1σ")
  screen = player.press("boy\r")
  expect screen.contains("The box has 48.")
  expect line_with(screen, "Fair")
    == "Fair forecast: 25.5 signal over 17.8 ± 1.5 background. Fair σ: 5.4σ"
  expect dialog_lines(player.press("c")).has("Score 570")
}

test "a page that's brought back is tested on later purchases too" {
  expect screen_after("mbdubmb") == screen_after("mmb")
}

test "u in the notebook takes back an edit of the table too, with its cursor" {
  var player = Player.new()
  _ = player.press(each("", "oy\rw\r"))
  before = copy player.app.game
  expect dialog_lines(player.press("j\thj\tbu")).has("Took back a move of Energy's upper limit.")
  expect player.app.game == before and player.app.measure == :energy and player.app.side == :upper
}

test "once the box is open, u brings back no page" {
  var player = with_two_pages()
  _ = player.press("bdb{each("oy", "oy\r", "oy\rw")}")
  before = copy player.app.game
  expect dialog_lines(player.press("bu")).has(nothing) and player.app.game == before
}

// u is here several times, so that it often goes back a long way.
const any_keys = "uuuuuuhlHLxjk\tssbbdd\r\rmoywfp?"

// The interface just before a step, and whether that step was a move or an x.
data Before { app: App, has_cursor: Bool }

test "whatever keys are pressed, u leaves the hunt as it was before the last step" (seed: u64) {
  var player = Player.new(), past = List<Before>(), rng = random.new(seed)
  _ = player.press(each("", "lsjlmlmb", "lsjlsoy\rw\r"))
  for _ in 0..100 {
    at = rng.below(any_keys.size)
    key = any_keys[at..at + 1]
    was = copy player.app
    screen = player.press(key)
    (then, now) = (was.game.desk, player.app.game.desk)
    if key == "u" and (was.dialog is none or was.dialog == :notebook) {
      expect screen.contains(nothing) == past.is_empty() and player.app.dialog == was.dialog
      before = past.pop() else Before { app: was, has_cursor: false }
      cursor = if before.has_cursor { before.app } else { was }
      expect player.app.game == before.app.game and player.app.page == was.page
      expect player.app.measure == cursor.measure and player.app.side == cursor.side
    } else if key == "u" {
      expect player.app == was
    } else if now.practice != then.practice or now.stage != then.stage {
      past.clear()
    } else if now.selection != then.selection or now.notebook != then.notebook {
      past.push(Before { app: was, has_cursor: "hlHLx".contains(key) })
    }
  }
}
