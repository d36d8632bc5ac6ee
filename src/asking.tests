// The questions that come before something is lost for good.
import ./player {
  Player, dialog_lines, down, escape, fill_notebook, pages, right, screen_after, starting, table_a,
  table_c, with_full_notebook,
}

const lost = "this hunt will be lost"
const unsaved = "won't be saved or get a fair test unless you first delete a page"

test "until the verdict, q asks first, and y quits" {
  var player = Player.new()
  _ = player.press(each("", "?", "b", "o", "oy", "oy\r", "oy\r?", "oy\rb", "oy\rwn"))
  question = player.press("q")
  expect not player.session.has_quit() and question.contains(lost)
  _ = player.press("y")
  expect player.session.has_quit()
}

test "after the verdict, q quits at once from anywhere" {
  var player = Player.new()
  _ = player.press("oy\rw{each("", "b", "\r", "\r?")}q")
  expect player.session.has_quit()
}

test "a slip of q costs nothing, in the question before opening or beside w" {
  var player = starting(4, table_a)
  opening = player.press("o")
  question = player.press("q")
  expect question.contains(lost) and player.press("q") == question
  expect player.press(escape) == opening and player.app.game.desk.stage is :sealed

  counted = player.press("y\r")
  question_again = player.press("q")
  expect question_again.contains(lost) and player.press("w") == question_again
  expect player.press("n") == counted
  expect dialog_lines(player.press("w")).has("Score 500") and not player.session.has_quit()
  _ = player.press("q")
  expect player.session.has_quit()
}

test "saying no to q keeps the notebook open at its page, with the steps to undo" (seed: u32) {
  var player = starting(seed)
  notebook = player.press("{right}sb{down}")
  expect player.press("q{escape}") == notebook and notebook.contains("▸ 2")
  expect dialog_lines(player.press("u"))[2..4] == ["1 empty", "▸ 2 empty"]

  // This y is for q alone, and not for the question that q covers.
  _ = player.press("boqy")
  expect player.session.has_quit() and player.app.game.desk.stage is :sealed
}

test "the count waits while q asks" {
  var player = Player.new()
  _ = player.press("oyq")
  for _ in 0..10 {
    player.session.advance(1s)
    _ = player.press("")
  }

  expect player.press("n") == screen_after("oy")
  player.session.advance(1s)
  expect player.press("") != screen_after("oy")
}

test "a window that's too small says so, and takes no key but q" {
  var player = Player.new()
  player.session.resize(each((79, 24), (80, 23)))
  for key in ["L", "j", "\t", "m", "s", "b", "o", "y", "?"] {
    expect player.press(key).contains("at least 80 by 24") and player.app == Player.new().app
  }

  _ = player.press("q")
  expect player.session.has_quit()
}

test "in a window that's too small, q quits at once even if it has asked, and y doesn't" {
  var player = Player.new()
  question = player.press("q")
  player.session.resize((79, 24))
  expect player.press("yn").contains("at least 80 by 24") and not player.session.has_quit()
  player.session.resize((80, 24))
  expect player.press("") == question

  player.session.resize((79, 24))
  _ = player.press("q")
  expect player.session.has_quit()
}

test "the box only opens after y" {
  var player = Player.new()
  expect player.press("o").contains("Open the box?")
  expect player.press(each("n", escape)) == screen_after("")
  expect player.press("y") == screen_after("")
  expect player.press("oy").contains("the box is open")
}

test "with a full notebook, m asks before it spends" {
  var player = with_full_notebook(2)
  player.app.load(table_c)
  question = player.press("m")
  expect question.contains("31 h of computing left") and question.contains("costs 1 hour of")
  expect question.contains(unsaved) and player.press("m") == question
  expect player.press(escape).contains("31 h of computing left")
  expect player.press("u").contains("Took back loading a table.")

  player.app.load(table_c)
  screen = player.press("my")
  expect screen.contains("30 h of computing left") and screen.contains("the table wasn't saved")
  expect pages(edit player)[0].contains(" 969 of 1,000 ")
  expect player.press("m").contains("costs 2 hours of")
}

test "m doesn't ask if the table is on a page of a full notebook" {
  var player = with_full_notebook(2)
  screen = player.press("m")
  expect screen.contains("30 h of computing left") and screen.contains("already on page 9.")
}

test "m doesn't ask once a page is free, or when there's no time left" {
  var player = with_full_notebook(2)
  player.app.load(table_c)
  _ = player.press("mnbdb")
  for hours in [30, 28, 24, 16, 0] {
    expect player.press("m").contains(" {hours} h of computing left")
  }

  expect pages(edit player)[0].ends_with(" 840 of 1,550 138 of 31,000 5.1σ")
  screen = player.press("xm")
  expect screen.contains("There's no computing time left.") and not screen.contains(unsaved)
}

test "q in m's question asks to quit, and its y buys nothing" {
  var player = with_full_notebook(2)
  question = player.press("lm")
  expect question.contains(unsaved) and player.press("q").contains(lost)
  expect player.press("n") == question
  _ = player.press("qy")
  expect player.session.has_quit() and player.app.game.desk.practice.hours_spent == 0
}

// Every key that does something somewhere, and one that never does.
const keys = "hlHLxjk\t sbdu\rmoycwfprn?z"

table Start | keys: Str {
  fresh     | ""
  notebook  | "lmlsb"
  buying    | "{fill_notebook}lm"
  counting  | "oy"
  deciding  | "moy\r"
  judged    | "oy\rw"
}

type Choices = List<u8> where it.size <= 10

// A player who has gone on from some stage of a hunt by these keys.
fn wandering(start: Start, choices: Choices) -> Player {
  var player = Player.new()
  _ = player.press(start.keys)
  for choice in choices {
    at = choice % keys.size
    _ = player.press(keys[at..at + 1])
  }

  player
}

test "wherever the player is, no one key ends a hunt that has no verdict" (
  start: Start,
  choices: Choices,
) {
  player = wandering(start, choices)
  is_judged = player.app.game.desk.stage is :judged(_, _)
  for event in player.session.active_events() {
    var tried = copy player
    tried.session.send_event(event)
    _ = tried.frame()
    expect tried.session.has_quit() == (is_judged and event == :key(:char('q'), :plain))
    expect is_judged or tried.app.game.desk.hunt == player.app.game.desk.hunt
  }
}

// Asks with `key`, tries every key that isn't an answer, and then says no.
fn expect_harmless_question(edit player: Player, key: Str, says: Str) {
  (before, screen) = (copy player.app, player.frame().runs())
  question = player.press(key)
  expect question.contains(says)
  for other in keys.chars {
    if other is not 'y' | 'n' { expect player.press("{other}") == question }
  }

  player.session.advance(1s)
  expect player.press("{right}{down}{key}") == question
  _ = player.press(each("n", escape))
  expect player.app == before and player.frame().runs() == screen and not player.session.has_quit()
}

test "wherever the player is, saying no to q leaves everything as it was" (
  start: Start,
  choices: Choices,
) {
  var player = wandering(start, choices)
  if player.app.game.desk.stage is :judged(_, _) { return }
  expect_harmless_question(edit player, "q", lost)
}

test "saying no to m or o leaves everything as it was, with any message and the steps to undo" {
  var player = with_full_notebook(2)
  _ = player.press(each("l", "ls", "llu", "lmy", "mbdblslj\t"))
  (key, says) = each(("m", unsaved), ("o", "Open the box?"))
  expect_harmless_question(edit player, key, says)
}
