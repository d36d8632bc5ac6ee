// Plays with the notebook, through the keys.
import ./player {
  Player, dialog_lines, down, escape, line_with, pages, right, screen_after, starting, table_a,
  table_c, table_of, up, with_full_notebook, with_two_pages,
}
import ./selection { Limit }

test "s does nothing from the opening on" {
  keys = each("oy", "oy\r", "oy\rw\r")
  var player = Player.new()
  screen = player.press(keys)
  before = copy player.app
  expect player.press("s") == screen and player.app == before
}

test "the question gives the fair promise of a tested page's table, however it was reached" {
  var player = with_two_pages()
  expect player.press("o").contains("Its fair promise is 4.4σ.")
  screen = player.press("nkLLLll\tHHHHo")
  expect screen.contains("Your table promises 5.8σ.") and screen.contains("fair promise is 5.2σ.")
  expect not screen.contains("untested") and not screen.contains("That rests on")
}

// Mass 100 to 100 GeV and Energy 300 to 300 GeV.
const keeps_nothing =
  table_of([Limit { measure: :mass, high: 0 }, Limit { measure: :energy, low: 60 }])

test "the counted box adds the fair forecast and the fair σ to the usual figures" {
  (start, keys, count, usual, fair) = each(
    (starting(4, table_a), "s", 17, "4.8σ", "untested"),
    (
      starting(2, table_c),
      "mmm",
      48,
      "6.0σ",
      "27.1 signal over 16.0 ± 3.0 background. Fair σ: 4.7σ",
    ),
    (
      starting(4, keeps_nothing),
      "m",
      0,
      "-1.4σ",
      "0.0 signal over 2.0 ± 4.0 background. Fair σ: 0.0σ",
    ),
  )
  var player = start
  expect not player.press("{keys}oy").contains("Fair")
  screen = player.press("\r")
  expect screen.contains("The box has {count}.")
  expect line_with(screen, "if that background is right").starts_with("{usual} ")
  expect line_with(screen, "Fair") == "Fair forecast: {fair}"
}

test "b opens the notebook at page 1, and b or Esc closes it" {
  var player = Player.new()
  screen = player.press("b")
  expect dialog_lines(screen)[2..11] == ["▸ 1 empty"] + List.filled_by(8, at => "{at + 2} empty")
  expect player.press("\rd") == screen
  expect player.press("j{each("b", escape)}") == screen_after("")
  expect player.press("b") == screen
}

test "picking a page shows its limits, and leaves the table's cursor alone" {
  (back, on) = each(("k", "j"), (up, down))
  var player = with_two_pages()
  table_screen = player.press("")
  expect dialog_lines(player.press("b"))[11..17] == [
    "Mass 174 GeV to 192 GeV",
    "Energy 0 GeV to 300 GeV",
    "Angle 0° to 102°",
    "Missing energy 0 GeV to 120 GeV",
    "Tracks 42 to 62",
    "Flight path 170 µm to 400 µm",
  ]
  expect line_with(player.press(on), "Flight path").contains("0 µm to 600 µm")

  last_page = player.press("{back}{back}")
  expect last_page.contains("▸ 9") and not last_page.contains("Mass")
  expect player.press("b") == table_screen
}

test "a page that's just been saved is untested" {
  var player = starting(4, table_a)
  _ = player.press("s")
  expect pages(edit player) == ["1 9.3σ? untested"]
}

test "each page is tested on all the data that's been bought since it was saved" {
  var player = starting(4, table_a)
  _ = player.press("m")
  expect pages(edit player) == ["1 7.5σ? 30 of 50 3 of 1,000 6.4σ?"]
  _ = player.press("kxm")
  expect pages(edit player)
    == ["1 5.8σ 85 of 150 14 of 3,000 5.2σ", "2 4.9σ 62 of 100 18 of 2,000 4.4σ"]
}

test "a table that's unchanged between purchases has one page" {
  var player = starting(2, table_c)
  _ = player.press("mmm")
  [page] = pages(edit player) else panic("there's one page")
  expect page.ends_with("σ 202 of 350 28 of 7,000 5.6σ")
}

test "a table can pass nothing of its test sample" {
  var player = starting(4, keeps_nothing)
  _ = player.press("m")
  expect pages(edit player) == ["1 0.0σ? 0 of 50 0 of 1,000 0.0σ?"]
}

test "the largest test sample fits its columns" {
  var player = Player.new()
  _ = player.press("mmmmm")
  expect pages(edit player) == ["1 0.9σ 1,550 of 1,550 31,000 of 31,000 0.9σ"]
}

test "Enter loads a page, which keeps its test through edits of the table" {
  var player = with_two_pages()
  before = pages(edit player)
  expect not player.press("b\r").contains("Notebook")
  expect player.app.game.desk.selection == table_a
  expect player.press("s").contains("already on page 1.")
  expect player.press("lo").contains("This table is untested")
  _ = player.press(escape)
  expect pages(edit player) == before
  expect player.press("ho").contains("Its fair promise is 5.2σ.")

  screen = player.press("y\r")
  expect screen.contains("The box has 17.")
  expect line_with(screen, "if that background is right").starts_with("0.5σ ")
  expect line_with(screen, "Fair")
    == "Fair forecast: 26.6 signal over 18.7 ± 5.0 background. Fair σ: -0.3σ"
}

test "a table that's deleted and saved again starts afresh" {
  var player = with_two_pages()
  expect not player.press("bdb").contains("Saved on")
  expect pages(edit player) == ["2 4.9σ 62 of 100 18 of 2,000 4.4σ"]
  expect player.press("kLLLll\tHHHHs").contains("Saved on page 1.")
  expect pages(edit player)[0] == "1 5.8σ untested"

  _ = player.press("m")
  [first, second] = pages(edit player) else panic("there are two pages")
  expect first.starts_with("1 ") and first.ends_with("σ 90 of 200 18 of 4,000 4.3σ")
  expect second.starts_with("2 ") and second.ends_with("σ 165 of 300 50 of 6,000 4.0σ")
}

test "with a full notebook, m and y still buy data and test all nine pages" (seed: u32) {
  var player = with_full_notebook(seed)
  expect player.press("{right}s").contains("No page is free")
  screen = player.press("my")
  expect screen.contains("the table wasn't saved") and screen.contains("30 h of computing left")
  expect pages(edit player).count(page => page.contains(" of 50 ") and page.contains(" of 1,000 "))
    == 9
  expect player.press("o").contains("This table is untested")
}

test "until the decision, the notebook can only be read" {
  var player = with_two_pages()
  before = pages(edit player)
  _ = player.press("b\r{each("oy", "oy\r")}")
  frozen = copy player.app.game
  screen = player.press("bj")
  expect not screen.contains("load") and not screen.contains("delete")
  expect player.press("\rdcw") == screen and player.app.game == frozen
  _ = player.press("b")
  expect pages(edit player) == before
}

test "the report sets the fair test beside what practice said" {
  var player = with_two_pages()
  report = dialog_lines(player.press("b\roy\rw"))
  expect report[2] == "practice said fair test the truth" and report.has("Score 470")
  expect report[3].contains(" 18.7 ") and report[4].contains(" 5.8σ 5.2σ 5.0σ")
  expect report[5].contains(" 0.5σ -0.3σ ")
}

test "an untested table's false claim, and a tested one's discovery" {
  var fooled = starting(4, table_a), careful = starting(2, table_c)
  report = dialog_lines(fooled.press("soy\rc"))
  expect report.has("Score -500") and report[3..6].all(line => line.contains(" untested "))
  expect dialog_lines(careful.press("mmmoy\rc")).has("Score 810")
}

test "after the verdict, each page shows its true reach, and loads for no points" {
  var player = with_two_pages()
  report = dialog_lines(player.press("b\roy\rw"))
  judged: List<Text> = [
    "1 5.8σ 85 of 150 14 of 3,000 5.2σ 5.0σ",
    "2 4.9σ 62 of 100 18 of 2,000 4.4σ 4.0σ",
  ]
  expect pages(edit player) == judged

  screen = player.press("bjd\r")
  expect line_with(screen, "true reach of this table").starts_with("4.0σ ")
  expect screen.contains("scored 470 · total 470") and screen.contains("n next hunt  q quit")
  expect pages(edit player) == judged
  expect dialog_lines(player.press("r")) == report

  _ = player.press("n")
  expect pages(edit player).is_empty()
}
