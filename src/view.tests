import ./game { Game }
import ./player { Player, line_with, screen_after }
import ./seed { Seed }

test "each row shows the practice signal and background that survive" {
  var player = Player.new()
  expect line_with(player.press(""), "Pass every row") == "Pass every row 50 1,000"

  screen = player.press("LLLLLL")
  signal = player.app.game.desk.practice.signal.count(event => event.readings[0] >= 30)
  background = player.app.game.desk.practice.background.count(event => event.readings[0] >= 30)
  expect line_with(screen, "Mass") == "▸ Mass 160 GeV 220 GeV {signal} {background} 50 1,000"
  expect line_with(screen, "Tracks") == "Tracks 2 62 50 1,000 {signal} {background}"
  expect line_with(screen, "Pass every row") == "Pass every row {signal} {background}"
  expect line_with(screen, "Forecast").contains("over {4 * background}.0 ±")
}

test "the screen is the same whichever limit was set first" {
  expect screen_after("LLLjLLjLkk") == screen_after("jjLkLLkLLL")
}

test "the plot follows the cursor, and marks the readings that are kept" {
  screen = screen_after("jjLL\tHHH")
  expect screen.contains("Angle, of the collisions that pass the others")
  expect line_with(screen, "[") == "{"─".repeat(9)}[{"━".repeat(36)}]{"─".repeat(14)}"
  expect line_with(screen, "90°") == "0° 45° 90° 135° 180°"
}

test "the bars are in color for just the readings that are kept" {
  var player = Player.new()
  _ = player.press("mmmLL\tHHH")

  // This is the foot of the background's plot, which has a bar at every mass.
  runs = player.frame().runs()[18]
  widths = runs
    .filter(run => [paint.rejected, paint.background].has(run.style))
    .map(run => (run.style, run.text.char_count()))
  expect widths == [(paint.rejected, 10), (paint.background, 36), (paint.rejected, 15)]
}

test "m doubles the practice data, for computing time" {
  expect screen_after("").contains("31 h of computing left")
  screen = screen_after("mm")
  expect screen.contains("28 h of computing left") and screen.contains("m more data (4 h)")
  expect line_with(screen, "Pass every row") == "Pass every row 200 4,000"

  spent = screen_after("mmmmmm")
  expect spent.contains("There's no computing time left.") and not spent.contains("more data")
  expect line_with(spent, "Pass every row") == "Pass every row 1,600 32,000"
}

test "each doubling costs the hours that its key showed" {
  var player = Player.new(), budget = 31
  for hours in [1, 2, 4, 8, 16] {
    expect player.press("").contains("m more data ({hours} h)")
    budget -= hours
    expect player.press("m").contains(" {budget} h of computing left")
  }
}

test "each decision gets its report" {
  (has_particle, keys, headline, score) = each(
    (true, "c", "DISCOVERY! The perhapson is real", "Score 790"),
    (true, "w", "SCOOPED.", "Score -10"),
    (false, "c", "RETRACTED. There is no perhapson", "Score -510"),
    (false, "w", "RULED OUT.", "Score 490"),
  )
  var player = Player.with_box(has_particle)
  player.load_par()
  screen = player.press("moy\r{keys}")
  expect screen.contains(headline) and line_with(screen, "Score").contains(score)
}

test "a true claim with an untuned table is only a lucky guess" {
  var player = Player.with_box(true)
  expect player.press("oy\rc").contains("A LUCKY GUESS.")
}

test "edits in hindsight change the counts, but not the report" {
  var player = Player.with_box(true)
  report = player.press("LLLoy\rc")
  inside = player.press("\r")
  expect inside.contains("true reach of your frozen table")

  edited = player.press(each("LL", "x", "p"))
  expect line_with(edited, "Pass every row") != line_with(inside, "Pass every row")
  expect line_with(edited, "scored") == line_with(inside, "scored")
  again = player.press("cwmor")
  for title in ["kept", "Background to", "Reach of", "Evidence in", "Score"] {
    expect line_with(again, title).split_text("│").get(1)
      == line_with(report, title).split_text("│").get(1)
  }

  expect player.press("\rf") == inside
}

test "the seed is only shown with the verdict" {
  var player = Player.at_briefing(Game.new(Seed { hunt: 987_654 }))
  for keys in ["", "\r", "o", "y", "\r"] { expect not player.press(keys).contains("987654") }
  expect player.press("w").contains("seed 987654")
}

test "the seed that a verdict shows makes the same game again" {
  var player = Player.new()
  _ = player.press("oy\rwn")
  played = copy player.app.game
  title = line_with(player.press("oy\rw"), "verdict on seed")
  expect title.words().filter_map(word => Seed.read(word)).map(seed => Game.new(seed)) == [played]
}

test "the next hunt starts afresh, and keeps the total" {
  var player = Player.with_box(false)
  expect player.press("nLmoy\rn").contains("#1 perhapson")
  expect player.press("c").contains("scored -510 · total -510")

  screen = player.press(each("n", "\rn"))
  expect screen.contains("#2") and screen.contains("31 h of computing left · total -510")
  hunt = Random.below.calls[0].result else panic("it returned")
  box = Random.bytes.calls[0].result else panic("it returned")
  expect player.app.game == Game.new(Seed { hunt: u32(hunt), box: box.load_le64(0) })
}

test "the total adds up every hunt of a long sitting" {
  var player = Player.new(), total = 0
  for hunt in 1..=8 {
    Random.below.answer_next(hunt)
    report = player.press("{"m".repeat(hunt % 3)}oy\r{if hunt % 2 == 0 { "c" } else { "w" }}")
    score = line_with(report, "Score").words().filter_map(word => word.to_int())[0]
    total += score
    expect line_with(report, "BEFORE").ends_with("scored {score} · total {total}")

    header = line_with(player.press("n"), "BEFORE")
    expect header.contains("#{hunt + 1} ") and header.ends_with("left · total {total}")
  }
}

test "no keys break the screen, at any stage or size" (choices: List<u8>, columns: u8, rows: u8) {
  var player = Player.new()
  _ = player.press(each("", "mlsb", "oy\r", "mlsoyb", "oy\rc\r"))
  player.session.resize((70 + Int(columns) % 60, 20 + Int(rows) % 30))
  _ = player.press("")
  for choice in choices.first_items(15) {
    events = player.session.active_events()
    player.session.send_event(events[choice % events.size])
    expect player.press("").contains("quit")
  }
}
