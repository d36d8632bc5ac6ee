// Plays the same keys in two worlds that differ in their boxes and seeds, to see if anything leaks.
import extra/tui { Event }
import ./experiment { Experiment }
import ./game { Game, sealed_with }
import ./player { Player, fill_notebook }
import ./seed { Seed }

type Worlds { full: Player, empty: Player }

fn Worlds.new() -> Worlds {
  Worlds { full: Player.with_box(true), empty: Player.with_box(false) }
}

// This compares colors as well as text, and the keys and timers that each screen waits for.
fn Worlds.expect_alike(edit self) {
  expect @full.frame().runs() == @empty.frame().runs()
  expect @full.session.active_events() == @empty.session.active_events()
  expect @full.session.next_timeout() == @empty.session.next_timeout()
  expect @full.app.game.desk.stage is not :judged(_, _)
}

fn Worlds.press(edit self, keys: Str) {
  @full.session.send_keys(keys)
  @empty.session.send_keys(keys)
  @expect_alike()
}

fn Worlds.send(edit self, event: Event) {
  @full.session.send_event(event)
  @empty.session.send_event(event)
  @expect_alike()
}

fn Worlds.wait(edit self, time: Duration) {
  @full.session.advance(time)
  @empty.session.advance(time)
  @expect_alike()
}

// The keys that the screen listens for, so that one that's added later is tried too.
fn Worlds.keys_short_of_opening(self) -> List<Event> {
  is_confirming = @full.app.dialog == :confirm_opening
  @full.session.active_events().filter(event => match event {
    :key(:char('c' | 'z'), :ctrl) => false
    :key(:char('y'), :plain) => not is_confirming
    else => true
  })
}

test "no screen before the opening depends on the box" (choices: List<u8>, rows: u8) {
  var worlds = Worlds.new()
  worlds.full.session.resize((80, 24 + Int(rows) % 16))
  worlds.empty.session.resize((80, 24 + Int(rows) % 16))
  worlds.expect_alike()
  for choice in choices.first_items(20) {
    events = worlds.keys_short_of_opening()
    worlds.send(events[choice % events.size])
    expect worlds.full.app.game.desk.stage is :sealed
  }
}

test "no one key gives the box away, on the table or in a dialog" {
  var start = Worlds.new()
  thin = "{"L".repeat(12)}j{"L".repeat(12)}"
  full = "{fill_notebook}lm"
  start.press(each("", "LLL\tHHjL", "LLLm", thin, "?", "Lo", "LmLsb", "LLmo", full, "Loq"))
  for event in start.keys_short_of_opening() {
    var worlds = copy start
    worlds.send(event)
    expect worlds.full.app.game.desk.stage is :sealed
  }
}

test "the keys of the later stages give nothing away, and nor does waiting or spending every hour" {
  var worlds = Worlds.new()
  for keys in ["c", "w", "r", "p", "f", "n", "y", "\r", "mmmmm", "m", "x", "o", "n"] {
    worlds.press(keys)
  }

  worlds.wait(1h)
  expect worlds.full.app.game.desk.stage is :sealed
}

test "the screen does depend on the box once it's open" {
  var worlds = Worlds.new()
  expect worlds.full.press("oy\r") != worlds.empty.press("oy\r")
}

test "an open box doesn't show which collisions are signal until the decision" {
  desk = Game.new(Seed { hunt: 1 }).desk
  box = List
      .filled_by(8, seed => Experiment.run(desk.hunt, u64(seed)))
      .first_where(drawn => drawn.has_particle)
    else panic("half of all boxes have it")
  var worlds = Worlds {
    full: Player.at_table(sealed_with(desk, box, Seed { hunt: 1 })),
    empty: Player.at_table(sealed_with(desk, experiment.lookalike_of(box), Seed { hunt: 2 })),
  }

  worlds.press("LLLoy")
  worlds.wait(1s)
  for keys in ["c", "\r", "j", "x", "L", "m", "r", "p", "f", "n", "?", "\r"] { worlds.press(keys) }
  expect worlds.full.press("w").contains("SCOOPED")
    and worlds.empty.press("w").contains("RULED OUT")
}

test "a player who works out a hunt's number from the screen still can't tell what's in its box" {
  var judged = Player.new(), screens = Set<Text>(), answers = Set<Bool>()
  _ = judged.press("oy\rw")
  for _ in 0..30 {
    var player = copy judged
    Random.below.answer_next(2_954_851_795)
    screens.add(player.press("nmLL"))
    answers.add(player.press("oy\rw").contains("SCOOPED"))
  }

  expect screens.size == 1
  expect answers.size == 2
}

test "the notebook shows nothing from an open box, at any size" {
  var worlds = Worlds.new()
  size = each((80, 24), (120, 50))
  keys = "LLmLsoy{each("", "\r")}b"
  worlds.full.session.resize(size)
  worlds.empty.session.resize(size)
  _ = worlds.full.press(keys)
  _ = worlds.empty.press(keys)
  for key in ["j", "\r", "d", "k", "c", "w"] { worlds.press(key) }
  worlds.wait(1s)
}

test "the question before quitting shows nothing of the box or the seed, at any stage or size" {
  var worlds = Worlds.new()
  size = each((80, 24), (120, 50))
  keys = "LLm{each("", "o", "oy", "oy\r", "oy\rb", "oy\r?")}q"
  worlds.full.session.resize(size)
  worlds.empty.session.resize(size)
  worlds.press(keys)
  worlds.wait(1s)
}
