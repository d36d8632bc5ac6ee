// What the game says, where it shows and what ends it, through the keys.
import ./model
import ./player {
  Player, down, fill_notebook, line_with, right, screen_after, starting, table_a, tuned,
}

// On 24 rows, these are the two lines above the last, where a message can be.
fn messages(screen: Str) -> List<Text> {
  screen.lines()[21..23].map(line => line.words().list().join(" "))
}

test "s says where the table went, until the next edit" {
  var player = Player.new()
  expect line_with(player.press("s"), "s save").ends_with(" Saved on page 1.")
  expect player.press("ls").contains("Saved on page 2.")
  expect player.press("hs").contains("This table is already on page 1.")
  expect player.press("ll") == screen_after("ll")
}

test "m says where the table went, beside its test of the fresh half" {
  (keys, said) = each(
    ("slm", "Saved on page 2."),
    ("sm", "This table is already on page 1."),
    ("{fill_notebook}lmy", "No page is free, so the table wasn't saved."),
  )
  screen = screen_after(keys)
  expect screen.contains(said) and screen.contains("On the fresh data alone, it gives")
}

test "an m that buys nothing says nothing of saving" {
  screen = screen_after("mmmmmm")
  expect screen.contains("There's no computing time left.") and not screen.contains("page")
}

test "each doubling tests the table on the new half alone" {
  var player = tuned(each(1, 2, 3))
  for half in [1, 2, 4, 8, 16] {
    screen = player.press("m")
    desk = player.app.game.desk
    (signal, background) = (desk.practice.signal, desk.practice.background)
    (box_signal, limits) = (desk.hunt.box_signal, desk.selection.limits)
    was = model.expected(box_signal, signal[..50 * half], background[..1000 * half], limits)
    fresh = model.expected(box_signal, signal[50 * half..], background[1000 * half..], limits)
    result = match model.passing(background[1000 * half..], limits) {
      1 => "The fresh {fresh.promise()} rests on 1 practice collision."
      support if support < 10 =>
        "The fresh {fresh.promise()} rests on {support} practice collisions."
      else => "On the fresh data alone, it gives {fresh.promise()}."
    }

    expect line_with(screen, "promised") == "Your table promised {was.promise()}. {result}"
  }
}

test "new data tests the table, and the next edit clears that result" {
  var player = Player.new()
  meter = line_with(player.press("LLLLL\tHHHHH"), "σ")
  (promise, _) = meter.cut(' ')
  expect player.press("m").contains("Your table promised {promise}. On the fresh data alone")
  expect not player.press("h").contains("promised")
}

test "m's message outlasts the cursor and the help, and d ends only its word on saving" {
  tested = "Your table promised 9.3σ. The fresh 6.4σ rests on 3 practice collisions."
  var player = starting(4, table_a)
  for keys in ["m", down, "\t", "?\r"] {
    screen = player.press(keys)
    expect screen.contains(tested) and screen.contains("Saved on page 1.")
  }

  deleted = player.press("bdb")
  expect deleted.contains(tested) and not deleted.contains("Saved on")
  expect messages(player.press("u")) == ["Brought back page 1.", "s save b notebook u undo"]
}

test "the word that the table is frozen outlasts d, but not u or the decision" {
  frozen = "The table is frozen."
  var player = starting(4, table_a)
  expect player.press("oy\r{right}").contains(frozen)
  expect not player.press("b").contains(frozen)
  expect player.press("db").contains(frozen)
  undone = player.press("u")
  expect undone.contains("Nothing to undo.") and not undone.contains(frozen)
  cleared = player.press("x")
  expect cleared.contains(frozen) and not cleared.contains("Nothing to undo.")
  expect messages(player.press("w\r"))[1] == "u undo"
}

test "what u says replaces any earlier message, and the next one replaces it" {
  screen = screen_after("{each("m", "mmmmmm", "oy\rl")}u")
  expect line_with(screen, "Nothing to undo.") == "Nothing to undo." and not screen.contains("page")

  next = each("l", "x", "s", "m", "bdb", "oy")
  expect screen_after("lu{next}") == screen_after(next)
}

test "the notebook shows no message but u's, and not once it's out of date" {
  expect not screen_after("mb").contains("promised")
  expect not screen_after("mbub").contains("promised")
  expect screen_after("sbdud") == screen_after("sbd")
}
