// Plays with the notebook, through the keys.
import ./game { Game }
import ./player { Player, line_with, screen_after }
import ./seed { Seed }
import ./selection { Limit, Selection }

// A player at the start of a hunt, whose table has these limits and no others.
fn starting(seed: u32, limits: [Limit]) -> Player {
  var player = Player.at_table(Game.new(Seed { hunt: seed })), selection = Selection.new()
  for limit in limits { selection = selection.replacing(limit) }
  player.app.load(selection)
  player
}

// Mass 174 to 192 GeV, Angle 0° to 102°, Tracks 42 to 62 and Flight path 170 to 400 µm.
const table_a = [
  Limit { measure: :mass, low: 37, high: 46 },
  Limit { measure: :angle, high: 34 },
  Limit { measure: :tracks, low: 40 },
  Limit { measure: :flight, low: 17, high: 40 },
]

// Page 1 has table A, after two purchases. Page 2 has A with Flight path cleared, after one.
fn with_two_pages() -> Player {
  var player = starting(4, table_a)
  _ = player.press("mkxmj")
  player
}

test "s says where the table went, until the next edit" {
  var player = Player.new()
  expect line_with(player.press("s"), "s save").ends_with(" Saved on page 1.")
  expect player.press("ls").contains("Saved on page 2.")
  expect player.press("hs").contains("This table is already on page 1.")
  expect player.press("ll") == screen_after("ll")
}

test "m says where the table went, beside its test of the fresh half" {
  (keys, said) = each(
    ("slm", "Saved on page 2."),
    ("sm", "This table is already on page 1."),
    ("{"ls".repeat(9)}lm", "No page is free, so the table wasn't saved."),
  )
  screen = screen_after(keys)
  expect screen.contains(said) and screen.contains("On the fresh data alone, it gives")
}

test "an m that buys nothing says nothing of saving" {
  screen = screen_after("mmmmmm")
  expect screen.contains("There's no computing time left.") and not screen.contains("page")
}

test "s does nothing from the opening on" {
  keys = each("oy", "oy\r", "oy\rw\r")
  var player = Player.new()
  screen = player.press(keys)
  before = copy player.app
  expect player.press("s") == screen and player.app == before
}

test "the question before opening warns of a table that's unsaved, or saved and untested" {
  var player = starting(4, table_a)
  screen = player.press(each("o", "so", "mlso", "mlo"))
  expect screen.contains("This table is untested") and not screen.contains("fair promise")
}

test "the question gives the fair promise of a tested page's table, however it was reached" {
  var player = with_two_pages()
  expect player.press("o").contains("Its fair promise is 4.4σ.")
  screen = player.press("nkLLLll\tHHHHo")
  expect screen.contains("Your table promises 5.8σ.") and screen.contains("fair promise is 5.2σ.")
  expect not screen.contains("untested") and not screen.contains("That rests on")
}

test "a fair promise that rests on little says so" {
  var player = starting(4, table_a)
  screen = player.press("mo")
  expect screen.contains("Its fair promise is 6.4σ.")
  expect screen.contains("That rests on 3 practice collisions.")
}

// Mass 164 to 180 GeV, Energy 130 to 300 GeV, Missing energy 42 to 114 GeV and Tracks 2 to 25.
const table_c = [
  Limit { measure: :mass, low: 32, high: 40 },
  Limit { measure: :energy, low: 26 },
  Limit { measure: :missing, low: 21, high: 57 },
  Limit { measure: :tracks, high: 23 },
]

// Mass 100 to 100 GeV and Energy 300 to 300 GeV.
const keeps_nothing = [Limit { measure: :mass, high: 0 }, Limit { measure: :energy, low: 60 }]

test "the counted box adds the fair forecast and the fair σ to the usual figures" {
  (start, keys, count, usual, fair) = each(
    (starting(4, table_a), "s", 17, "4.8σ", "untested"),
    (
      starting(2, table_c),
      "mmm",
      48,
      "6.0σ",
      "27.1 signal over 16.0 ± 3.0 background. Fair σ: 4.7σ",
    ),
    (
      starting(4, keeps_nothing),
      "m",
      0,
      "-1.4σ",
      "0.0 signal over 2.0 ± 4.0 background. Fair σ: 0.0σ",
    ),
  )
  var player = start
  expect not player.press("{keys}oy").contains("Fair")
  screen = player.press("\r")
  expect screen.contains("The box has {count}.")
  expect line_with(screen, "if that background is right").starts_with("{usual} ")
  expect line_with(screen, "Fair") == "Fair forecast: {fair}"
}
