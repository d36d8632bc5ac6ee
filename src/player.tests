// Helpers for the tests that play through the interface. A Session runs the view with no terminal.
import extra/term_ui as ui
import extra/tui { Frame }
import ./app { App }
import ./experiment { Experiment }
import ./game { Game, sealed_with }
import ./seed { Seed }
import ./selection { Limit, Selection }
import ./view

pub const up = "\x1b[A"
pub const down = "\x1b[B"
pub const right = "\x1b[C"
pub const left = "\x1b[D"
pub const shift_right = "\x1b[1;2C"
pub const shift_left = "\x1b[1;2D"
pub const escape = "\x1b"

pub data Player { app: App, session: ui.Session }

pub fn Player.at_briefing(take game: Game) -> Player {
  Player { app: App.new(game), session: ui.Session.new((80, 24)) }
}

pub fn Player.at_table(take game: Game) -> Player {
  var player = Player.at_briefing(game)
  player.app.dialog = none
  player
}

pub fn Player.new() -> Player { Player.at_table(Game.new(Seed { hunt: 1 })) }

// The same hunt and practice data as in `Player.new`, with another box and another seed.
pub fn Player.with_box(has_particle: Bool) -> Player {
  desk = Game.new(Seed { hunt: 1 }).desk
  var seed: u32 = 0
  while Experiment.run(desk.hunt, seed).has_particle != has_particle { seed += 1 }

  // The game's seed also makes a box like this one, in case anything starts a twin from it.
  var game_seed: u32 = 2
  while has_particle_from(game_seed) != has_particle { game_seed += 1 }
  Player.at_table(sealed_with(desk, Experiment.run(desk.hunt, seed), Seed { hunt: game_seed }))
}

fn has_particle_from(seed: u32) -> Bool {
  var game = Game.new(Seed { hunt: seed })
  game.act(:open)
  game.act(:decide(:withhold))
  game.desk.stage is :judged(_, verdict) and verdict.truth.has_particle
}

pub fn Player.frame(edit self) -> Frame {
  edit app = @app
  @session.render((edit provider) => with ui.View = edit provider { view.show(edit app) })
}

// Returns the text on the screen after these keys are typed.
pub fn Player.press(edit self, keys: Str) -> Text {
  @session.send_keys(keys)
  @frame().text()
}

pub fn screen_after(keys: Str) -> Text {
  var player = Player.new()
  player.press(keys)
}

// The first line that has this text, with each run of spaces made one.
pub fn line_with(screen: Str, text: Str) -> Text {
  line = screen.lines().first_where(each_line => each_line.contains(text))
    else panic("no line has {text} in\n{screen}")
  line.words().list().join(" ")
}

// The lines inside a dialog's border that aren't blank, with each run of spaces made one.
pub fn dialog_lines(screen: Str) -> List<Text> {
  screen.lines()
    .filter_map(line => line.split_text("│").get(1).map(inside => inside.words().list().join(" ")))
    .filter(line => not line.is_empty())
}

// A player at the start of a hunt, who has set this table.
pub fn starting(seed: u32, selection: Selection = Selection.new()) -> Player {
  var player = Player.at_table(Game.new(Seed { hunt: seed }))
  player.app.load(selection)
  player
}

pub fn Player.load_par(edit self) { @app.load(@app.game.desk.hunt.par) }

// A player who has loaded the par table, which is tight enough for samples to disagree about it.
pub fn tuned(seed: u32) -> Player {
  var player = starting(seed)
  player.load_par()
  player
}

// The table that has these limits and no others.
pub fn table_of(limits: [Limit]) -> Selection {
  var selection = Selection.new()
  for limit in limits { selection = selection.replacing(limit) }
  selection
}

// Mass 174 to 192 GeV, Angle 0° to 102°, Tracks 42 to 62 and Flight path 170 to 400 µm.
pub const table_a = table_of([
  Limit { measure: :mass, low: 37, high: 46 },
  Limit { measure: :angle, high: 34 },
  Limit { measure: :tracks, low: 40 },
  Limit { measure: :flight, low: 17, high: 40 },
])

// Table A with Flight path cleared.
pub const table_b = table_a.replacing(Limit { measure: :flight })

// Mass 164 to 180 GeV, Energy 130 to 300 GeV, Missing energy 42 to 114 GeV and Tracks 2 to 25.
pub const table_c = table_of([
  Limit { measure: :mass, low: 32, high: 40 },
  Limit { measure: :energy, low: 26 },
  Limit { measure: :missing, low: 21, high: 57 },
  Limit { measure: :tracks, high: 23 },
])

// Mass 152 to 164 GeV, Energy 145 to 295 GeV, Angle 0° to 108°, Missing energy 0 to 118 GeV,
// Tracks 2 to 21 and Flight path 10 to 600 µm.
pub const table_d = table_of([
  Limit { measure: :mass, low: 26, high: 32 },
  Limit { measure: :energy, low: 29, high: 59 },
  Limit { measure: :angle, high: 36 },
  Limit { measure: :missing, high: 59 },
  Limit { measure: :tracks, high: 19 },
  Limit { measure: :flight, low: 1 },
])

// Page 1 has table A, after two purchases. Page 2 has A with Flight path cleared, after one.
pub fn with_two_pages() -> Player {
  var player = starting(4, table_a)
  _ = player.press("mkxmj")
  player
}

// These keys put a different table on every page, and leave the last of them set.
pub const fill_notebook = "{right}s".repeat(9)

pub fn with_full_notebook(seed: u32) -> Player {
  var player = starting(seed)
  _ = player.press(fill_notebook)
  player
}

// Opens the notebook, reads the line of each of its nine pages, and closes it.
pub fn all_pages(edit player: Player) -> List<Text> {
  lines = dialog_lines(player.press("b"))[2..11].map(line => Text(line.trim_prefix("▸ ")))
  _ = player.press("b")
  lines
}

// The same for just the pages that are in use.
pub fn pages(edit player: Player) -> List<Text> {
  all_pages(edit player).filter(line => not line.ends_with("empty"))
}
