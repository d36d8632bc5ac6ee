import random
import ./collision { Measure }
import ./selection { Limit }
import ./sigma

// A new game with this desk's hunt and practice data, and any box, for the tests of two worlds.
pub fn sealed_with(desk: Desk, take box: Experiment, seed: Seed) -> Game {
  Game.sealing(desk.hunt, desk.practice, box, seed)
}

const window = Limit { measure: :mass, low: 25, high: 35 }

// Sets a table that has this limit and no other.
fn set(limit: Limit) -> Action { :set(Selection.new().replacing(limit), :load) }

fn after(actions: [Action]) -> Game {
  var game = Game.new(Seed { hunt: 1 })
  for action in actions { game.act(action) }
  game
}

test "a seed always gives the same game, and another seed gives another" {
  expect Game.new(Seed { hunt: 1 }) == Game.new(Seed { hunt: 1 })
  expect Game.new(Seed { hunt: 1 }).box != Game.new(Seed { hunt: 2 }).box
}

test "a seed that a player has noted down still gives the same hunt" {
  game = Game.new(Seed { hunt: 4_294_967_295 })
  expect game.desk.hunt.theory.name == "phantino" and game.desk.hunt.box_signal == 69
  expect game.desk.practice.background[999].readings == [6, 4, 52, 5, 39, 2]
  expect game.box.signal.size == 60 and game.box.background.size == 3967
  expect game.box.recorded[0].readings == [46, 5, 42, 11, 34, 23]
}

test "the hunt, the practice data and the box take turns at the seed's numbers" (seed: u32) {
  var rng = random.new(seed)
  hunt = Hunt.new(edit rng)
  practice = Practice.new(hunt.theory, rng.next())
  box = Experiment.run(hunt, rng.next())
  game = Game.new(Seed { hunt: seed })
  expect game.desk.hunt == hunt and game.desk.practice == practice and game.box == box
}

// Numbers from the start of a game, from which a player might hope to guess what's in its box.
fn clues(desk: Desk) -> List<F64> {
  var found: List<Int> = [desk.hunt.box_signal, desk.hunt.theory.name.size]
  for limit in desk.hunt.par.limits { found.extend([Int(limit.low), Int(limit.high)]) }
  for sample in [desk.practice.signal, desk.practice.background] {
    for measure in Measure.all {
      found.push(sample[0].reading(measure))
      found.push(sample.sum(event => Int(event.reading(measure))))
    }
  }

  found.map(clue => F64(clue))
}

// The mean of some values, and the variance of that mean.
fn estimate(values: [F64]) -> (F64, F64) {
  mean = values.sum() / F64(values.size)
  (mean, values.sum(value => (value - mean).powi(2)) / F64(values.size).powi(2))
}

test "games with the particle start like games without it, on average" {
  var full = List<List<F64>>(), empty = List<List<F64>>()
  for seed in 0..300 {
    game = Game.new(Seed { hunt: u32(seed) })
    if game.box.has_particle { full.push(clues(game.desk)) } else { empty.push(clues(game.desk)) }
  }

  expect 120 <= full.size <= 180
  for at in 0..full[0].size {
    (full_mean, full_variance) = estimate(full.map(found => found[at]))
    (empty_mean, empty_variance) = estimate(empty.map(found => found[at]))
    expect (full_mean - empty_mean).abs() <= 4.0 * (full_variance + empty_variance).sqrt()
  }
}

test "the box isn't drawn from the same random numbers as the practice data" {
  game = after([:buy_practice, :buy_practice])
  practiced = Set.of(game.desk.practice.background)
  expect game.box.background.count(event => practiced.has(event)) < 5
}

test "opening freezes the table, and shows the sample that was there from the start" {
  game = after([set(window), :buy_practice, :open])
  expect game.desk.stage == :opened(Opening {
    frozen: Selection.new().replacing(window),
    recorded: Game.new(Seed { hunt: 1 }).box.recorded,
  })
}

test "an open box allows no edit, purchase or second opening" {
  late: Action = each(set(window), :buy_practice, :open)
  expect after([:open, late]) == after([:open])
}

test "the seed is kept back until the verdict" {
  expect after([]).revealed_seed() is none and after([:open]).revealed_seed() is none
  expect after([:open, :decide(:withhold)]).revealed_seed() == Seed { hunt: 1 }
}

test "there's no deciding before the box is open" {
  expect after([:decide(each(Decision.all))]) == after([])
}

test "the verdict counts the frozen table against the true background" {
  game = after([set(window), :buy_practice, :open, :decide(:claim_it)])
  :judged(opening, verdict) = game.desk.stage else panic("it's judged")
  passed = game.box.recorded.count(event => 25 <= event.readings[0] <= 35)
  background = 4000.0 * game.desk.hunt.theory.background_chance([window])
  expect verdict.facts.evidence == sigma.of(F64(passed), background)
  expect verdict.facts.reach == game.desk.hunt.reach(opening.frozen)
    and verdict.facts.hours_spent == 1
}

// An action that can be generated, which a whole table can't be.
type Drawn = set(Limit) | save | delete(Slot) | undo | buy_practice | open | decide(Decision)

fn Drawn.action(self) -> Action {
  match self {
    :set(limit) => set(limit)
    :save => :save
    :delete(slot) => :delete(slot)
    :undo => :undo
    :buy_practice => :buy_practice
    :open => :open
    :decide(decision) => :decide(decision)
  }
}

test "whatever follows the opening, only the first decision bears on the verdict" (
  drawn: List<Drawn>,
) {
  late = drawn.map(one => one.action())
  tuned: List<Action> = [set(window), :open]
  decisions = late.filter(action => action is :decide(_))
  expect after(tuned + late).desk.stage == after(tuned + decisions.first_items(1)).desk.stage
}

test "the table can be edited again after the verdict" {
  expect after([:open, :decide(:withhold), set(window)]).desk.selection.limit(:mass) == window
}

// Each page as its table's lowest mass and the hours spent before it was saved, or "-".
fn contents(actions: [Action]) -> Text {
  after(actions).desk.notebook.pages
    .map(page => if page is some(kept) {
      "{kept.selection.limit(:mass).low}@{kept.saved_at}"
    } else {
      "-"
    })
    .join(" ")
}

fn from(low: u8) -> Action { set(Limit { measure: :mass, low }) }

test "a table goes on the lowest free page, and the others keep their numbers" {
  three: List<Action> = [from(1), :save, from(2), :save, from(3), :save, from(4)]
  expect contents([]) == "- - - - - - - - -"
  expect contents(three) == "1@0 2@0 3@0 - - - - - -"
  expect contents(three + [:delete(1), :delete(0), :delete(8)]) == "- - 3@0 - - - - - -"
  expect contents(three + [:delete(1), :delete(0), :save]) == "4@0 - 3@0 - - - - - -"
}

test "a saved table keeps its page and its date, until it's deleted" {
  kept: List<Action> = [from(1), :save, from(2), :buy_practice, :delete(0)]
  expect contents(kept + [:save, :buy_practice]) == "- 2@0 - - - - - - -"
  expect contents(kept + [:delete(1), :save]) == "2@1 - - - - - - - -"
}

test "a purchase that's refused saves nothing" {
  spent = List<Action>.filled(5, :buy_practice)
  expect contents(spent + [from(1), :buy_practice]) == "0@0 - - - - - - - -"
  expect contents(spent + [from(1), :save]) == "0@0 1@31 - - - - - - -"
}

test "a full notebook takes no more, and doesn't stop a purchase" {
  var actions = List<Action>()
  for low in 1..=10 { actions.extend([from(u8(low)), :save]) }
  actions.push(:buy_practice)
  expect contents(actions) == "1@0 2@0 3@0 4@0 5@0 6@0 7@0 8@0 9@0"
  expect after(actions).desk.practice.hours_spent == 1
}

test "from the opening on, nothing is saved or deleted" {
  var actions: List<Action> = [:save, from(1), :open]
  if each(false, true) { actions.push(:decide(:withhold)) }
  expect contents(actions + [each(:save, :delete(0), :buy_practice)]) == "0@0 - - - - - - - -"
}

test "each undo takes back one more step, as far as the start" {
  steps: List<Action> = [from(1), :save, from(2), :save, :delete(0), from(3), :save]
  kept = each(0..=7)
  expect after(steps + List<Action>.filled(7 - kept, :undo)) == after(steps[..kept])
  expect after(steps + List<Action>.filled(8, :undo)) == after([])
}

test "an action that changes nothing isn't a step, and doesn't stop an undo" {
  spent = List<Action>.filled(5, :buy_practice)
  idle: Action = each(from(1), :save, :delete(8), :buy_practice, :decide(:withhold))
  expect after(spent + [from(1), :save, idle, :undo]) == after(spent + [from(1)])
}

test "a save that finds the notebook full isn't a step" {
  var full = List<Action>()
  for low in 1..=9 { full.extend([from(u8(low)), :save]) }
  expect after(full + [from(10), :save, :undo]) == after(full)
}

test "a deleted page comes back with its number and its date" {
  kept: List<Action> = [from(1), :buy_practice, from(2), :buy_practice]
  expect contents(kept + [:delete(0), :delete(1), :undo]) == "- 2@1 - - - - - - -"
  expect contents(kept + [:delete(1), :save]) == "1@0 2@3 - - - - - - -"
  expect contents(kept + [:delete(1), :save, :undo, :undo]) == "1@0 2@1 - - - - - - -"
}

test "undo stops at a purchase, the opening and the decision" {
  final: List<Action> = each([:buy_practice], [:open], [:open, :decide(:withhold)])
  played: List<Action> = [from(1), :save, from(2), :delete(0)] + final
  expect after(played + [:undo]) == after(played)
  expect after(played + [from(3), :undo, :undo]) == after(played)
}

test "there's no limit to how far undo goes back, and a long history can be dropped" {
  var game = after([])
  for step in 0..200_000 { game.act(from(u8(1 + step % 60))) }
  var opened = copy game
  for _ in 1..200_000 { game.act(:undo) }
  expect game == after([from(1)])

  opened.act(:open)
  expect opened.desk.history is :empty
}
