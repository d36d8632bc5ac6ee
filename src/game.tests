import ./sigma

const window = Limit { measure: :mass, low: 25, high: 35 }

fn after(actions: [Action]) -> Game {
  var game = Game.new(1)
  for action in actions { game.act(action) }
  game
}

test "a seed always gives the same game, and another seed gives another" {
  expect Game.new(1) == Game.new(1)
  expect Game.new(1).box != Game.new(2).box
}

test "the box isn't drawn from the same random numbers as the practice data" {
  game = after([:buy_practice, :buy_practice])
  practiced = Set.of(game.desk.practice.background)
  expect game.box.background.count(event => practiced.has(event)) < 5
}

test "opening freezes the table, and shows the sample that was there from the start" {
  game = after([:set(window), :buy_practice, :open])
  expect game.desk.stage == :opened(Opening {
    frozen: Selection.new().replacing(window),
    recorded: Game.new(1).box.recorded,
  })
}

test "an open box allows no edit, purchase or second opening" {
  late: Action = each(:set(window), :buy_practice, :open)
  expect after([:open, late]) == after([:open])
}

test "there's no deciding before the box is open" {
  expect after([:decide(each(Decision.all))]) == after([])
}

test "the verdict counts the frozen table against the true background" {
  game = after([:set(window), :buy_practice, :open, :decide(:claim_it)])
  :judged(opening, verdict) = game.desk.stage else panic("it's judged")
  passed = game.box.recorded.count(event => 25 <= event.readings[0] <= 35)
  background = 4000.0 * game.desk.hunt.theory.background_chance([window])
  expect verdict.facts.evidence == sigma.of(F64(passed), background)
  expect verdict.facts.reach == game.desk.hunt.reach(opening.frozen)
    and verdict.facts.hours_spent == 1
}

test "whatever follows the opening, only the first decision bears on the verdict" (
  late: List<Action>,
) {
  tuned: List<Action> = [:set(window), :open]
  decisions = late.filter(action => action is :decide(_))
  expect after(tuned + late).desk.stage == after(tuned + decisions.first_items(1)).desk.stage
}

test "the table can be edited again after the verdict" {
  expect after([:open, :decide(:withhold), :set(window)]).desk.selection.limit(:mass) == window
}
