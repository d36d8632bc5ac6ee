const window = Limit { measure: :mass, low: 25, high: 35 }

fn after(actions: [Action]) -> Game {
  var game = Game.new(1)
  for action in actions { game.act(action) }
  game
}

test "a seed always gives the same game, and another seed gives another" {
  expect Game.new(1) == Game.new(1)
  expect Game.new(1).box != Game.new(2).box
}

test "the box isn't drawn from the same random numbers as the practice data" {
  game = after([:buy_practice, :buy_practice])
  practiced = Set.of(game.desk.practice.background)
  expect game.box.background.count(event => practiced.has(event)) < 5
}

test "opening freezes the table, and shows the sample that was there from the start" {
  game = after([:set(window), :buy_practice, :open])
  expect game.desk.stage == :opened(Opening {
    frozen: Selection.new().replacing(window),
    recorded: Game.new(1).box.recorded,
  })
}

test "an open box allows no edit, purchase or second opening" {
  late: Action = each(:set(window), :buy_practice, :open)
  expect after([:open, late]) == after([:open])
}
