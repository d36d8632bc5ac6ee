// Robots play many hunts, to check that the game teaches what it's meant to. They see only the
// desk.
import ./collision { Measure }
import ./counts
import ./desk { Desk }
import ./game { Game }
import ./scoring { Decision }
import ./seed { Seed }
import ./selection { Limit, Side }
import ./sigma
import ./verdict { Verdict }

const hunts = 40

// The place for one end that makes the forecast look best.
fn best_looking(desk: Desk, measure: Measure, side: Side) -> Limit {
  others = desk.selection.others(measure)
  signal = counts.histogram(desk.practice.signal, others, measure)
  background = counts.histogram(desk.practice.background, others, measure)
  signal_weight = F64(desk.hunt.box_signal) / F64(desk.practice.signal.size)
  background_weight = 4000.0 / F64(desk.practice.background.size)
  desk.selection.limit(measure).placements(side).max_by(limit => {
    s = signal_weight * F64(signal[limit.low..=limit.high].sum())
    b = background_weight * max(F64(background[limit.low..=limit.high].sum()), 0.5)
    sigma.exact(s + b, b)
  }) else panic("an end can stay put")
}

data Result { promise: Int, verdict: Verdict }

// Buys data, tunes greedily, and claims whatever appears to have three sigma.
fn play_greedily(seed: u32, doublings: Int) -> Result {
  var game = Game.new(Seed { hunt: seed })
  for _ in 0..doublings { game.act(:buy_practice) }
  for _ in 0..3 {
    for measure in Measure.all {
      for side in Side.all {
        limit = best_looking(game.desk, measure, side)
        game.act(:set(game.desk.selection.replacing(limit), :move(measure, side)))
      }
    }
  }

  game.act(:open)
  opening = game.desk.stage.opening() else panic("it's open")
  forecast = game.desk.forecast(opening.frozen)
  apparent = forecast.apparent(counts.survivors(opening.recorded, opening.frozen.limits))
  Result {
    promise: forecast.promise(),
    verdict: decide(edit game, if apparent >= 30 { :claim_it } else { :withhold }),
  }
}

fn decide(edit game: Game, decision: Decision) -> Verdict {
  game.act(:decide(decision))
  :judged(_, verdict) = game.desk.stage else panic("it's judged")
  verdict
}

fn mean(results: [Result], value: fn(Result) -> Int) -> Int { results.sum(value) / results.size }

fn season(doublings: Int) -> List<Result> {
  List.filled_by(hunts, seed => play_greedily(u32(seed), doublings))
}

test "tight limits on the first sample look wonderful, and aren't" {
  results = season(doublings: 0)
  expect mean(results, played => played.promise) > 70
  expect mean(results, played => played.verdict.facts.reach) < 35
  expect mean(results, played => played.verdict.score) < 100
}

test "more data makes the forecast honest, and is worth its price up to a point" {
  set_time_limit(120s)
  (plenty, everything) = (season(doublings: 4), season(doublings: 5))
  expect mean(plenty, played => played.promise - played.verdict.facts.reach) < 12
  expect mean(plenty, played => played.verdict.score) > 300
  expect mean(everything, played => played.verdict.score)
    < mean(plenty, played => played.verdict.score)
}

test "guessing without tuning earns next to nothing" {
  decision = each(Decision.all)
  scores = List.filled_by(hunts, seed => {
    var game = Game.new(Seed { hunt: u32(seed) })
    game.act(:open)
    decide(edit game, decision).score
  })

  expect scores.sum() / hunts < 100
}

test "the par table really finds five sigma in boxes that have the particle, and none in the rest" {
  results = List.filled_by(200, seed => {
    var game = Game.new(Seed { hunt: u32(seed) })
    game.act(:set(game.desk.hunt.par, :load))
    game.act(:open)
    decide(edit game, :claim_it).facts
  })

  // One box's evidence varies by a little over a sigma, so the mean of a hundred is this close.
  (has_particle, expected) = each((true, 50), (false, 0))
  alike = results.filter(facts => facts.has_particle == has_particle)
  expect (alike.sum(facts => Int(facts.evidence)) / alike.size - expected).abs() <= 5
}
