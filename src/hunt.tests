import ./selection { Limit }

fn hunt_for(seed: u32) -> Hunt {
  var rng = random.new(seed)
  Hunt.new(edit rng)
}

fn expect_rare_and_hidden(hunt: Hunt) {
  // The faintest particle, at the far ends of the ranges in `Theory.invent`, needs 121.
  expect 10 <= hunt.box_signal <= 121
  expect hunt.reach(Selection.new()) < 20
  expect 50 <= hunt.reach(hunt.par) <= 53
}

test "the particle is rare, and hidden until the limits are tuned" (seed: u32) {
  expect_rare_and_hidden(hunt_for(seed))
}

test "even a particle that's much like its background can be found" {
  hunt = hunt_for(2_686_996)
  expect hunt.box_signal == 106
  expect_rare_and_hidden(hunt)
}

test "no one row is enough for a discovery" (seed: u32, limit: Limit) {
  expect hunt_for(seed).reach(Selection.new().replacing(limit)) < sigma.discovery
}

test "the tightest table still has some background, so its significance is finite" (seed: u32) {
  hunt = hunt_for(seed)
  var tightest = Selection.new()
  for measure in Measure.all { tightest = tightest.replacing(Limit { measure, low: 60 }) }
  expect hunt.true_background(tightest) > 0.0 and hunt.reach(tightest) == 0
}
