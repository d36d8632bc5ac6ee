// A box with no particle, whose background happens to be the very collisions that this one has.
pub fn lookalike_of(box: Experiment) -> Experiment {
  Experiment { has_particle: false, signal: [], background: box.recorded, recorded: box.recorded }
}

test "a Poisson count has its mean for a variance" {
  var rng = random.new(1)
  draws = List.filled_by(4000, _ => F64(poisson(50, edit rng)))
  mean = draws.sum() / 4000.0
  variance = draws.sum(draw => (draw - mean).powi(2)) / 4000.0
  expect 49.5 < mean < 50.5 and 46.0 < variance < 54.0
}

test "about half of all boxes have the particle, mixed in with the rest" {
  var rng = random.new(1)
  hunt = Hunt.new(edit rng)
  boxes = List.filled_by(100, seed => Experiment.run(hunt, u64(seed)))
  expect 35 <= boxes.count(box => box.has_particle) <= 65
  for box in boxes {
    expect 3700 < box.background.size < 4300
    expect box.has_particle == (box.signal.size > 0)
    expect box.recorded != box.signal + box.background
  }
}
