import ./model
import ./selection { Selection }

// A box with no particle, whose background happens to be the very collisions that this one has.
pub fn lookalike_of(box: Experiment) -> Experiment {
  Experiment { has_particle: false, signal: [], background: box.recorded, recorded: box.recorded }
}

test "a Poisson count has its mean for a variance" {
  var rng = random.new(1)
  draws = List.filled_by(4000, _ => F64(poisson(50, edit rng)))
  mean = draws.sum() / 4000.0
  variance = draws.sum(draw => (draw - mean).powi(2)) / 4000.0
  expect 49.5 < mean < 50.5 and 46.0 < variance < 54.0
}

test "about half of all boxes have the particle, mixed in with the rest" {
  var rng = random.new(1)
  hunt = Hunt.new(edit rng)
  boxes = List.filled_by(100, seed => Experiment.run(hunt, u64(seed)))
  expect 35 <= boxes.count(box => box.has_particle) <= 65
  for box in boxes {
    expect 3700 < box.background.size < 4300
    expect box.has_particle == (box.signal.size > 0)
    expect box.recorded != box.signal + box.background
  }
}

// The variance of some counts about this mean, as a share of it. For Poisson counts that's 1.
fn spread(sizes: [Size], mean: Size) -> F64 {
  F64(sizes.sum(size => (size - mean).pow(2))) / F64(sizes.size * mean)
}

test "boxes follow the true odds that they're scored by" {
  var rng = random.new(each(1, 2))
  hunt = Hunt.new(edit rng)
  boxes = List.filled_by(200, _ => Experiment.run(hunt, rng.next()))
  full = boxes.filter(box => box.has_particle)
  for selection in [Selection.new(), hunt.par] {
    mean = model.truly_expected(hunt, selection.limits)
    expect model.is_near(
      full.sum(box => model.passing(box.signal, selection.limits)),
      F64(full.size) * mean.signal,
    )

    // The background is the same with the particle or without it.
    for has_particle in [true, false] {
      alike = boxes.filter(box => box.has_particle == has_particle)
      expect model.is_near(
        alike.sum(box => model.passing(box.background, selection.limits)),
        F64(alike.size) * mean.background,
      )
    }
  }

  expect 0.6 < spread(full.map(box => box.signal.size), hunt.box_signal) < 1.4
  expect 0.7 < spread(boxes.map(box => box.background.size), 4000) < 1.3

  // The signal could be anywhere in the recording, so the count doesn't give it away as it runs.
  early = full.sum(box => {
    signal = Set.of(box.signal)
    box.recorded[..box.recorded.size / 2].count(event => signal.has(event))
  })

  expect model.is_near(early, F64(full.sum(box => box.signal.size)) / 2.0)
}
