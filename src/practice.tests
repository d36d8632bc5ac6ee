import ./hunt { Hunt }
import ./model

test "each doubling costs twice as much as the last, until the time runs out" {
  var rng = random.new(1)
  theory = Theory.invent(edit rng)
  var practice = Practice.new(theory, 2)
  for hours in [1, 2, 4, 8, 16] {
    expect practice.price() == hours
    practice.double(theory)
  }

  expect practice.price() is none
  practice.double(theory)
  expect practice.hours_spent == 31 and practice.background.size == 32_000
}

test "new data isn't a repeat of the old" {
  var rng = random.new(1)
  theory = Theory.invent(edit rng)
  var practice = Practice.new(theory, 2)
  practice.double(theory)
  expect practice.signal[..50] != practice.signal[50..]
  expect practice.background[..1000] != practice.background[1000..]
}

fn all_bought(theory: Theory, seed: u64) -> Practice {
  var practice = Practice.new(theory, seed)
  for _ in 0..5 { practice.double(theory) }
  practice
}

test "no purchase repeats an earlier one, or one from another seed" {
  var rng = random.new(1)
  theory = Theory.invent(edit rng)
  (a, b) = (all_bought(theory, 2), all_bought(theory, 3))

  // A few collisions are alike by chance, where a repeated batch would make 50 or 1,000.
  expect Set.of(a.signal + b.signal).size > 2 * 1600 - 10
  expect Set.of(a.background + b.background).size > 2 * 32_000 - 20
}

test "the free sample and each purchase follow the true odds" {
  var rng = random.new(each(1, 2))
  hunt = Hunt.new(edit rng)
  (theory, limits) = (hunt.theory, hunt.par.limits)
  samples = List.filled_by(8, _ => all_bought(theory, rng.next()))
  for (first, end) in [(0, 1), (1, 2), (2, 4), (4, 8), (8, 16), (16, 32)] {
    batches = F64(samples.size * (end - first))
    signal = samples.sum(sample => model.passing(sample.signal[50 * first..50 * end], limits))
    background =
      samples.sum(sample => model.passing(sample.background[1000 * first..1000 * end], limits))
    expect model.is_near(signal, 50.0 * batches * theory.signal.chance(limits))
    expect model.is_near(background, 1000.0 * batches * theory.background_chance(limits))
  }
}
