import ./counts

test "the particle differs in mass and three other measurements" (seed: u32) {
  var rng = random.new(seed)
  theory = Theory.invent(edit rng)
  differing = Measure.all.filter(
    measure => theory.signal.shapes[Int(measure)] != theory.ordinary.shapes[Int(measure)]
  )
  expect differing.size == 4 and differing.has(:mass)
}

test "simulated background survives as often as the odds say" {
  var rng = random.new(each(0..5))
  theory = Theory.invent(edit rng)
  limits = [Limit { measure: :energy, low: 25 }, Limit { measure: :missing, low: 20 }]
  sample = List.filled_by(50_000, _ => theory.simulate_background(edit rng))
  expected = 50_000.0 * theory.background_chance(limits)
  expect (F64(counts.survivors(sample, limits)) - expected).abs() < 4.0 * expected.sqrt()
}
