import ./counts

const centered = Process.new(_ => Shape.bell(30.0, 5.0))

expect centered.chance([Limit { measure: :mass }]) == 1.0

test "about two thirds of a bell is within a width of its center" {
  expect 0.68 < centered.chance([Limit { measure: :mass, low: 25, high: 35 }]) < 0.73
}

test "simulated collisions survive as often as the odds say, even at the ends of the scale" {
  limits: List<Limit> = each(
    [Limit { measure: :mass, low: 0, high: 0 }],
    [Limit { measure: :flight, low: 60, high: 60 }],
    [Limit { measure: :angle, low: 24, high: 24 }],
    [Limit { measure: :mass, low: 28, high: 40 }, Limit { measure: :tracks, low: 0, high: 27 }],
  )
  var rng = random.new(1)
  sample = List.filled_by(100_000, _ => centered.simulate(edit rng))
  expected = 100_000.0 * centered.chance(limits)
  expect (F64(counts.survivors(sample, limits)) - expected).abs() < 4.0 * expected.sqrt()
}
