import random
import ./selection { Limit }

const light = Collision { readings: [5, 0, 0, 0, 0, 0] }
const heavy = Collision { readings: [40, 0, 0, 0, 0, 0] }

// The forecast when half the signal survives, with this many of 1,000 background collisions.
fn with_survivors(background: Size) -> (Hunt, Forecast) {
  var rng = random.new(1)
  hunt = Hunt.new(edit rng)
  sample = List.filled_by(1000, at => if at < background { heavy } else { light })
  (
    hunt,
    of(hunt, [light, heavy], sample, Selection.new().replacing(Limit { measure: :mass, low: 30 })),
  )
}

test "survivors are scaled up to the size of the box" {
  (hunt, forecast) = with_survivors(9)
  expect forecast == Forecast {
    signal: F64(hunt.box_signal) / 2.0,
    background: 36.0,
    uncertainty: 4.0 * (9.0 * 991.0 / 1000.0).sqrt(),
    support: 9,
  }
}

test "no surviving background looks wonderful, but not infinitely so" {
  (_, forecast) = with_survivors(0)
  expect forecast.background == 2.0 and forecast.uncertainty == 4.0
  expect with_survivors(1).1.promise() < forecast.promise() < 150
}

test "a table that keeps everything is unsure of its background by no more than one collision" {
  (_, forecast) = with_survivors(1000)
  expect forecast.background == 4000.0 and forecast.uncertainty <= 4.0
}

// This measures the forecasts against the truth, so it shares no formula with the code.
test "the ± is how far off forecasts really are, for a table that keeps little or nearly all" {
  var rng = random.new(1)
  hunt = Hunt.new(edit rng)
  selection = Selection.new().replacing(Limit { measure: :mass, high: each(0, 5, 20, 40, 55) })
  size = each(1000, 4000)
  forecasts = List.filled_by(400, _ => {
    sample = List.filled_by(size, _ => hunt.theory.simulate_background(edit rng))
    of(hunt, [light], sample, selection)
  })

  truth = hunt.true_background(selection)
  stated = forecasts.sum(forecast => forecast.uncertainty.powi(2))
  real = forecasts.sum(forecast => (forecast.background - truth).powi(2))

  // From 400 samples, this ratio is good to about 0.035.
  expect 0.86 < (stated / real).sqrt() < 1.14
}
