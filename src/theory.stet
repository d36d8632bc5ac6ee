// An invented particle, and the ordinary collisions that it hides among. A theory says how the
// particle would look, and not whether it exists.
import random { Rng }
import ./collision { Collision, Measure, top_reading }
import ./process { Process, Shape }
import ./selection { Limit }

const names = [
  "wimplet", "gloomino", "snarkon", "tiptoeon", "phantino", "murkon", "shyon", "elusino",
  "perhapson", "furtino", "skulkon", "hushino",
]

// This share of the background imitates the particle in two measurements.
const lookalike_share = 0.1

pub type Theory {
  pub readonly name: Text,
  pub readonly signal: Process,
  ordinary: Process,
  lookalike: Process,
}

// The center and width of an ordinary collision's readings.
table ordinary_bell(measure: Measure) -> (F64, F64) {
  :mass    => (0.0, 32.0)
  :energy  => (16.0, 13.0)
  :angle   => (42.0, 14.0)
  :missing => (6.0, 15.0)
  :tracks  => (30.0, 11.0)
  :flight  => (0.0, 19.0)
}

// The particle has a narrow peak in mass, and differs from ordinary collisions in three other
// measurements. The last two are decoys, where any difference in a sample is an accident.
pub fn Theory.invent(edit rng: Rng) -> Theory {
  name = rng.choice(names) else panic("there are names")
  ordinary = Process.new(measure => {
    (center, width) = ordinary_bell(measure)
    Shape.bell(center, width)
  })

  var signal = ordinary, lookalike = ordinary
  signal.shapes[Int(Measure.mass)] =
    Shape.bell(uniform(edit rng, 14.0, 44.0), uniform(edit rng, 2.5, 4.0))
  for index, measure in rng.sample(Measure.all.filter(other => other != :mass), 3) {
    shape = telling_shape(edit rng, measure)
    signal.shapes[Int(measure)] = shape
    if index < 2 { lookalike.shapes[Int(measure)] = shape }
  }

  Theory { name, signal, ordinary, lookalike }
}

// A bell that's off to one side of the ordinary one, on a side where the scale has room.
fn telling_shape(edit rng: Rng, measure: Measure) -> Shape {
  (center, width) = ordinary_bell(measure)
  shift = width * uniform(edit rng, 1.1, 1.6)
  centers = [center - shift, center + shift].filter(at => 6.0 <= at <= F64(top_reading - 6))
  Shape.bell(rng.choice(centers) else panic("one side has room"), uniform(edit rng, 6.0, 9.0))
}

fn uniform(edit rng: Rng, low: F64, high: F64) -> F64 { low + (high - low) * rng.float() }

pub fn Theory.simulate_background(self, edit rng: Rng) -> Collision {
  if rng.chance(lookalike_share) {
    @lookalike.simulate(edit rng)
  } else {
    @ordinary.simulate(edit rng)
  }
}

// The true chance that a background collision survives.
pub fn Theory.background_chance(self, limits: [Limit]) -> F64 {
  lookalike_share * @lookalike.chance(limits) + (1.0 - lookalike_share) * @ordinary.chance(limits)
}
