import random
import ./collision { Reading }

fn with_mass_and_angle(mass: Reading, angle: Reading) -> Collision {
  Collision { readings: [mass, 0, angle, 0, 0, 0] }
}

const sample = [
  with_mass_and_angle(9, 30),
  with_mass_and_angle(10, 30),
  with_mass_and_angle(20, 30),
  with_mass_and_angle(21, 30),
  with_mass_and_angle(15, 31),
]

const mass_window = Limit { measure: :mass, low: 10, high: 20 }
const one_angle = Limit { measure: :angle, low: 30, high: 30 }

expect survivors([], [mass_window]) == 0
expect survivors(sample, []) == 5
expect survivors(sample, [mass_window]) == 3
expect survivors(sample, [mass_window, one_angle]) == 2

test "a row counts what it keeps alone, and what the other rows keep" {
  selection = Selection.new().replacing(mass_window).replacing(one_angle)
  expect for_row(sample, selection, :mass) == RowCounts { alone: 3, without: 4 }
  expect for_row(sample, selection, :angle) == RowCounts { alone: 4, without: 3 }
  expect for_row(sample, selection, :tracks) == RowCounts { alone: 5, without: 2 }
}

test "sifting by one limit at a time, in any order, leaves as many" (
  events: List<Collision>,
  limits: List<Limit>,
  seed: u32,
) {
  var rng = random.new(seed), order = copy limits.first_items(3), left = copy events
  rng.shuffle(edit order)
  for limit in order {
    left.retain(event => limit.low <= event.reading(limit.measure) <= limit.high)
  }

  expect survivors(events, limits.first_items(3)) == left.size
}

test "a histogram has the survivors at each reading" {
  bins = histogram(sample, [mass_window], :angle)
  expect bins[30] == 2 and bins[31] == 1 and bins.sum() == 3
}
