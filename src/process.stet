// A way that collisions come about. It can be simulated, and its true odds can be worked out.
import random { Rng }
import ./collision { Collision, Measure, Reading, measure_count, top_reading }
import ./selection { Limit }

// How likely each reading of one measurement is. `below[r]` is the weight of the readings below r.
pub type Shape { below: List<Int> }

// Every reading is at least this likely, relative to the peak, so that accidents can happen
// anywhere.
const tail = 0.004
const peak_weight = 100_000

// A bell curve, cut off at the ends of the scale.
pub fn Shape.bell(center: F64, width: F64) -> Shape {
  var below: List<Int> = [0], total = 0
  for reading in 0..=top_reading {
    distance = (F64(reading) - center) / width
    height = (-0.5 * distance * distance).exp() + tail
    total += (height * F64(peak_weight)).to_int() else panic("a bell's width is above zero")
    below.push(total)
  }

  Shape { below }
}

fn Shape.total(self) -> Int { @below[top_reading + 1] }

fn Shape.draw(self, edit rng: Rng) -> Reading {
  at = rng.below(@total())
  u8(@below.partition_point(weight => weight <= at) - 1)
}

// Within one process, the measurements are independent.
pub data Process { shapes: [Shape; measure_count] }

pub fn Process.new(shape: fn(Measure) -> Shape) -> Process {
  Process {
    shapes: [
      shape(:mass),
      shape(:energy),
      shape(:angle),
      shape(:missing),
      shape(:tracks),
      shape(:flight),
    ],
  }
}

pub fn Process.simulate(self, edit rng: Rng) -> Collision {
  var readings: [Reading; measure_count] = [0; measure_count]
  for measure in Measure.all {
    readings[Int(measure)] = @shapes[Int(measure)].draw(edit rng)
  }

  Collision { readings }
}

// The true chance that a collision survives. The limits have to be on different measurements.
pub fn Process.chance(self, limits: [Limit]) -> F64 {
  var chance = 1.0
  for limit in limits {
    shape = @shapes[Int(limit.measure)]
    chance *= F64(shape.below[Int(limit.high) + 1] - shape.below[limit.low]) / F64(shape.total())
  }

  chance
}
