// What the detector records about a collision.

// Every measurement is read on a scale of whole steps, so that a limit is never a rounding matter
// and a plot has one column for each reading.
pub const top_reading = 60
pub type Reading = u8 where it <= top_reading

// A reading of r stands for `origin + r * step` units.
pub table Measure | title: Str       | unit: Str | origin: u8 | step: u8 {
  mass            | "Mass"           | " GeV"    | 100        | 2
  energy          | "Energy"         | " GeV"    | 0          | 5
  angle           | "Angle"          | "°"       | 0          | 3
  missing         | "Missing energy" | " GeV"    | 0          | 2
  tracks          | "Tracks"         | ""        | 2          | 1
  flight          | "Flight path"    | " µm"     | 0          | 10
}

pub const measure_count = 6

// Nothing in a collision says whether the particle made it.
pub data Collision { readings: [Reading; measure_count] }

pub fn Collision.reading(self, measure: Measure) -> Reading { @readings[Int(measure)] }

// A reading in the measurement's own units, such as "124 GeV".
pub fn Measure.label(self, reading: Reading) -> Text {
  "{Int(@origin) + Int(reading) * Int(@step)}{@unit}"
}

expect Measure.all.size == measure_count
expect Measure.mass.label(12) == "124 GeV" and Measure.angle.label(top_reading) == "180°"
