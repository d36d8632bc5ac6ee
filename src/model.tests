// A slow and plain account of the numbers that the player is shown, written from the rules alone.
// It does its own counting and arithmetic, so that one slip can't change both.
import ./collision { Collision }
import ./hunt { Hunt }
import ./selection { Limit }

pub fn passing(sample: [Collision], limits: [Limit]) -> Int {
  sample.count(
    event => limits.all(limit => limit.low <= event.readings[Int(limit.measure)] <= limit.high)
  )
}

// The Poisson likelihood ratio, in standard deviations.
pub fn significance(count: F64, background: F64) -> F64 {
  log_ratio = background
    - count
    + if count > 0.0 { count * (count.ln() - background.ln()) } else { 0.0 }
  (2.0 * log_ratio).abs().sqrt() * if count < background { -1.0 } else { 1.0 }
}

pub fn tenths(count: F64, background: F64) -> Int {
  (10.0 * significance(count, background)).round().to_int() else panic("it's finite")
}

pub fn sigmas(count: F64, background: F64) -> Text { label(tenths(count, background)) }

pub fn label(in_tenths: Int) -> Text { "{(F64(in_tenths) / 10.0).to_fixed(1)}σ" }

// The fair σ, as NOTES.md writes it.
pub fn fair_tenths(in_box: Int, in_sample: Int, t: F64) -> Int {
  (n, k) = (F64(in_box), F64(in_sample))
  first = if in_box == 0 { 0.0 } else { 2.0 * n * (n * (1.0 + t) / (n + k)).ln() }
  second = if in_sample == 0 { 0.0 } else { 2.0 * k * (k * (1.0 + t) / (t * (n + k))).ln() }
  size = (10.0 * (first + second).abs().sqrt()).round().to_int() else panic("it's finite")
  if n * t < k { -size } else { size }
}

// How many collisions will pass in a box that has the particle.
pub data Expected { signal: F64, background: F64, uncertainty: F64 = 0.0 }

// As a practice sample has it.
pub fn expected(
  box_signal: Int,
  signal: [Collision],
  background: [Collision],
  limits: [Limit],
) -> Expected {
  left = F64(passing(background, limits))
  size = F64(background.size)
  (kept, lost) = (max(left, 1.0) / size, max(size - left, 1.0) / size)
  Expected {
    signal: F64(box_signal * passing(signal, limits)) / F64(signal.size),
    background: 4000.0 * max(left, 0.5) / size,
    uncertainty: 4000.0 * (kept * lost / size).sqrt(),
  }
}

// As the true odds have it. Those come from the game, whose own tests set them beside simulations.
pub fn truly_expected(hunt: Hunt, limits: [Limit]) -> Expected {
  Expected {
    signal: F64(hunt.box_signal) * hunt.theory.signal.chance(limits),
    background: 4000.0 * hunt.theory.background_chance(limits),
  }
}

pub fn Expected.promise(self) -> Text { sigmas(@signal + @background, @background) }

// Whether a total of Poisson counts is within four standard deviations of its mean.
pub fn is_near(total: Int, mean: F64) -> Bool { (F64(total) - mean).abs() < 4.0 * mean.sqrt() }
