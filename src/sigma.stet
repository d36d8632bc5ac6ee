// Significance: how far a count stands above its background, in standard deviations.

// In tenths, so that the number on the screen is the very one that's scored.
pub type Tenths = i32

// The usual bars for "evidence" and for "discovery".
pub const evidence = 30
pub const discovery = 50

// The likelihood ratio test for a Poisson count. It's negative for a count below the background.
pub fn exact(count: F64, background: F64) -> F64 {
  require count >= 0.0, background > 0.0

  // Rounding can leave this a hair below zero when the two are nearly equal.
  size = max(2.0 * (gain(count, background) - (count - background)), 0.0).sqrt()
  if count < background { -size } else { size }
}

pub fn of(count: F64, background: F64) -> Tenths { rounded(exact(count, background)) }

// The same test, when the background is only known from `sampled`, which is the count in a sample
// that's `ratio` times as large. Each count is set against its share of their total.
pub fn against_sample(count: Size, sampled: Size, ratio: F64) -> Tenths {
  require ratio > 0.0

  (n, k) = (F64(count), F64(sampled))
  share = (n + k) / (1.0 + ratio)
  size = max(2.0 * (gain(n, share) + gain(k, ratio * share)), 0.0).sqrt()
  rounded(if n * ratio < k { -size } else { size })
}

fn gain(count: F64, expected: F64) -> F64 {
  if count == 0.0 { 0.0 } else { count * (count / expected).ln() }
}

fn rounded(sigmas: F64) -> Tenths {
  i32((sigmas * 10.0).round().to_int() else panic("counts are finite"))
}

pub fn label(tenths: Tenths) -> Text {
  "{if tenths < 0 { "-" } else { "" }}{tenths.abs() / 10}.{tenths.abs() % 10}σ"
}

expect of(10.0, 10.0) == 0
expect of(20.0, 10.0) == 28
expect of(0.0, 8.0) == -40
expect of(10_300.0, 10_000.0) == 30  // A large count tends to excess / √background.
expect label(52) == "5.2σ" and label(-3) == "-0.3σ"

test "one more collision never looks less significant" (count: u16, background: u16) {
  expected = F64(background) / 10.0 + 0.01
  expect of(F64(count) + 1.0, expected) >= of(F64(count), expected)
}
