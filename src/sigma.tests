import random
import ./model

test against_sample {
  17, 14, 0.75 => -3
  48, 28, 1.75 => 47
  0, 0, 0.25   => 0
  40, 10, 0.25 => 0
  5, 0, 0.25   => 15
  0, 5, 0.25   => -40
}

test "the fair σ follows its formula, for every size of test sample" (count: u16, sampled: u16) {
  for batches in 1..=31 {
    ratio = F64(batches) / 4.0
    expect against_sample(count, sampled, ratio) == model.fair_tenths(count, sampled, ratio)
  }
}

test "the fair σ rises with the box's count, and falls with the sample's" {
  ratio = each(0.25, 1.0, 7.75)
  for count in 0..60 {
    for sampled in 0..60 {
      here = against_sample(count, sampled, ratio)
      expect against_sample(count + 1, sampled, ratio) >= here
      expect against_sample(count, sampled + 1, ratio) <= here
    }
  }
}

// Counts the successes in 2,000 trials, which is nearly a Poisson count.
fn draw_count(mean: F64, edit rng: random.Rng) -> Size {
  var count: Size = 0
  for _ in 0..2000 {
    if rng.chance(mean / 2000.0) { count += 1 }
  }

  count
}

// This is what the briefing promises. It shares no formula with the code.
test "with no particle, a fair 3σ is rare, however small the test sample" {
  (background, ratio) = (each(3.0, 20.0), each(0.25, 1.75))
  var rng = random.new(1), alarms = 0
  for _ in 0..1000 {
    count = draw_count(background, edit rng)
    if against_sample(count, draw_count(background * ratio, edit rng), ratio) >= 30 { alarms += 1 }
  }

  expect alarms < 10
}
