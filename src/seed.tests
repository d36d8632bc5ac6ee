test "a seed that's been shown can be typed back in" (seed: Seed) {
  expect Seed.read("{seed}") == seed
}

test "a seed has one number or two, up to the largest of each" {
  expect Seed.read("3") == Seed { hunt: 3 }
  expect Seed.read("0-0") == Seed { hunt: 0, box: 0 }
  expect Seed.read("4294967295-18446744073709551615")
    == Seed { hunt: u32.max_value(), box: u64.max_value() }
}

test "anything else is refused, and isn't taken for another seed" {
  text = each("", "-", "-1", "1-", "1--2", "1-2-3", "1-x", "4294967296-1", "1-18446744073709551616")
  expect Seed.read(text) is none
}

test "a random seed never has the same number twice" {
  Random.below.answer_next(42)
  Random.bytes.answer_next(copy u64(42).le_bytes()[..])
  seed = Seed.random()
  expect seed.box != u64(seed.hunt)
}
