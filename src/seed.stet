// The numbers that a game is made from, by which it can be played again.

// A player could find `hunt` by searching for the number that gives their screen, so the box has a
// number of its own. A player may leave that out, and the box then follows from `hunt`.
pub data Seed { hunt: u32, box: u64? = none }

// The particle's name and whether it exists are each the first draw from their own number. So if
// those are equal, the name gives the box away.
pub fn Seed.has_equal_numbers(self) -> Bool { @box == u64(@hunt) }

pub fn Seed.random() -> Seed {
  // Each part is a fresh draw, so neither follows from the other or from an earlier seed.
  claim last Random.below(1 << 32) returned number and result.hunt == number
  claim last Random.bytes(8) returned bytes and result.box == bytes.load_le64(0)
  claim not result.has_equal_numbers()

  loop {
    seed = Seed { hunt: u32(Random.below(1 << 32)), box: Random.bytes(8).load_le64(0) }
    if not seed.has_equal_numbers() { return seed }
  }
}

// Such as "3-1415926", or just "3".
pub Seed is Shown {
  fn text(self) -> Text {
    if @box is some(box) { "{@hunt}-{box}" } else { "{@hunt}" }
  }
}

pub Seed is FromText {
  misfit = "must be a seed from a verdict, or a number from 0 to 4294967295"

  fn read(text: Str) -> Seed? {
    (first, second) = text.cut('-')
    hunt = try u32.of(try first.to_u64())
    digits = second else return Seed { hunt }
    Seed { hunt, box: try digits.to_u64() }
  }
}
