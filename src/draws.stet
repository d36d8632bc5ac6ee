// Deals a hunt from its number. This makes no box, and can't see into one.
import random
import ./experiment { Experiment }
import ./hunt { Hunt }

// What a hunt's number is spent on. The last share makes the box, if that has no number of its own.
pub data Draws { hunt: Hunt, practice_seed: u64, box_seed: u64 }

pub fn Draws.of(number: u32) -> Draws {
  claim never uses Experiment.run
  claim last random.Rng.next returned drawn and drawn == result.box_seed

  var rng = random.new(number)
  hunt = Hunt.new(edit rng)
  practice_seed = rng.next()
  Draws { hunt, practice_seed, box_seed: rng.next() }
}
