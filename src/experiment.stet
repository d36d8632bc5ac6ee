// What's in the box.
import random { Rng }
import ./collision { Collision }
import ./hunt { Hunt, box_background }

pub type Experiment {
  pub readonly has_particle: Bool,
  pub readonly signal: List<Collision>,
  pub readonly background: List<Collision>,
  // Both kinds, shuffled together as the detector records them.
  pub readonly recorded: List<Collision>,
}
  claim is_permutation(@recorded, @signal + @background)
  claim @has_particle or @signal.is_empty()

// The particle exists in half of all hunts.
pub fn Experiment.run(hunt: Hunt, seed: u64) -> Experiment {
  // Nothing about the hunt, such as how common its particle would be, hints at whether it exists.
  claim result.has_particle == is_heads(seed)

  var rng = random.new(seed)
  has_particle = rng.chance(0.5)
  signal_size = if has_particle { poisson(hunt.box_signal, edit rng) } else { 0 }

  // This varies too, or the size of the sample would give the answer away.
  background_size = poisson(box_background, edit rng)

  signal = List.filled_by(signal_size, _ => hunt.theory.signal.simulate(edit rng))
  background = List.filled_by(background_size, _ => hunt.theory.simulate_background(edit rng))
  var recorded = signal + background
  rng.shuffle(edit recorded)
  Experiment { has_particle, signal, background, recorded }
}

// Whether a seed's first toss of a fair coin comes up heads. Only the claim above uses this.
fn is_heads(seed: u64) -> Bool {
  var rng = random.new(seed)
  rng.chance(0.5)
}

// Counts the random arrivals, at a rate of one per unit of time, until the time is `mean`.
fn poisson(mean: Size, edit rng: Rng) -> Size {
  var count: Size = 0, time = 0.0
  loop {
    time -= (1.0 - rng.float()).ln()
    if time >= F64(mean) { return count }
    count += 1
  }
}
