// The simulated collisions that the player tunes on. Unlike the box's, they come sorted into signal
// and background.
import random
import ./collision { Collision }
import ./theory { Theory }

pub const batch_signal = 50
pub const batch_background = 1000

pub type Practice { pub readonly signal: List<Collision>, pub readonly background: List<Collision> }

pub fn Practice.new(theory: Theory, seed: u64) -> Practice {
  var rng = random.new(seed)
  Practice {
    signal: List.filled_by(batch_signal, _ => theory.signal.simulate(edit rng)),
    background: List.filled_by(batch_background, _ => theory.simulate_background(edit rng)),
  }
}
