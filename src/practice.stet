// The simulated collisions that the player tunes on. Unlike the box's, they come sorted into signal
// and background.
import random
import ./collision { Collision }
import ./theory { Theory }

// An hour of computing makes one batch. The first batch is free.
pub const batch_signal = 50
pub const batch_background = 1000

// Enough to double the sample five times.
pub const budget_hours = 31
pub type Hours = Int where 0 <= it <= budget_hours

pub type Practice {
  pub readonly signal: List<Collision>,
  pub readonly background: List<Collision>,
  pub readonly hours_spent: Hours = 0,
  seed: u64,
}
  // The player has just the data that they've paid for.
  claim @signal.size == batch_signal * (1 + @hours_spent)
  claim @background.size == batch_background * (1 + @hours_spent)

pub fn Practice.new(theory: Theory, seed: u64) -> Practice {
  claim result.hours_spent == 0

  (signal, background) = simulate_batches(theory, seed, first: 0, batches: 1)
  Practice { signal, background, seed }
}

// The hours that it takes to double the sample, or none if there aren't that many left.
pub fn Practice.price(self) -> Hours? {
  spec needed = @background.size / batch_background
  claim if needed <= budget_hours - @hours_spent { result == needed } else { result is none }

  batches = 1 + @hours_spent
  if @hours_spent + batches <= budget_hours { batches } else { none }
}

// Does nothing if there isn't the time.
pub fn Practice.double(edit self, theory: Theory) {
  claim if (old self).price() is some(hours) {
    @hours_spent == old @hours_spent + hours and @background.size == 2 * (old @background).size
  } else {
    identical(self, old self)
  }

  // An unlucky sample can't be traded in.
  claim @signal[..(old @signal).size] == old @signal
  claim @background[..(old @background).size] == old @background

  hours = @price() else return
  (signal, background) = simulate_batches(theory, @seed, first: 1 + @hours_spent, batches: hours)
  @signal.append(signal)
  @background.append(background)
  @hours_spent += hours
}

// The signal and the background that have been added since `hours` had been spent.
pub fn Practice.bought_since(self, hours: Hours) -> ([Collision], [Collision]) {
  require hours <= @hours_spent

  (@signal[batch_signal * (1 + hours)..], @background[batch_background * (1 + hours)..])
}

fn simulate_batches(
  theory: Theory,
  seed: u64,
  first: Int,
  batches: Hours,
) -> (List<Collision>, List<Collision>) {
  var rng = random.stream(seed, first)
  (
    List.filled_by(batches * batch_signal, _ => theory.signal.simulate(edit rng)),
    List.filled_by(batches * batch_background, _ => theory.simulate_background(edit rng)),
  )
}
