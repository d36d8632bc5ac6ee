// What a decision is worth.
import ./practice { Hours }
import ./sigma { Tenths }

pub type Decision = claim_it | withhold

pub type Outcome = discovery | lucky_guess | retraction | ruled_out | missed

pub const discovery_bonus = 300
pub const retraction_cost = 500
pub const points_per_sigma = 100
pub const points_per_hour = 10

// What really happened. Both significances use the true background, and not the player's forecast.
pub data Facts {
  has_particle: Bool,
  // How significant the count in the box is.
  evidence: Tenths,
  // How significant the table would make the particle in a typical box.
  reach: Tenths,
  hours_spent: Hours,
}

pub fn outcome(facts: Facts, decision: Decision) -> Outcome {
  match (decision, facts.has_particle) {
    (:claim_it, true) => if facts.evidence >= sigma.evidence { :discovery } else { :lucky_guess }
    (:claim_it, false) => :retraction
    (:withhold, true) => :missed
    (:withhold, false) => :ruled_out
  }
}

// The points before computing time is paid for.
pub fn award(facts: Facts, decision: Decision) -> Int {
  match outcome(facts, decision) {
    :discovery => discovery_bonus + points_for(facts.evidence)
    :lucky_guess => points_for(facts.evidence)
    :ruled_out => points_for(facts.reach)
    :retraction => -retraction_cost
    :missed => 0
  }
}

// A shortfall of collisions is no evidence, and isn't punished.
fn points_for(tenths: Tenths) -> Int { max(Int(tenths), 0) * points_per_sigma / 10 }

pub fn score(facts: Facts, decision: Decision) -> Int {
  // Claiming a particle that isn't there always loses points.
  claim if decision is :claim_it and not facts.has_particle { result < 0 }

  // The points are those in README.md's table. A tenth of a sigma is worth ten.
  claim result + 10 * facts.hours_spent == match (decision, facts.has_particle) {
    (:claim_it, true) => 10 * max(facts.evidence, 0) + if facts.evidence >= 30 { 300 } else { 0 }
    (:claim_it, false) => -500
    (:withhold, true) => 0
    (:withhold, false) => 10 * max(facts.reach, 0)
  }

  award(facts, decision) - points_per_hour * facts.hours_spent
}

pub proof fn wrong_never_beats_right(facts: Facts) {
  claim if facts.has_particle {
    score(facts, :withhold) <= score(facts, :claim_it)
  } else {
    score(facts, :claim_it) < score(facts, :withhold)
  }
}

pub proof fn computing_costs_points(facts: Facts, decision: Decision, hours_spent: Hours) {
  require hours_spent > facts.hours_spent

  claim score(Facts { ..facts, hours_spent }, decision) < score(facts, decision)
}
