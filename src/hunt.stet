// One puzzle: a theory, and how rare its particle is. It's all worked out from the true odds, and
// has nothing to do with what's in the box.
import random { Rng }
import ./collision { Measure }
import ./selection { Selection, Side }
import ./sigma { Tenths }
import ./theory { Theory }

// How many background collisions a box holds, on average.
pub const box_background = 4000

pub type Hunt {
  pub readonly theory: Theory,
  // How many signal collisions a box holds on average, if the particle exists.
  pub readonly box_signal: Size,
  // The best table that a search found. It's a par for the player, who may even beat it.
  pub readonly par: Selection,
}
  // Every hunt can be won.
  claim reach_of(@theory, @box_signal, @par) >= sigma.discovery

// The particle is made just common enough for the par table to reach five sigma.
pub fn Hunt.new(edit rng: Rng) -> Hunt {
  theory = Theory.invent(edit rng)
  par = search(theory)
  var box_signal: Size = 1
  while reach_of(theory, box_signal, par) < sigma.discovery { box_signal += 1 }
  Hunt { theory, box_signal, par }
}

// The background that really survives a table, on average over many boxes.
pub fn Hunt.true_background(self, selection: Selection) -> F64 {
  expected_counts(@theory, @box_signal, selection).1
}

// The significance that a table really gives in a typical box that has the particle.
pub fn Hunt.reach(self, selection: Selection) -> Tenths {
  // The reach that's shown and scored is the one by which every hunt can be won.
  claim if selection == @par { result >= 50 }

  reach_of(@theory, @box_signal, selection)
}

fn reach_of(theory: Theory, box_signal: Size, selection: Selection) -> Tenths {
  (signal, background) = expected_counts(theory, box_signal, selection)
  sigma.of(signal + background, background)
}

fn expected_counts(theory: Theory, box_signal: Size, selection: Selection) -> (F64, F64) {
  (
    F64(box_signal) * theory.signal.chance(selection.limits),
    F64(box_background) * theory.background_chance(selection.limits),
  )
}

// The best limits hardly depend on the amount of signal, so the search uses a usual amount.
const usual_signal = 40

fn merit(theory: Theory, selection: Selection) -> F64 {
  (signal, background) = expected_counts(theory, usual_signal, selection)
  sigma.exact(signal + background, background)
}

// Moves one end at a time to its best place, until none of them moves.
fn search(theory: Theory) -> Selection {
  var best = Selection.new()
  loop {
    before = best
    for measure in Measure.all {
      for side in Side.all {
        tables = best.limit(measure).placements(side).map(limit => best.replacing(limit))
        better =
          tables.max_by(candidate => merit(theory, candidate)) else panic("an end can stay put")
        if merit(theory, better) > merit(theory, best) { best = better }
      }
    }

    if best == before { return best }
  }
}
