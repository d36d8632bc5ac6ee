// The judging of a hunt, which reveals the truth.
import ./counts
import ./experiment { Experiment }
import ./hunt { Hunt }
import ./practice { Hours }
import ./scoring { Decision, Facts }
import ./selection { Selection }
import ./sigma

pub data Verdict { decision: Decision, truth: Experiment, facts: Facts, score: Int }

pub fn judge(
  hunt: Hunt,
  box: Experiment,
  frozen: Selection,
  hours_spent: Hours,
  decision: Decision,
) -> Verdict {
  claim result.decision == decision and identical(result.truth, box)
  claim result.facts.has_particle == box.has_particle and result.facts.hours_spent == hours_spent
  claim result.score == scoring.score(result.facts, decision)

  // Both significances are the frozen table's, against the true background.
  claim result.facts.evidence
    == sigma.of(F64(counts.survivors(box.recorded, frozen.limits)), hunt.true_background(frozen))
  claim result.facts.reach == hunt.reach(frozen)

  passed = counts.survivors(box.recorded, frozen.limits)
  facts = Facts {
    has_particle: box.has_particle,
    evidence: sigma.of(F64(passed), hunt.true_background(frozen)),
    reach: hunt.reach(frozen),
    hours_spent,
  }

  Verdict { decision, truth: box, facts, score: scoring.score(facts, decision) }
}
