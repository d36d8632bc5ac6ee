// Tells the player what was really in the box, and how their score came about.
import extra/term_ui as ui
import extra/tui { Style }
import ./counts
import ./desk { Desk, Opening }
import ./paint
import ./scoring { Outcome }
import ./sigma
import ./verdict { Verdict }

table headline(outcome: Outcome) -> (Str, Style) {
  :discovery   => ("DISCOVERY!", paint.good)
  :lucky_guess => ("A LUCKY GUESS.", paint.warning)
  :ruled_out   => ("RULED OUT.", paint.good)
  :retraction  => ("RETRACTED.", paint.bad)
  :missed      => ("SCOOPED.", paint.bad)
}

fn story(outcome: Outcome, name: Str) -> Text {
  match outcome {
    :discovery => "The {name} is real, and you saw it first."
    :lucky_guess => "The {name} is real, but your evidence was under 3σ."
    :ruled_out => "There is no {name}, and you weren't fooled."
    :retraction => "There is no {name}. All that you saw was background."
    :missed => "The {name} was there, and a rival lab has found it."
  }
}

fn reason(verdict: Verdict, outcome: Outcome) -> Text {
  match outcome {
    :discovery => "A discovery, with {sigma.label(verdict.facts.evidence)} of evidence"
    :lucky_guess => "{sigma.label(verdict.facts.evidence)} of evidence"
    :ruled_out => "A search that could have seen {sigma.label(verdict.facts.reach)}"
    :retraction => "A false claim"
    :missed => "A missed particle"
  }
}

pub fn show(desk: Desk, opening: Opening, verdict: Verdict) {
  outcome = scoring.outcome(verdict.facts, verdict.decision)
  (title, style) = headline(outcome)
  ui.label("{title} {story(outcome, desk.hunt.theory.name)}", style: Style { ..style, bold: true })
  ui.label("")
  show_comparison(desk, opening, verdict)
  ui.label("")

  hours = verdict.facts.hours_spent
  line(reason(verdict, outcome), "", "", signed(scoring.award(verdict.facts, verdict.decision)))
  line(
    "{hours.with_noun("hour", "hours")} of computing",
    "",
    "",
    signed(-scoring.points_per_hour * hours),
  )
  line("Score", "", "", "{verdict.score}", paint.strong)
}

fn show_comparison(desk: Desk, opening: Opening, verdict: Verdict) {
  limits = opening.frozen.limits
  told = desk.forecast(opening.frozen)
  signal = counts.survivors(verdict.truth.signal, limits)
  background = counts.survivors(verdict.truth.background, limits)
  ui.label(
    "Your table kept {signal} signal and {background.with_commas()} background from the box."
  )
  ui.label("")

  (fair_background, fair_promise, fair_sigma) = match desk.fair_test(opening.frozen) {
    some(fair) => (
      fair.forecast.background.to_fixed(1),
      sigma.label(fair.forecast.promise()),
      sigma.label(fair.significance(signal + background)),
    )
    none => ("untested", "untested", "untested")
  }

  line("", "practice said", "fair test", "the truth", paint.faint)
  line(
    "Background to expect",
    told.background.to_fixed(1),
    fair_background,
    desk.hunt.true_background(opening.frozen).to_fixed(1),
  )
  line(
    "Reach of your table (par is {sigma.label(desk.hunt.reach(desk.hunt.par))})",
    sigma.label(told.promise()),
    fair_promise,
    sigma.label(verdict.facts.reach),
  )
  line(
    "Evidence in the box",
    sigma.label(told.apparent(signal + background)),
    fair_sigma,
    sigma.label(verdict.facts.evidence),
  )
}

fn line(title: Str, told: Str, fair: Str, truth: Str, style: Style = paint.plain) {
  ui.label(
    "{title.pad_end(35)}{told.pad_start(13)}{fair.pad_start(11)}{truth.pad_start(11)}",
    style: style,
  )
}

fn signed(points: Int) -> Text {
  if points > 0 { "+{points}" } else { "{points}" }
}
