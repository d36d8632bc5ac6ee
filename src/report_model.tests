// Checks every line of the report against the plain model.
import ./desk { Desk }
import ./experiment { Experiment }
import ./model
import ./player { Player, dialog_lines, tuned }
import ./selection { Limit }

// The report that the rules call for, when this game's table was frozen after these hours. It was
// set before any of them were spent, so all but the free data is its test sample.
fn report_for(desk: Desk, truth: Experiment, hours: Int, is_claimed: Bool) -> List<Text> {
  Desk { hunt, practice, selection, .. } = desk
  (name, limits) = (hunt.theory.name, selection.limits)
  told = model.expected(hunt.box_signal, practice.signal, practice.background, limits)
  real = model.truly_expected(hunt, limits)
  count = F64(model.passing(truth.recorded, limits))
  evidence = model.tenths(count, real.background)
  evidence_label = model.sigmas(count, real.background)
  (headline, reason, award) = match (is_claimed, truth.has_particle) {
    (true, true) if evidence >= 30 => (
      "DISCOVERY! The {name} is real, and you saw it first.",
      "A discovery, with {evidence_label} of evidence",
      300 + 10 * evidence,
    )
    (true, true) => (
      "A LUCKY GUESS. The {name} is real, but your evidence was under 3σ.",
      "{evidence_label} of evidence",
      10 * max(evidence, 0),
    )
    (true, false) =>
      ("RETRACTED. There is no {name}. All that you saw was background.", "A false claim", -500)
    (false, true) =>
      ("SCOOPED. The {name} was there, and a rival lab has found it.", "A missed particle", 0)
    (false, false) => (
      "RULED OUT. There is no {name}, and you weren't fooled.",
      "A search that could have seen {real.promise()}",
      10 * model.tenths(real.signal + real.background, real.background),
    )
  }

  signal = model.passing(truth.signal, limits)
  background = model.passing(truth.background, limits)
  (fair_background, fair_promise, fair_sigma) = if hours == 0 {
    ("untested", "untested", "untested")
  } else {
    tested = practice.background[1000..]
    fair = model.expected(hunt.box_signal, practice.signal[50..], tested, limits)
    tenths = model.fair_tenths(signal + background, model.passing(tested, limits), F64(hours) / 4.0)
    (fair.background.to_fixed(1), fair.promise(), model.label(tenths))
  }

  par = model.truly_expected(hunt, hunt.par.limits)
  [
    headline,
    "Your table kept {signal} signal and {background.with_commas()} background from the box.",
    "practice said fair test the truth",
    "Background to expect {told.background.to_fixed(1)} {fair_background} {real.background.to_fixed(1)}",
    "Reach of your table (par is {par.promise()}) {told.promise()} {fair_promise} {real.promise()}",
    "Evidence in the box {model.sigmas(count, told.background)} {fair_sigma} {evidence_label}",
    "{reason} {if award > 0 { "+" } else { "" }}{award}",
    "{hours} {if hours == 1 { "hour" } else { "hours" }} of computing {-10 * hours}",
    "Score {award - 10 * hours}",
    "Enter look inside the box b notebook n next hunt q quit",
  ]
}

fn expect_true_report(take player: Player, doublings: Int, is_claimed: Bool) {
  _ = player.press("m".repeat(doublings))
  frozen = player.app.game.desk
  screen = player.press("oy\r{if is_claimed { "c" } else { "w" }}")
  :judged(_, verdict) = player.app.game.desk.stage else panic("it's judged")
  expected = report_for(frozen, verdict.truth, hours: 2.pow(doublings) - 1, is_claimed)
  expect dialog_lines(screen) == expected
  expect dialog_lines(player.press("\rLLjx\tHHr")) == expected
}

test "the report is true in every outcome, and stays so after edits in hindsight" {
  var player = Player.with_box(each(true, false))
  if each(true, false) { player.load_par() }
  expect_true_report(player, doublings: each(0, 1, 2), is_claimed: each(true, false))
}

test "the report is true of any hunt" (seed: u32, limit: Limit, is_claimed: Bool) {
  var player = tuned(seed)
  player.app.load(player.app.game.desk.selection.replacing(limit))
  expect_true_report(player, doublings: 1, is_claimed)
}
