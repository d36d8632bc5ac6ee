// The instructions.
import extra/term_ui as ui
import extra/tui { Run }
import ./hunt { Hunt, box_background }
import ./paint
import ./scoring { discovery_bonus, points_per_hour, points_per_sigma, retraction_cost }

pub fn show(hunt: Hunt) {
  ui.text(
    "The {hunt.theory.name} may exist: the odds are even. If it does, about {hunt.box_signal} of them are "
      + "sealed in the box, among some {box_background.with_commas()} ordinary collisions."
  )
  step("Tune", "Set limits that keep practice signal and reject background.")
  step("", "↑↓ pick a row, Tab picks its lower or upper end, and ←→")
  step("", "move it, by five with Shift (or hjkl, HL). x clears a row.")
  step("Doubt", "A small sample has accidents, and tight limits fit them.")
  step("", "m doubles it and tests your table, at {points_per_hour} points an hour.")
  step("Keep", "s saves the table in your notebook, as m does. b opens it.")
  step("", "Data bought after saving tests it, and gives it a fair σ.")
  step("Undo", "u undoes a step, but never a purchase, opening or decision.")
  step("Open", "o freezes the table and opens the box. You get one try.")
  step("Decide", "Is there an excess, or was your forecast too low? Go by the")
  step("", "fair σ: 3σ is rarely chance, and 5σ is almost never.")
  step("", "{"If it exists".pad_end(32)}If it doesn't")
  step(
    "Claim",
    "{"{points_per_sigma} per σ, +{discovery_bonus} from 3σ up".pad_end(32)}-{retraction_cost}",
  )
  step("Withhold", "{"0".pad_end(32)}{points_per_sigma} per σ of your reach")
  step("", "Reach is the σ that your table gives a typical box with the")
  step("", "particle. Scores use the true odds, not your forecast.")
}

fn step(title: Str, text: Str) {
  ui.styled_text([Run { text: title.pad_end(10), style: paint.strong }, Run { text }], wraps: false)
}
