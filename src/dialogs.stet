// Draws the dialogs that cover the table.
import extra/term_ui as ui
import ./app { App }
import ./briefing
import ./desk { Desk }
import ./fair_test { FairTest }
import ./notebook_view
import ./paint
import ./report
import ./sigma

// This is none if no dialog is open.
pub fn title(app: App) -> Text? {
  if app.is_quitting { return "Quit?" }
  match try app.dialog {
    :briefing => "Before Opening the Box"
    :notebook => "Notebook"
    :confirm_buying => "Buy more data?"
    :confirm_opening => "Open the box?"
    :report => {
      seed = app.game.revealed_seed() else panic("a report follows a decision")
      "The verdict on seed {seed}"
    }
  }
}

pub fn with_border(heading: Str, children: fn()) {
  ui.dialog(heading, heading, width: :fixed(76), () => ui.column(padding: (1, 0), children))
}

// Draws what's inside the border.
pub fn show(app: App) {
  if app.is_quitting { return confirm_quitting() }
  current = app.dialog else return
  match current {
    :briefing => show_briefing(app.game.desk)
    :notebook => show_notebook(app)
    :confirm_buying => confirm_buying(app.game.desk)
    :confirm_opening => confirm_opening(app.game.desk)
    :report => show_report(app.game.desk)
  }
}

// Each dialog ends with a line for a message, and then its key hints.
fn show_footer(hints: Str, message: Str = "") {
  ui.label(message, style: paint.warning)
  ui.styled_text(paint.key_runs(hints))
}

fn confirm_quitting() {
  ui.label("If you quit now, this hunt will be lost, and so will your total.")
  show_footer("y quit  Esc keep playing")
}

fn show_briefing(desk: Desk) {
  briefing.show(desk.hunt)
  show_footer("Enter go to the table  q quit")
}

fn show_notebook(app: App) {
  notebook_view.show(app.game.desk, app.page)
  hints = match app.game.desk.stage {
    :sealed => "↑↓ page  Enter load  d delete  u undo  b close  q quit"
    :opened(_) => "↑↓ page  b close  q quit"
    :judged(_, _) => "↑↓ page  Enter load  u undo  b close  q quit"
  }

  show_footer(hints, message: app.message.wording().in_notebook)
}

fn confirm_buying(desk: Desk) {
  hours = desk.practice.price() else panic("m only asks if it could buy")
  ui.label("More data costs {hours.with_noun("hour", "hours")} of computing.")
  ui.label("")
  ui.text(
    "The notebook is full, and this table isn't in it. So the table\n"
      + "won't be saved or get a fair test unless you first delete a page.",
    style: paint.warning,
  )
  show_footer("y buy it anyway  Esc keep tuning")
}

fn confirm_opening(desk: Desk) {
  told = desk.forecast(desk.selection)
  ui.text(
    "Your table promises {sigma.label(told.promise())}. Opening the box freezes it, and there's no second try."
  )
  if told.warning() is some(warning) { ui.label("That promise {warning}.", style: paint.warning) }
  ui.label("")
  show_fair_promise(desk.fair_test(desk.selection))
  show_footer("y open it  Esc keep tuning")
}

fn show_fair_promise(tested: FairTest?) {
  fair = tested else return ui.label(
    "This table is untested, so that promise may be far too good.",
    style: paint.warning,
  )

  ui.label("Its fair promise is {sigma.label(fair.forecast.promise())}.")
  if fair.forecast.warning() is some(warning) { ui.label("That {warning}.", style: paint.warning) }
}

fn show_report(desk: Desk) {
  :judged(opening, verdict) = desk.stage else panic("a report follows a decision")
  report.show(desk, opening, verdict)
  show_footer("Enter look inside the box  b notebook  n next hunt  q quit")
}
