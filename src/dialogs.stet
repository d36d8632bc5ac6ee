// The dialogs that cover the table, and their keys.
import extra/term_ui as ui
import ./app { App, follows, is_same_beneath }
import ./briefing
import ./fair_test { FairTest }
import ./notebook_view
import ./paint
import ./report
import ./sigma

pub fn show(edit app: App) {
  claim follows(old app, app)
  claim every App.buy_practice(done) returned _ { follows(done, app) }
  claim every App.open_box(done) returned _ { follows(done, app) }

  if app.is_quitting { return confirm_quitting(edit app) }
  current = app.dialog else return
  match current {
    :briefing => show_briefing(edit app)
    :notebook => show_notebook(edit app)
    :confirm_buying => confirm_buying(edit app)
    :confirm_opening => confirm_opening(edit app)
    :report => show_report(edit app)
  }
}

fn dialog(title: Str, children: fn()) {
  ui.dialog(title, title, width: :fixed(76), () => ui.column(padding: (1, 0), children))
}

// A dialog takes every key, so each one calls this, as the table does.
pub fn quit_key(edit app: App) {
  claim follows(old app, app)
  claim before ui.quit() { old app.game.desk.stage is :judged(_, _) }
  claim is_same_beneath(old app, app) and app.dialog == old app.dialog

  if not ui.is_pressed(:char('q')) { return }
  if app.game.desk.stage is :judged(_, _) { ui.quit() } else { app.is_quitting = true }
}

fn confirm_quitting(edit app: App) {
  claim before ui.quit() { last ui.is_pressed(:char('y')) returned true }

  dialog("Quit?", () => {
    ui.label("If you quit now, this hunt will be lost, and so will your total.")
    keys("y quit  Esc keep playing")
    if ui.is_pressed(:char('y')) { ui.quit() }
    if is_declined() { app.is_quitting = false }
  })
}

fn is_declined() -> Bool { ui.is_pressed(:escape) or ui.is_pressed(:char('n')) }

fn keys(hints: Str, notice: Str = "") {
  ui.label(notice, style: paint.warning)
  ui.styled_text(paint.key_runs(hints))
}

fn show_briefing(edit app: App) {
  claim follows(old app, app)

  dialog("Before Opening the Box", () => {
    briefing.show(app.game.desk.hunt)
    keys("Enter go to the table  q quit")
    quit_key(edit app)
    if ui.is_pressed(:enter) or ui.is_pressed(:escape) or ui.is_pressed(:char('?')) {
      app.dialog = none
    }
  })
}

fn show_notebook(edit app: App) {
  claim follows(old app, app)
  claim before App.delete_page(_) { last ui.is_pressed(:char('d')) returned true }
  claim before App.undo(_) { last ui.is_pressed(:char('u')) returned true }

  dialog("Notebook", () => {
    notebook_view.show(app.game.desk, app.page)
    hints = match app.game.desk.stage {
      :sealed => "↑↓ page  Enter load  d delete  u undo  b close  q quit"
      :opened(_) => "↑↓ page  b close  q quit"
      :judged(_, _) => "↑↓ page  Enter load  u undo  b close  q quit"
    }

    keys(hints, notice: app.message.wording().in_notebook)

    quit_key(edit app)
    if ui.is_pressed(:up) or ui.is_pressed(:char('k')) { app.turn_page(-1) }
    if ui.is_pressed(:down) or ui.is_pressed(:char('j')) { app.turn_page(1) }
    if ui.is_pressed(:enter) { app.load_page() }
    if ui.is_pressed(:char('d')) { app.delete_page() }
    if ui.is_pressed(:char('u')) { app.undo() }
    if ui.is_pressed(:char('b')) or ui.is_pressed(:escape) { app.dialog = none }
  })
}

fn confirm_buying(edit app: App) {
  claim follows(old app, app)
  claim every App.buy_practice(done) returned _ { follows(done, app) }
  claim before App.buy_practice(_) {
    last ui.is_pressed(:char('y')) returned true and App.buy_practice never called
  }

  claim if App.buy_practice never called { is_same_beneath(old app, app) }

  hours = app.game.desk.practice.price() else panic("m only asks if it could buy")
  dialog("Buy more data?", () => {
    ui.label("More data costs {hours.with_noun("hour", "hours")} of computing.")
    ui.label("")
    ui.text(
      "The notebook is full, and this table isn't in it. So the table\n"
        + "won't be saved or get a fair test unless you first delete a page.",
      style: paint.warning,
    )
    keys("y buy it anyway  Esc keep tuning")
    quit_key(edit app)
    if ui.is_pressed(:char('y')) {
      app.buy_practice()
      app.dialog = none
    }

    if is_declined() { app.dialog = none }
  })
}

fn confirm_opening(edit app: App) {
  claim follows(old app, app)
  claim every App.open_box(done) returned _ { follows(done, app) }
  claim before App.open_box(_) { last ui.is_pressed(:char('y')) returned true }
  claim if App.open_box never called { is_same_beneath(old app, app) }

  dialog("Open the box?", () => {
    told = app.game.desk.forecast(app.game.desk.selection)
    ui.text(
      "Your table promises {sigma.label(told.promise())}. Opening the box freezes it, and there's no second try."
    )
    if told.warning() is some(warning) { ui.label("That promise {warning}.", style: paint.warning) }
    ui.label("")
    show_fair_promise(app.game.desk.fair_test(app.game.desk.selection))
    keys("y open it  Esc keep tuning")
    quit_key(edit app)
    if ui.is_pressed(:char('y')) { app.open_box() }
    if is_declined() { app.dialog = none }
  })
}

fn show_fair_promise(tested: FairTest?) {
  fair = tested else return ui.label(
    "This table is untested, so that promise may be far too good.",
    style: paint.warning,
  )

  ui.label("Its fair promise is {sigma.label(fair.forecast.promise())}.")
  if fair.forecast.warning() is some(warning) { ui.label("That {warning}.", style: paint.warning) }
}

fn show_report(edit app: App) {
  claim follows(old app, app)

  seed = app.game.revealed_seed() else panic("a report follows a decision")
  dialog("The verdict on seed {seed}", () => {
    invariant follows(old app, app)

    :judged(opening, verdict) = app.game.desk.stage else panic("a report follows a decision")
    report.show(app.game.desk, opening, verdict)
    keys("Enter look inside the box  b notebook  n next hunt  q quit")
    quit_key(edit app)
    if ui.is_pressed(:char('b')) { app.open_notebook() }
    if ui.is_pressed(:char('n')) { app.next_hunt() }
    if ui.is_pressed(:enter) or ui.is_pressed(:escape) { app.dialog = none }
  })
}
