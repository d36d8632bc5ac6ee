// Lays out the table's screen, from its header to its footer.
import extra/term_ui as ui
import extra/tui { Frame }
import ./app { App }
import ./counts
import ./paint
import ./plot_view
import ./practice
import ./sheet { Sheet }
import ./summary_view
import ./table_view

// The header has the first row, and the parts of the screen follow it in this order.
const table_top = 1
const summary_top = table_top + table_view.height

pub fn show(app: App) {
  ui.row(() => {
    ui.spacer()
    ui.canvas(width: :fixed(paint.width), (edit frame) => draw(edit frame, app))
    ui.spacer()
  })
}

fn draw(edit frame: Frame, app: App) {
  draw_header(edit frame, app)

  // The notebook and q's question take the table's place, so that nothing from the box shows around
  // them.
  if app.dialog == :notebook or app.is_quitting { return }

  limits = app.game.desk.selection
  (samples, summary) = contents(app)
  plot_top = summary_top + summary.size
  plot_height = message_row(frame, app) - plot_top
  table_view.draw(edit frame, table_top, samples, limits, app.measure, app.side)
  summary_view.draw(edit frame, summary_top, summary, is_behind_dialog: app.dialog is not none)
  plot_view.draw(edit frame, plot_top, plot_height, samples, limits, app.measure, app.side)
  draw_footer(edit frame, app)
}

// The samples for the table and the plot at this stage, and the summary that goes between them.
fn contents(app: App) -> (Sheet, List<summary_view.Line>) {
  desk = app.game.desk
  match desk.stage {
    :sealed => {
      summary = summary_view.of_forecast(desk.forecast(desk.selection))
      (sheet.of_practice(desk.practice), summary)
    }
    :opened(opening) => {
      counted = opening.recorded[app.uncounted..]
      passed = counts.survivors(counted, opening.frozen.limits)
      (told, tested) = (desk.forecast(desk.selection), desk.fair_test(opening.frozen))
      summary = summary_view.of_opening(told, tested, passed, app.uncounted)
      (sheet.of_opening(counted, desk.practice), summary)
    }
    :judged(opening, verdict) => {
      reach = desk.hunt.reach(desk.selection)
      summary = summary_view.of_hindsight(reach, desk.selection == opening.frozen)
      (sheet.of_truth(verdict.truth), summary)
    }
  }
}

// While the box is sealed, the notebook's keys have a row between the message and the other keys.
fn message_row(frame: Frame, app: App) -> Int {
  last_row(frame) - if app.game.desk.stage is :sealed { 2 } else { 1 }
}

fn last_row(frame: Frame) -> Int { min(frame.rows, paint.max_height) - 1 }

fn draw_footer(edit frame: Frame, app: App) {
  said = app.message.wording()
  if app.game.desk.stage is :judged(_, _) {
    // The last row is full, so u's hint goes before the message.
    frame.put_row(1, message_row(frame, app), paint.key_runs("u undo"))
    frame.append("  {said.below_plot}", paint.warning)
  } else {
    frame.put(1, message_row(frame, app), said.below_plot, paint.warning)
  }

  if app.game.desk.stage is :sealed {
    frame.put_row(1, last_row(frame) - 1, paint.key_runs("s save  b notebook  u undo"))
    if said.beside_save_key != "" { frame.append("  {said.beside_save_key}", paint.warning) }
  }

  frame.put_row(1, last_row(frame), paint.key_runs(key_hints(app)))
}

fn draw_header(edit frame: Frame, app: App) {
  desk = app.game.desk
  frame.put(1, 0, "BEFORE OPENING THE BOX", paint.strong)
  frame.append("  #{app.earlier.size + 1} {desk.hunt.theory.name}", paint.signal)
  status = match desk.stage {
    :sealed => "{practice.budget_hours - desk.practice.hours_spent} h of computing left"
    :opened(_) => "the box is open"
    :judged(_, verdict) => "scored {verdict.score}"
  }

  paint.right(edit frame, paint.width - 1, 0, "{status} · total {app.total()}", paint.plain)
}

fn key_hints(app: App) -> Text {
  match app.game.desk.stage {
    :sealed => {
      more = if app.game.desk.practice.price() is some(hours) {
        "m more data ({hours} h)  "
      } else {
        ""
      }

      "↑↓ row  ←→ move  Tab end  x clear  {more}o open  ? help  q quit"
    }
    :opened(_) if app.uncounted > 0 => "Enter skip ahead  b notebook  q quit"
    :opened(_) => "↑↓ row  c claim a discovery  w withhold the claim  b notebook  ? help  q quit"
    :judged(_, _) =>
      "↑↓←→ edit  f your table  p par table  b notebook  r report  n next hunt  q quit"
  }
}
