// What the screen shows, and what each key does.
import extra/term_ui as ui
import extra/tui { Frame }
import ./app { App }
import ./forecast
import ./paint
import ./plot_view
import ./practice
import ./sheet
import ./summary_view
import ./table_view

// How many steps a limit moves when Shift is held.
const stride: i8 = 5

// This runs again after every key or timer, so the state only changes inside a handler.
pub fn show(edit app: App) {
  if is_typed('q') { ui.quit() }
  ui.with_size((columns, rows) => {
    if columns < paint.width or rows < paint.min_height {
      return ui.text(
        "Make the window at least {paint.width} by {paint.min_height}, or press q to quit."
      )
    }

    cursor_keys(edit app)
    limit_keys(edit app)
    if is_typed('m') { app.buy_practice() }
    ui.row(() => {
      ui.spacer()
      ui.canvas(width: :fixed(paint.width), (edit frame) => draw(edit frame, app))
      ui.spacer()
    })
  })
}

fn is_typed(key: Char) -> Bool { ui.is_pressed(:char(key)) }

fn cursor_keys(edit app: App) {
  if ui.is_pressed(:up) or is_typed('k') { app.move_cursor(-1) }
  if ui.is_pressed(:down) or is_typed('j') { app.move_cursor(1) }
}

fn limit_keys(edit app: App) {
  if ui.is_pressed(:tab) or is_typed(' ') { app.switch_side() }
  if ui.is_pressed(:left) or is_typed('h') { app.move_limit(-1) }
  if ui.is_pressed(:right) or is_typed('l') { app.move_limit(1) }
  if ui.is_pressed(:left, mods: :shift) or is_typed('H') { app.move_limit(-stride) }
  if ui.is_pressed(:right, mods: :shift) or is_typed('L') { app.move_limit(stride) }
  if is_typed('x') { app.clear_row() }
}

fn draw(edit frame: Frame, app: App) {
  summary_top = 1 + table_view.height
  plot_top = summary_top + summary_view.height
  bottom = min(frame.rows, paint.max_height) - 1
  samples = sheet.of_practice(app.practice)

  draw_header(edit frame, app)
  table_view.draw(edit frame, 1, samples, app.selection, app.measure, app.side)
  summary_view.draw_forecast(
    edit frame,
    summary_top,
    forecast.of(app.hunt, app.practice.signal, app.practice.background, app.selection),
  )
  plot_view.draw(
    edit frame,
    plot_top,
    bottom - 1 - plot_top,
    samples,
    app.selection,
    app.measure,
    app.side,
  )
  frame.put(1, bottom - 1, app.notice, paint.warning)
  paint.keys(edit frame, bottom, key_hints(app))
}

fn draw_header(edit frame: Frame, app: App) {
  frame.put(1, 0, "BEFORE OPENING THE BOX", paint.strong)
  frame.append("  the {app.hunt.theory.name}", paint.signal)
  hours_left = practice.budget_hours - app.practice.hours_spent
  paint.right(edit frame, paint.width - 1, 0, "{hours_left} h of computing left", paint.plain)
}

fn key_hints(app: App) -> Text {
  more = if app.practice.price() is some(hours) { "m more data ({hours} h)  " } else { "" }
  "↑↓ row  ←→ move  Tab end  x clear  {more}q quit"
}
