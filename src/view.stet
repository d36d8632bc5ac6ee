// What the screen shows, and what each key does.
import extra/term_ui as ui
import extra/tui { Frame }
import ./app { App }
import ./forecast
import ./paint
import ./plot_view
import ./sheet
import ./summary_view
import ./table_view

// How many steps a limit moves when Shift is held.
const stride: i8 = 5

// This runs again after every key or timer, so the state only changes inside a handler.
pub fn show(edit app: App) {
  if is_typed('q') { ui.quit() }
  ui.with_size((columns, rows) => {
    if columns < paint.width or rows < paint.min_height {
      return ui.text(
        "Make the window at least {paint.width} by {paint.min_height}, or press q to quit."
      )
    }

    cursor_keys(edit app)
    limit_keys(edit app)
    ui.row(() => {
      ui.spacer()
      ui.canvas(width: :fixed(paint.width), (edit frame) => draw(edit frame, app))
      ui.spacer()
    })
  })
}

fn is_typed(key: Char) -> Bool { ui.is_pressed(:char(key)) }

fn cursor_keys(edit app: App) {
  if ui.is_pressed(:up) or is_typed('k') { app.move_cursor(-1) }
  if ui.is_pressed(:down) or is_typed('j') { app.move_cursor(1) }
}

fn limit_keys(edit app: App) {
  if ui.is_pressed(:tab) or is_typed(' ') { app.switch_side() }
  if ui.is_pressed(:left) or is_typed('h') { app.move_limit(-1) }
  if ui.is_pressed(:right) or is_typed('l') { app.move_limit(1) }
  if ui.is_pressed(:left, mods: :shift) or is_typed('H') { app.move_limit(-stride) }
  if ui.is_pressed(:right, mods: :shift) or is_typed('L') { app.move_limit(stride) }
  if is_typed('x') { app.clear_row() }
}

fn draw(edit frame: Frame, app: App) {
  frame.put(1, 0, "BEFORE OPENING THE BOX", paint.strong)
  frame.append("  Hunting the {app.hunt.theory.name}", paint.signal)
  table_view.draw(
    edit frame,
    1,
    sheet.of_practice(app.practice),
    app.selection,
    app.measure,
    app.side,
  )
  summary_view.draw_forecast(
    edit frame,
    1 + table_view.height,
    forecast.of(app.hunt, app.practice.signal, app.practice.background, app.selection),
  )
  plot_top = 1 + table_view.height + summary_view.height
  plot_height = min(frame.rows, paint.max_height) - plot_top - 2
  plot_view.draw(
    edit frame,
    plot_top,
    plot_height,
    sheet.of_practice(app.practice),
    app.selection,
    app.measure,
    app.side,
  )
  paint.keys(edit frame, plot_top + plot_height + 1, [
    ("↑↓", "row"),
    ("←→", "move"),
    ("Tab", "other end"),
    ("x", "clear"),
    ("q", "quit"),
  ])
}
