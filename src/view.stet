// What the screen shows, and what each key does.
import extra/term_ui as ui
import ./app { App, follows, is_same_beneath }
import ./dialogs
import ./layout
import ./paint

// How many steps a limit moves when Shift is held.
const stride: i8 = 5

// An opened box takes about three seconds to count.
const counting_beat = 40ms
const counted_per_beat = 50

// This runs again after every key or timer, so the state only changes inside a handler.
pub fn show(edit app: App) {
  // No handler takes back a purchase, an opening or a decision, or tries one out on a copy that it
  // then throws away.
  claim follows(old app, app)
  claim every App.buy_practice(done) returned _ { follows(done, app) }
  claim every App.open_box(done) returned _ { follows(done, app) }
  claim every App.decide(done, _) returned _ { follows(done, app) }

  // While q asks, no key or timer changes anything but whether it's asking.
  claim if old app.is_quitting {
    is_same_beneath(old app, app) and app.dialog == old app.dialog
  }

  ui.with_size((columns, rows) => {
    if columns < paint.width or rows < paint.min_height { return show_too_small() }

    // A dialog only stops keys. While q asks, the count has to wait too.
    if not app.is_quitting {
      dialogs.quit_key(edit app)
      if is_typed('?') { app.dialog = :briefing }
      if is_typed('b') { app.open_notebook() }
      undo_key(edit app)
      cursor_keys(edit app)
      limit_keys(edit app)
      match app.game.desk.stage {
        :sealed => sealed_keys(edit app)
        :opened(_) => opened_keys(edit app)
        :judged(_, _) => judged_keys(edit app)
      }
    }

    layout.show(app)
    dialogs.show(edit app)
  })
}

fn show_too_small() {
  ui.text("Make the window at least {paint.width} by {paint.min_height}, or press q to quit.")
  if is_typed('q') { ui.quit() }
}

fn is_typed(key: Char) -> Bool {
  claim last ui.is_pressed(:char(key), :plain) returned pressed and result == pressed

  ui.is_pressed(:char(key))
}

fn cursor_keys(edit app: App) {
  claim follows(old app, app)

  if ui.is_pressed(:up) or is_typed('k') { app.move_cursor(-1) }
  if ui.is_pressed(:down) or is_typed('j') { app.move_cursor(1) }
}

fn limit_keys(edit app: App) {
  claim follows(old app, app)

  if ui.is_pressed(:tab) or is_typed(' ') { app.switch_side() }
  if ui.is_pressed(:left) or is_typed('h') { app.move_limit(-1) }
  if ui.is_pressed(:right) or is_typed('l') { app.move_limit(1) }
  if ui.is_pressed(:left, mods: :shift) or is_typed('H') { app.move_limit(-stride) }
  if ui.is_pressed(:right, mods: :shift) or is_typed('L') { app.move_limit(stride) }
  if is_typed('x') { app.clear_row() }
}

fn undo_key(edit app: App) {
  claim follows(old app, app)
  claim before App.undo(_) { last is_typed('u') returned true and App.undo never called }

  if is_typed('u') { app.undo() }
}

fn sealed_keys(edit app: App) {
  claim follows(old app, app)
  claim every App.buy_practice(done) returned _ { follows(done, app) }
  claim before App.buy_practice(_) {
    last is_typed('m') returned true and App.buy_practice never called
  }

  // No hours are spent without asking, unless the table is on a page for the new data to test.
  claim every App.buy_practice(done) returned _ {
    desk = done.game.desk
    desk.practice.hours_spent == old app.game.desk.practice.hours_spent
      or desk.notebook.pages.any(page => page?.selection == desk.selection)
  }

  if is_typed('s') { app.save_table() }
  if is_typed('m') {
    if app.would_buy_unsaved() { app.dialog = :confirm_buying } else { app.buy_practice() }
  }

  if is_typed('o') { app.dialog = :confirm_opening }
}

fn opened_keys(edit app: App) {
  claim follows(old app, app)
  claim every App.decide(done, _) returned _ { follows(done, app) }
  claim before App.decide(deciding, decision) {
    deciding.uncounted == 0
      and last is_typed(if decision is :claim_it { 'c' } else { 'w' }) returned true
  }

  if app.uncounted > 0 {
    if ui.every("count", counting_beat) { app.count_more(counted_per_beat) }
    if ui.is_pressed(:enter) { app.count_more(app.uncounted) }
  } else {
    if is_typed('c') { app.decide(:claim_it) }
    if is_typed('w') { app.decide(:withhold) }
  }
}

fn judged_keys(edit app: App) {
  claim follows(old app, app)

  if is_typed('f') and app.game.desk.stage.opening() is some(opening) { app.load(opening.frozen) }
  if is_typed('p') { app.load(app.game.desk.hunt.par) }
  if is_typed('r') { app.dialog = :report }
  if is_typed('n') { app.next_hunt() }
}
