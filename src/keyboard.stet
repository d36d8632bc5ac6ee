// What each key does, at the table and in each dialog. Nothing here draws.
import extra/term_ui as ui
import ./app { App, follows, is_same_beneath }

// How many steps a limit moves when Shift is held.
const stride: i8 = 5

// An opened box takes about three seconds to count.
const counting_beat = 40ms
const counted_per_beat = 50

fn is_typed(key: Char) -> Bool {
  claim last ui.is_pressed(:char(key), :plain) returned pressed and result == pressed

  ui.is_pressed(:char(key))
}

fn is_declined() -> Bool { ui.is_pressed(:escape) or is_typed('n') }

pub fn in_small_window() {
  if is_typed('q') { ui.quit() }
}

fn quit_key(edit app: App) {
  claim follows(old app, app)
  claim before ui.quit() { old app.game.desk.stage is :judged(_, _) }
  claim is_same_beneath(old app, app) and app.dialog == old app.dialog

  if not is_typed('q') { return }
  if app.game.desk.stage is :judged(_, _) { ui.quit() } else { app.is_quitting = true }
}

fn undo_key(edit app: App) {
  claim follows(old app, app)
  claim before App.undo(_) { last is_typed('u') returned true and App.undo never called }

  if is_typed('u') { app.undo() }
}

pub fn at_table(edit app: App) {
  claim follows(old app, app)
  claim every App.buy_practice(done) returned _ { follows(done, app) }
  claim every App.decide(done, _) returned _ { follows(done, app) }

  quit_key(edit app)
  if is_typed('?') { app.dialog = :briefing }
  if is_typed('b') { app.open_notebook() }
  undo_key(edit app)
  cursor_keys(edit app)
  limit_keys(edit app)
  match app.game.desk.stage {
    :sealed => sealed_keys(edit app)
    :opened(_) => opened_keys(edit app)
    :judged(_, _) => judged_keys(edit app)
  }
}

fn cursor_keys(edit app: App) {
  claim follows(old app, app)

  if ui.is_pressed(:up) or is_typed('k') { app.move_cursor(-1) }
  if ui.is_pressed(:down) or is_typed('j') { app.move_cursor(1) }
}

fn limit_keys(edit app: App) {
  claim follows(old app, app)

  if ui.is_pressed(:tab) or is_typed(' ') { app.switch_side() }
  if ui.is_pressed(:left) or is_typed('h') { app.move_limit(-1) }
  if ui.is_pressed(:right) or is_typed('l') { app.move_limit(1) }
  if ui.is_pressed(:left, mods: :shift) or is_typed('H') { app.move_limit(-stride) }
  if ui.is_pressed(:right, mods: :shift) or is_typed('L') { app.move_limit(stride) }
  if is_typed('x') { app.clear_row() }
}

fn sealed_keys(edit app: App) {
  claim follows(old app, app)
  claim every App.buy_practice(done) returned _ { follows(done, app) }
  claim before App.buy_practice(_) {
    last is_typed('m') returned true and App.buy_practice never called
  }

  // No hours are spent without asking, unless the table is on a page for the new data to test.
  claim every App.buy_practice(done) returned _ {
    desk = done.game.desk
    desk.practice.hours_spent == old app.game.desk.practice.hours_spent
      or desk.notebook.pages.any(page => page?.selection == desk.selection)
  }

  if is_typed('s') { app.save_table() }
  if is_typed('m') {
    if app.would_buy_unsaved() { app.dialog = :confirm_buying } else { app.buy_practice() }
  }

  if is_typed('o') { app.dialog = :confirm_opening }
}

fn opened_keys(edit app: App) {
  claim follows(old app, app)
  claim every App.decide(done, _) returned _ { follows(done, app) }
  claim before App.decide(deciding, decision) {
    deciding.uncounted == 0
      and last is_typed(if decision is :claim_it { 'c' } else { 'w' }) returned true
  }

  if app.uncounted > 0 {
    if ui.every("count", counting_beat) { app.count_more(counted_per_beat) }
    if ui.is_pressed(:enter) { app.count_more(app.uncounted) }
  } else {
    if is_typed('c') { app.decide(:claim_it) }
    if is_typed('w') { app.decide(:withhold) }
  }
}

fn judged_keys(edit app: App) {
  claim follows(old app, app)

  if is_typed('f') and app.game.desk.stage.opening() is some(opening) { app.load(opening.frozen) }
  if is_typed('p') { app.load(app.game.desk.hunt.par) }
  if is_typed('r') { app.dialog = :report }
  if is_typed('n') { app.next_hunt() }
}

// Call this inside the dialog's border. A dialog takes every key, so none reaches the table.
pub fn in_dialog(edit app: App) {
  claim follows(old app, app)
  claim every App.buy_practice(done) returned _ { follows(done, app) }
  claim every App.open_box(done) returned _ { follows(done, app) }
  claim if old app.is_quitting {
    is_same_beneath(old app, app) and app.dialog == old app.dialog
  }

  if app.is_quitting { return quitting_keys(edit app) }
  current = app.dialog else return
  quit_key(edit app)
  match current {
    :briefing => briefing_keys(edit app)
    :notebook => notebook_keys(edit app)
    :confirm_buying => buying_keys(edit app)
    :confirm_opening => opening_keys(edit app)
    :report => report_keys(edit app)
  }
}

fn quitting_keys(edit app: App) {
  proved require app.is_quitting
  claim before ui.quit() { last is_typed('y') returned true }

  if is_typed('y') { ui.quit() }
  if is_declined() { app.is_quitting = false }
}

fn briefing_keys(edit app: App) {
  claim follows(old app, app)

  if ui.is_pressed(:enter) or ui.is_pressed(:escape) or is_typed('?') { app.dialog = none }
}

fn notebook_keys(edit app: App) {
  proved require app.dialog == :notebook
  claim follows(old app, app)
  claim before App.delete_page(_) { last is_typed('d') returned true }

  if ui.is_pressed(:up) or is_typed('k') { app.turn_page(-1) }
  if ui.is_pressed(:down) or is_typed('j') { app.turn_page(1) }
  if ui.is_pressed(:enter) { app.load_page() }
  if is_typed('d') { app.delete_page() }
  undo_key(edit app)
  if is_typed('b') or ui.is_pressed(:escape) { app.dialog = none }
}

fn buying_keys(edit app: App) {
  proved require app.dialog == :confirm_buying
  claim follows(old app, app)
  claim every App.buy_practice(done) returned _ { follows(done, app) }
  claim before App.buy_practice(_) {
    last is_typed('y') returned true and App.buy_practice never called
  }

  claim if App.buy_practice never called { is_same_beneath(old app, app) }

  if is_typed('y') {
    app.buy_practice()
    app.dialog = none
  }

  if is_declined() { app.dialog = none }
}

fn opening_keys(edit app: App) {
  proved require app.dialog == :confirm_opening
  claim follows(old app, app)
  claim every App.open_box(done) returned _ { follows(done, app) }
  claim before App.open_box(_) { last is_typed('y') returned true }
  claim if App.open_box never called { is_same_beneath(old app, app) }

  if is_typed('y') { app.open_box() }
  if is_declined() { app.dialog = none }
}

fn report_keys(edit app: App) {
  claim follows(old app, app)

  if is_typed('b') { app.open_notebook() }
  if is_typed('n') { app.next_hunt() }
  if ui.is_pressed(:enter) or ui.is_pressed(:escape) { app.dialog = none }
}
