// Joins what the screen shows to what each key does. The drawing can only read the state.
import extra/term_ui as ui
import ./app { App, follows, is_same_beneath }
import ./dialogs
import ./keyboard
import ./layout
import ./paint

// This runs again after every key or timer, so the state only changes inside a handler.
pub fn show(edit app: App) {
  // No handler takes back a purchase, an opening or a decision, or tries one out on a copy that it
  // then throws away.
  claim follows(old app, app)
  claim every App.buy_practice(done) returned _ { follows(done, app) }
  claim every App.open_box(done) returned _ { follows(done, app) }
  claim every App.decide(done, _) returned _ { follows(done, app) }

  // While q asks, no key or timer changes anything but whether it's asking.
  claim if old app.is_quitting {
    is_same_beneath(old app, app) and app.dialog == old app.dialog
  }

  ui.with_size((columns, rows) => {
    if columns < paint.width or rows < paint.min_height {
      ui.text("Make the window at least {paint.width} by {paint.min_height}, or press q to quit.")
      return keyboard.in_small_window()
    }

    // A dialog only stops keys. While q asks, the count has to wait too.
    if not app.is_quitting { keyboard.at_table(edit app) }
    layout.show(app)

    title = dialogs.title(app) else return
    dialogs.with_border(title, () => {
      dialogs.show(app)
      keyboard.in_dialog(edit app)
    })
  })
}
