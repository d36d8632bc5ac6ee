// Before Opening the Box: runs the game on the terminal until the player quits.
import cli
import io
import screen_io { ScreenIo }
import terminal
import extra/term_ui as ui
import ./app { App }
import ./game { Game }
import ./keyboard
import ./seed { Seed }
import ./view

// A game can be copied, and a copy's box is the same box. So no game may be opened or judged except
// in answer to the player's key. Each function that's listed here claims what it does with that.
claim never uses Game.act except [
  App.set_table,
  App.save_table,
  App.delete_page,
  App.undo,
  App.buy_practice,
  App.open_box,
  App.decide,
]

claim never uses App.open_box except [keyboard.opening_keys]
claim never uses App.decide except [keyboard.opened_keys]

// Nor is computing time spent in any other way.
claim never uses App.buy_practice except [keyboard.sealed_keys, keyboard.buying_keys]

// Nor is a page deleted, or a step taken back.
claim never uses App.delete_page except [keyboard.notebook_keys]
claim never uses App.undo except [keyboard.undo_key]

// Nor is a hunt thrown away.
claim never uses ui.quit except [
  keyboard.quit_key,
  keyboard.quitting_keys,
  keyboard.in_small_window,
]

// No hunt and its box are drawn from the same number, or the screen would give the box away.
claim before Game.new(seed) { seed.box != u64(seed.hunt) }

// Hunts for a rare particle. Tune limits on practice data, then open the box once.
data Options {
  seed: Seed?,  // start with this hunt, and not a random one
} where not (seed?.has_equal_numbers() else false), "--seed's two numbers must differ"

Options is cli.Cli { seed as "--seed SEED" }

// How long the program has to finish after a signal such as SIGTERM.
const time_to_stop = 5s

// Takes over the terminal, runs the view until it ends, and then puts the terminal back.
fn run_on_screen(edit app: App) -> ui.Ending {
  (ending, received) = terminal.full_screen(time_to_stop, screen => with ScreenIo = screen.io() {
    options = ui.Options { uses_mouse: false, uses_alt: false }
    ui.run(edit app, options, (edit draft, edit provider) => with ui.View = edit provider {
      view.show(edit draft)
    })
  })

  // If a signal stopped the program, it exits by that signal once main has returned.
  if received is some(signal) { Signals.exit_with_signal(signal) }
  ending
}

fn main() -> u8 {
  options = cli.read<Options>("before-the-box") catch e { return cli.report(e) }
  var app = App.new(Game.new(options.seed else Seed.random()))
  ending = run_on_screen(edit app) catch e {
    return io.report(1, "before-the-box: can't use the terminal: {e}")
  }

  match ending {
    :quit => 0
    :interrupted => 130  // as a shell reports Ctrl-C
  }
}
