// Plays a whole hunt in the built program, PROGRAM, on a terminal of its own. It fills the notebook
// and buys all the practice data first, so that the rest runs on the largest samples there can be.
import exec
import net
import settings
import tasks
import extra/tui

// Plays the program's output on `screen`, which is a terminal emulator, until that shows `text`.
fn wait_for(terminal: net.Conn, edit screen: tui.Pane, text: Str) {
  while not screen.frame(0).text().contains(text) {
    output = tasks.limit_waits(10s, () => terminal.next()) catch _ { none }
    _ = screen.push(output else panic("it didn't show {text}, but {screen.frame(0).text()}"))
  }
}

fn main() {
  program = settings.program("PROGRAM") else panic("PROGRAM isn't set")
  options = exec.Start {
    input: :terminal,
    output: :terminal,
    rows: 24,
    columns: 80,
    input_permit: exec.any_input(),
  }

  :started(child) = exec.start(program, options) else panic("it didn't start")
  terminal = Exec.stream(child, :input) else panic("it has no terminal")
  var screen = tui.Pane.new(80, 24, 0)
  wait_for(terminal, edit screen, "may exist")
  steps = [
    ("\r{"sl".repeat(9)}xmmmm", "16,000"),
    ("LLm", "costs 16 hours"),
    ("q", "this hunt will be lost"),
    ("n", "costs 16 hours"),
    ("y", "32,000"),
    ("x", "100 GeV  220 GeV"),
    ("b", "31,000 of 31,000"),
    ("j".repeat(53), "116 GeV to"),
    ("b", "Pass every row"),
    ("{"lh".repeat(50)}LLLLL\tHHHHH", "170 GeV"),
    ("u".repeat(109), "Took back a move of Mass's lower limit."),
    ("bdu", "Brought back page 1."),
    ("uuu", "Nothing to undo."),
    ("\ro", "Open the box?"),
    ("y", "claim a discovery"),
    ("", "Fair σ"),
    ("w", "The verdict on seed"),
    ("b", "promise   reach"),
    ("bn", "#2"),
    ("q", "this hunt will be lost"),
  ]

  for (keys, text) in steps {
    terminal.add(keys.bytes)
    wait_for(terminal, edit screen, text)
  }

  terminal.add("y".bytes)

  // Read to the end, since it can't end while the terminal's buffer is full.
  while tasks.limit_waits(10s, () => terminal.next()) is not none {}
  if not exec.wait_for_end(child) is :exited(0) { panic("it didn't end cleanly") }
}
