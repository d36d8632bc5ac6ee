// The colors and the drawing helpers that the parts of the screen share.
import extra/tui { Frame, Run, Style }

// The screen is laid out for this many columns, and for a range of rows.
pub const width = 80
pub const min_height = 24
pub const max_height = 34

pub const plain = Style {}
pub const strong = Style { bold: true }
pub const faint = Style { dim: true }
pub const cursor = Style { reverse: true, bold: true }
pub const signal = Style { color: :magenta }
pub const background = Style { color: :cyan }
pub const real = Style { color: :yellow }
pub const rejected = Style { color: :numbered(242), dim: true }
pub const good = Style { color: :green }
pub const bad = Style { color: :red }
pub const warning = Style { color: :yellow }

// Writes text so that it ends just before the column `end`.
pub fn right(edit frame: Frame, end: Int, row: Int, text: Str, style: Style) {
  frame.put(end - text.char_count(), row, text, style)
}

pub fn rule(edit frame: Frame, row: Int) { frame.put(1, row, "─".repeat(width - 2), faint) }

// Styles a line such as "x clear  q quit", in which two spaces part the keys.
pub fn key_runs(hints: Str) -> List<Run> {
  var runs = List<Run>()
  for hint in hints.split_text("  ") {
    (key, some(meaning)) = hint.cut(' ') else panic("a hint is a key and its meaning")
    runs.push(Run { text: key, style: strong })
    runs.push(Run { text: " {meaning}  ", style: faint })
  }

  runs
}
