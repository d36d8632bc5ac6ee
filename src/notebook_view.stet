// Lists the notebook's pages. Nothing here may read the box's collisions, even once it's open.
import extra/term_ui as ui
import ./collision { Measure }
import ./desk { Desk }
import ./fair_test { Tally }
import ./forecast { Forecast }
import ./notebook { Page, Slot }
import ./paint
import ./selection { Limit }
import ./sigma

// This follows each thin promise.
const mark = "?"

pub fn show(desk: Desk, picked: Slot) {
  (over, under) = if desk.stage is :judged(_, _) { ("true", "reach") } else { ("", "") }
  ui.label(columns(["", "promise on", "", "", "fair", over]), style: paint.faint)
  ui.label(
    columns(["page", "all data", "test signal", "test background", "promise", under]),
    style: paint.faint,
  )
  var has_mark = false
  for slot, page in desk.notebook.pages {
    number = "{if slot == picked { "▸" } else { " " }} {slot + 1}"
    cells = if page is some(kept) { figures(desk, kept) } else { ["empty"] }
    if cells.any(cell => cell.ends_with(mark)) { has_mark = true }
    style = if slot == picked {
      paint.strong
    } else if page is none {
      paint.faint
    } else {
      paint.plain
    }

    ui.label(columns([number] + cells), style: style)
  }

  legend = "{mark} marks a promise that {forecast.thin_in_words}."
  ui.label(if has_mark { legend } else { "" }, style: paint.warning)

  // An empty page leaves these lines blank, so that the list doesn't move.
  for measure in Measure.all {
    if desk.notebook.pages[picked] is some(page) {
      show_limit(page.selection.limit(measure))
    } else {
      ui.label("")
    }
  }
}

fn figures(desk: Desk, page: Page) -> List<Text> {
  var cells: List<Text> = [promise(desk.forecast(page.selection))]
  cells.extend(match fair_test.of(desk.hunt, desk.practice, page) {
    some(fair) => [out_of(fair.signal), out_of(fair.background), promise(fair.forecast)]
    none => ["", "", "untested"]
  })

  // The true odds are kept back until the verdict.
  if desk.stage is :judged(_, _) { cells.push(sigma.label(desk.hunt.reach(page.selection))) }
  cells
}

fn promise(told: Forecast) -> Text {
  "{sigma.label(told.promise())}{if told.is_thin() { mark } else { "" }}"
}

fn out_of(tally: Tally) -> Text {
  "{tally.passed.with_commas()} of {tally.tried.with_commas()}"
}

// These have room for the largest test sample.
const widths = [4, 12, 16, 18, 10, 8]

// A mark hangs past the end of its column, so that the figures still line up.
fn columns(cells: [Text]) -> Text {
  var line = ""
  for at, cell in cells {
    end = widths[..=at].sum() + if cell.ends_with(mark) { 1 } else { 0 }
    line.add(cell.pad_start(end - line.char_count()))
  }

  line
}

fn show_limit(limit: Limit) {
  measure = limit.measure
  ui.label(
    "{measure.title.pad_end(15)}{measure.label(limit.low).pad_start(8)} to {measure.label(limit.high)}",
    style: if limit == Limit { measure } { paint.faint } else { paint.plain },
  )
}
