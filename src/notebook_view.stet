// Lists the notebook's pages. Nothing here may read the box's collisions, even once it's open.
import extra/term_ui as ui
import ./collision { Measure }
import ./fair_test { Tally }
import ./forecast
import ./game { Desk }
import ./notebook { Page, Slot }
import ./paint
import ./selection { Limit }
import ./sigma

pub fn show(desk: Desk, picked: Slot) {
  (over, under) = if desk.stage is :judged(_, _) { ("true", "reach") } else { ("", "") }
  ui.label(columns(["", "promise on", "", "", "fair", over]), style: paint.faint)
  ui.label(
    columns(["page", "all data", "test signal", "test background", "promise", under]),
    style: paint.faint,
  )
  for slot, page in desk.notebook.pages {
    number = "{if slot == picked { "▸" } else { " " }} {slot + 1}"
    cells = if page is some(kept) { figures(desk, kept) } else { ["empty"] }
    style = if slot == picked {
      paint.strong
    } else if page is none {
      paint.faint
    } else {
      paint.plain
    }

    ui.label(columns([number] + cells), style: style)
  }

  // An empty page leaves these lines blank, so that the list doesn't move.
  ui.label("")
  for measure in Measure.all {
    if desk.notebook.pages[picked] is some(page) {
      show_limit(page.selection.limit(measure))
    } else {
      ui.label("")
    }
  }
}

fn figures(desk: Desk, page: Page) -> List<Text> {
  told = forecast.of(desk.hunt, desk.practice.signal, desk.practice.background, page.selection)
  var cells: List<Text> = [sigma.label(told.promise())]
  cells.extend(match fair_test.of(desk.hunt, desk.practice, page) {
    some(fair) => [
      out_of(fair.signal),
      out_of(fair.background),
      sigma.label(fair.forecast.promise()),
    ]
    none => ["", "", "untested"]
  })

  // The true odds are kept back until the verdict.
  if desk.stage is :judged(_, _) { cells.push(sigma.label(desk.hunt.reach(page.selection))) }
  cells
}

fn out_of(tally: Tally) -> Text {
  "{tally.passed.with_commas()} of {tally.tried.with_commas()}"
}

// These have room for the largest test sample.
const widths = [4, 12, 16, 18, 10, 8]

fn columns(cells: [Text]) -> Text {
  var line = ""
  for at, cell in cells { line.add(cell.pad_start(widths[at])) }
  line
}

fn show_limit(limit: Limit) {
  measure = limit.measure
  ui.label(
    "{measure.title.pad_end(15)}{measure.label(limit.low).pad_start(8)} to {measure.label(limit.high)}",
    style: if limit == Limit { measure } { paint.faint } else { paint.plain },
  )
}
