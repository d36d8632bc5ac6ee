// Checks the notebook and the fair test against plain pages.
import ./collision { Collision }
import ./desk { Desk }
import ./model
import ./notebook { Slot }
import ./player { Player, all_pages, line_with, tuned }
import ./selection { Limit, Selection }

// A page as the rules have it. It's handed a copy of each collision that's bought.
data PlainPage {
  selection: Selection,
  signal: List<Collision> = [],
  background: List<Collision> = [],
}

fn PlainPage.fair(self, desk: Desk) -> model.Expected {
  model.expected(desk.hunt.box_signal, @signal, @background, @selection.limits)
}

// The page's line in the notebook, after its number.
fn PlainPage.line(self, desk: Desk) -> Text {
  (hunt, practice, limits) = (desk.hunt, desk.practice, @selection.limits)
  told = model.expected(hunt.box_signal, practice.signal, practice.background, limits)
  tested = if @signal.is_empty() {
    "untested"
  } else {
    "{out_of(@signal, limits)} {out_of(@background, limits)} "
      + "{@fair(desk).promise()}{mark(@background, limits)}"
  }

  reach = if desk.stage is :judged(_, _) {
    " {model.truly_expected(hunt, limits).promise()}"
  } else {
    ""
  }

  "{told.promise()}{mark(practice.background, limits)} {tested}{reach}"
}

fn mark(background: [Collision], limits: [Limit]) -> Str {
  if model.passing(background, limits) < 10 { "?" } else { "" }
}

fn out_of(sample: [Collision], limits: [Limit]) -> Text {
  "{model.passing(sample, limits).with_commas()} of {sample.size.with_commas()}"
}

fn save_plainly(edit pages: List<PlainPage?>, selection: Selection) {
  if pages.any(page => page?.selection == selection) { return }
  if pages.find_where(page => page is none) is some(free) { pages[free] = PlainPage { selection } }
}

fn expect_true_notebook(edit player: Player, pages: [PlainPage?]) {
  lines = all_pages(edit player)
  desk = player.app.game.desk
  expect lines == List.filled_by(9, at => "{at + 1} {pages[at]?.line(desk) else "empty"}")
}

// With so few tables and pages, steps often come back to the same ones.
type Near = Slot where it < 3
type Step = tighten | loosen | save | buy | delete(Near) | load(Near) | undo
type Steps = List<Step> where it.size <= 12

test "the notebook and the fair test agree with plain pages, whatever the player does" (
  seed: u32,
  steps: Steps,
) {
  var player = tuned(seed), pages = List<PlainPage?>.filled(9, none)

  // The table and the pages before each step. The first step loaded the par table.
  var past: List<(Selection, List<PlainPage?>)> = [(Selection.new(), copy pages)]
  for step in steps {
    (was, had) = (copy player.app.game.desk, copy pages)
    _ = player.press(match step {
      :tighten => "l"
      :loosen => "h"
      :save => "s"
      :buy => "m"
      :undo => "u"
      :delete(slot) => "b{"j".repeat(slot)}db"
      :load(slot) => "b{"j".repeat(slot)}\r{if pages[slot] is none { "b" } else { "" }}"
    })

    now = player.app.game.desk
    match step {
      :tighten | :loosen => {}
      :save => save_plainly(edit pages, was.selection)
      :buy => if was.practice.hours_spent < 31 {
        save_plainly(edit pages, was.selection)
        for edit kept in pages {
          if edit kept is some(page) {
            page.signal.extend(now.practice.signal[was.practice.signal.size..])
            page.background.extend(now.practice.background[was.practice.background.size..])
          }
        }
      }
      :delete(slot) => pages[slot] = none
      :load(slot) => expect now.selection == (pages[slot]?.selection else was.selection)
      :undo => if past.pop() is some((selection, earlier_pages)) {
        expect now.selection == selection
        pages = copy earlier_pages
      } else {
        expect now.selection == was.selection
      }
    }

    if now.practice.hours_spent != was.practice.hours_spent {
      past.clear()
    } else if step is not :undo and (now.selection != was.selection or pages != had) {
      past.push((was.selection, had))
    }
  }

  expect_true_notebook(edit player, pages)
  desk = copy player.app.game.desk
  tested = pages
    .filter_map(page => page)
    .first_where(page => page.selection == desk.selection and not page.signal.is_empty())
  (question, opened) = (player.press("o"), player.press("y\r"))
  if tested is some(page) {
    fair = page.fair(desk)
    :opened(opening) = player.app.game.desk.stage else panic("it's open")
    tenths = model.fair_tenths(
      model.passing(opening.recorded, desk.selection.limits),
      model.passing(page.background, desk.selection.limits),
      F64(page.background.size) / 4000.0,
    )
    expect question.contains("Its fair promise is {fair.promise()}.")
    expect line_with(opened, "Fair")
      == "Fair forecast: {fair.signal.to_fixed(1)} signal over {fair.background.to_fixed(1)} "
        + "± {fair.uncertainty.to_fixed(1)} background. Fair σ: {model.label(tenths)}"
  } else {
    expect question.contains("is untested") and opened.contains("Fair forecast: untested")
  }

  expect_true_notebook(edit player, pages)
  _ = player.press("w\r")
  expect_true_notebook(edit player, pages)
}
