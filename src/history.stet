// The steps that the player can take back.
import ./collision { Measure }
import ./notebook { Notebook, Page, Slot }
import ./selection { Selection, Side }

// How a table was set, with the row and the end that the cursor was on.
pub type Edit = move(Measure, Side) | clear(Measure, Side) | load

pub type Change = edited(Edit) | saved(Slot) | deleted(Slot)

// A change, with the table and the pages as they were just before it.
pub data Step { change: Change, selection: Selection, notebook: Notebook }

// The latest step, and those before it. The interface copies its whole state for every key, so this
// is a chain that copies share. A list would make each key slower than the last.
pub type History = empty | latest(Step, Frozen<History>)

// Whether no step has changed a page.
pub spec fn keeps_notebook(history: History, notebook: Notebook) -> Bool {
  :latest(step, earlier) = history else return true
  step.notebook == notebook and keeps_notebook(earlier.value, notebook)
}

// Whether this page has been there ever since the step that saved it, or else all along.
pub spec fn keeps_page(history: History, slot: Slot, page: Page) -> Bool {
  :latest(step, earlier) = history else return true
  step.change == :saved(slot)
    or (step.notebook.pages[slot] == page and keeps_page(earlier.value, slot, page))
}
