// Everything that the player may know of a hunt. Nothing here can see into a sealed box.
import ./collision { Collision }
import ./fair_test { FairTest }
import ./forecast { Forecast }
import ./history { Change, History, Step }
import ./hunt { Hunt }
import ./notebook { Notebook }
import ./practice { Practice }
import ./selection { Selection }
import ./verdict { Verdict }

pub data Desk {
  hunt: Hunt,
  practice: Practice,
  selection: Selection,
  notebook: Notebook,
  stage: Stage,
  // The steps since the latest purchase, opening or decision, none of which can be taken back.
  history: History = :empty,
}

// What all the practice data predicts for a table.
pub fn Desk.forecast(self, selection: Selection) -> Forecast {
  forecast.of(@hunt, @practice.signal, @practice.background, selection)
}

// A table has a fair test if its limits are exactly those of a tested page.
pub fn Desk.fair_test(self, selection: Selection) -> FairTest? {
  claim every kept in @notebook.pages {
    if kept is some(page) and page.selection == selection {
      identical(result, fair_test.of(@hunt, @practice, page))
    }
  }

  claim result is none or @notebook.pages.any(page => page?.selection == selection)

  :already_on(slot) = @notebook.place_for(selection) else return none
  fair_test.of(@hunt, @practice, @notebook.pages[slot] else panic("the table is on that page"))
}

// Call this just before the change is made.
pub fn Desk.record(edit self, change: Change) {
  step = Step { change, selection: @selection, notebook: @notebook }
  @history = :latest(step, Frozen.of(@history))
}

pub fn Desk.undo(edit self) {
  :latest(step, earlier) = @history else return
  @selection = step.selection
  @notebook = step.notebook
  @history = earlier.value
}

pub type Stage = sealed | opened(Opening) | judged(Opening, Verdict)

// The table as it was frozen, and the real sample, with nothing to say which collisions are signal.
pub data Opening { frozen: Selection, recorded: List<Collision> }

pub fn Stage.opening(self) -> Opening? {
  claim (result is none) == (self is :sealed)
  claim if self is :opened(opening) | :judged(opening, _) { result == opening }

  match self {
    :sealed => none
    :opened(opening) | :judged(opening, _) => opening
  }
}
