// The rules of one hunt. This is the only module that can see into a sealed box.
import ./desk { Desk, Opening }
import ./draws { Draws }
import ./experiment { Experiment }
import ./history { Edit }
import ./hunt { Hunt }
import ./notebook { Notebook, Slot }
import ./practice { Practice }
import ./scoring { Decision }
import ./seed { Seed }
import ./selection { Selection }
import ./verdict { judge }

part game_proofs

pub type Action =
  | set(Selection, Edit)
  | save
  | delete(Slot)
  | undo
  | buy_practice
  | open
  | decide(Decision)

// The seed is as secret as the box, which could be made again from it.
pub type Game { pub readonly desk: Desk, box: Experiment, seed: Seed }
  // Nothing changes what's in the box.
  claim every method { identical(@box, old @box) and @seed == old @seed }
  // Opening shows that very sample.
  claim if @desk.stage is :opened(opening) { opening.recorded == @box.recorded }
  // The score comes from the box, the frozen table, the computing time and the decision alone.
  claim if @desk.stage is :judged(opening, verdict) {
    identical(
      verdict,
      judge(@desk.hunt, @box, opening.frozen, @desk.practice.hours_spent, verdict.decision),
    )
  }
  // An open box is never sealed or opened again, and no more computing time can be spent.
  claim every method {
    if (old @desk.stage).opening() is some(opening) {
      @desk.stage.opening() == opening and identical(@desk.practice, old @desk.practice)
    }
  }
  // From the opening on, nothing is saved or deleted.
  claim every method {
    if old @desk.stage is not :sealed { @desk.notebook == old @desk.notebook }
  }
  // No step from before the opening is left to take back.
  claim if @desk.stage is :opened(_) { @desk.history is :empty }
  claim if @desk.stage is :judged(_, _) { history.keeps_notebook(@desk.history, @desk.notebook) }
  // A verdict is final.
  claim every method {
    if old @desk.stage is :judged(_, _) { identical(@desk.stage, old @desk.stage) }
  }
  // Practice data is never lost or replaced.
  claim every method { keeps_data(old @desk.practice, @desk.practice) }
  claim every method { identical(@desk.hunt, old @desk.hunt) }

// Whether `now` is the game `was`, at the same point or a later one.
pub spec fn follows(was: Game, now: Game) -> Bool {
  identical(now.box, was.box)
    and now.seed == was.seed
    and identical(now.desk.hunt, was.desk.hunt)
    and keeps_data(was.desk.practice, now.desk.practice)
    and (was.desk.stage is :sealed or now.desk.notebook == was.desk.notebook)
    and match was.desk.stage {
      :sealed => true
      :opened(opening) =>
        now.desk.stage.opening() == opening and identical(now.desk.practice, was.desk.practice)
      :judged(_, _) => identical(now.desk.stage, was.desk.stage)
        and identical(now.desk.practice, was.desk.practice)
    }
}

spec fn keeps_data(was: Practice, now: Practice) -> Bool {
  was.hours_spent <= now.hours_spent
    and now.signal[..was.signal.size] == was.signal
    and now.background[..was.background.size] == was.background
}

pub fn Game.new(seed: Seed) -> Game {
  // Neither the box nor its seed has a say in what the player starts with.
  spec drawn = Draws.of(seed.hunt)
  claim identical(result.desk, Desk {
    hunt: drawn.hunt,
    practice: Practice.new(drawn.hunt.theory, drawn.practice_seed),
    selection: Selection.new(),
    notebook: Notebook.new(),
    stage: :sealed,
  })

  // Nor does the practice data have a say in the box.
  claim identical(result.box, Experiment.run(drawn.hunt, seed.box else drawn.box_seed))
  claim result.seed == seed

  Draws { hunt, practice_seed, box_seed } = Draws.of(seed.hunt)
  box = Experiment.run(hunt, seed.box else box_seed)
  Game.sealing(hunt, Practice.new(hunt.theory, practice_seed), box, seed)
}

// This is apart from `Game.new` so that game.tests can seal different boxes behind the same desk.
fn Game.sealing(
  take hunt: Hunt,
  take practice: Practice,
  take box: Experiment,
  seed: Seed,
) -> Game {
  claim identical(result.desk, Desk {
    hunt,
    practice,
    selection: Selection.new(),
    notebook: Notebook.new(),
    stage: :sealed,
  })

  desk = Desk {
    hunt,
    practice,
    selection: Selection.new(),
    notebook: Notebook.new(),
    stage: :sealed,
  }

  Game { desk, box, seed }
}

// The seed comes out with the verdict, so that a hunt can be played again.
pub fn Game.revealed_seed(self) -> Seed? {
  claim if @desk.stage is :judged(_, _) { result == @seed } else { result is none }

  if @desk.stage is :judged(_, _) { @seed } else { none }
}

// An action that the stage doesn't allow does nothing.
pub fn Game.act(edit self, action: Action) {
  // Opening freezes the table as it stands, and nothing else opens the box.
  claim if old @desk.stage is :sealed {
    if action is :open {
      @desk.stage is :opened(opening) and opening.frozen == old @desk.selection
    } else {
      @desk.stage is :sealed
    }
  }

  // Any table can be set, and nothing else but undoing changes it.
  claim @desk.selection
    == if action is :set(selection, _) and old @desk.stage is not :opened(_) {
      selection
    } else if action is :undo and old @desk.history is :latest(step, _) {
      step.selection
    } else {
      old @desk.selection
    }

  // Computing time is spent when the player asks and can pay, and at no other time.
  spec price = if old @desk.stage is :sealed and action is :buy_practice {
    (old @desk.practice).price()
  } else {
    none
  }

  claim @desk.practice.hours_spent == old @desk.practice.hours_spent + (price else 0)

  // A purchase saves the table first, and only saving, deleting and undoing change the notebook.
  spec was = old @desk
  claim if price is not none or (was.stage is :sealed and action is :save) {
    notebook.is_saving(was.notebook, @desk.notebook, was.selection, was.practice)
  } else if was.stage is :sealed and action is :delete(slot) {
    notebook.is_deleting(was.notebook, @desk.notebook, slot)
  } else if was.stage is :sealed and action is :undo and was.history is :latest(step, _) {
    @desk.notebook == step.notebook
  } else {
    @desk.notebook == was.notebook
  }

  // Nothing from before a purchase, the opening or the decision can be taken back. Any other action
  // is one step if it changes the table or a page, and otherwise changes nothing at all.
  claim if price is not none or not identical(@desk.stage, was.stage) {
    @desk.history is :empty
  } else if action is :undo {
    identical(@desk, rewound(was, 1))
  } else if @desk.selection != was.selection or @desk.notebook != was.notebook {
    identical(rewound(@desk, 1), was)
  } else {
    identical(@desk, was)
  }

  // The decision is all that can follow, so no edit can inform it.
  claim if old @desk.stage is :opened(_) {
    if action is :decide(decision) {
      @desk.stage is :judged(_, verdict) and verdict.decision == decision
    } else {
      identical(self, old self)
    }
  }

  match (@desk.stage, action) {
    (:sealed | :judged(_, _), :set(selection, how)) if selection != @desk.selection => {
      @desk.record(:edited(how))
      @desk.selection = selection
    }
    (:sealed, :save) if @desk.notebook.place_for(@desk.selection) is :free(slot) => {
      @desk.record(:saved(slot))
      @desk.notebook.save(@desk.selection, @desk.practice)
    }
    (:sealed, :delete(slot)) if @desk.notebook.pages[slot] is not none => {
      @desk.record(:deleted(slot))
      @desk.notebook.delete(slot)
    }
    (:sealed | :judged(_, _), :undo) => @desk.undo()
    (:sealed, :buy_practice) if @desk.practice.price() is not none => {
      @desk.notebook.save(@desk.selection, @desk.practice)
      @desk.practice.double(@desk.hunt.theory)
      @desk.history = :empty
    }
    (:sealed, :open) => {
      @desk.stage = :opened(Opening { frozen: @desk.selection, recorded: @box.recorded })
      @desk.history = :empty
    }
    (:opened(opening), :decide(decision)) => {
      hours = @desk.practice.hours_spent
      @desk.stage = :judged(opening, judge(@desk.hunt, @box, opening.frozen, hours, decision))
    }
    else => {}
  }
}

// The desk before its latest steps, or as many of them as there are.
spec fn rewound(desk: Desk, steps: Int) -> Desk {
  if steps <= 0 { return desk }
  :latest(step, earlier) = desk.history else return desk
  rewound(
    Desk { ..desk, selection: step.selection, notebook: step.notebook, history: earlier.value },
    steps - 1,
  )
}
