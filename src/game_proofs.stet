// The rules that span several actions, or two games. These functions are only proved, and
// package.stet lets no other module call them. They're part of `game` because they compare boxes.
part of game

import ./collision { Collision }
import ./counts
import ./fair_test
import ./forecast

// A box's number makes no difference to how its game starts, and nothing else makes any difference
// to whether the particle exists.
pub fn start_says_nothing(hunt: u32, box: u64, other_hunt: u32, other_box: u64) -> ProofOnly<Bool> {
  claim result

  game = Game.new(Seed { hunt, box })
  same_hunt = Game.new(Seed { hunt, box: other_box })
  same_box = Game.new(Seed { hunt: other_hunt, box })
  proof_only(
    identical(same_hunt.desk, game.desk) and same_box.box.has_particle == game.box.has_particle
  )
}

// Two games that differ only in their boxes and seeds look alike after any actions short of
// opening.
pub fn box_is_hidden(take a: Game, take b: Game, actions: [Action]) -> ProofOnly<Bool> {
  require a.desk.stage is :sealed, not actions.has(:open)
  proved require identical(a.desk, b.desk)
  claim result

  for action in actions {
    invariant identical(a.desk, b.desk) and a.desk.stage is :sealed

    a.act(action)
    b.act(action)
  }

  proof_only(identical(a.desk, b.desk))
}

// Opening shows the collisions and no more. Which of them are signal, and whether the particle
// exists, make no difference to anything short of the decision.
pub fn truth_is_hidden(take a: Game, take b: Game, actions: [Action]) -> ProofOnly<Bool> {
  require a.desk.stage is not :judged(_, _), not actions.any(action => action is :decide(_))
  proved require identical(a.desk, b.desk) and a.box.recorded == b.box.recorded
  claim result

  for action in actions {
    invariant identical(a.desk, b.desk) and a.desk.stage is not :judged(_, _)

    a.act(action)
    b.act(action)
  }

  proof_only(identical(a.desk, b.desk))
}

// From any point in a game, take any steps and undo any of them. One undo for each that's left
// gives back that very game, and so its table, and each page with its number and its test.
pub fn undo_retraces(take game: Game, actions: [Action]) -> ProofOnly<Bool> {
  require not actions.any(action => action is :buy_practice | :open | :decide(_))
  claim result

  start = copy game
  var steps = 0
  for action in actions {
    invariant steps >= 0 and is_steps_after(start, game, steps)

    if action is :undo and steps == 0 { continue }
    Desk { selection, notebook: had, .. } = copy game.desk
    game.act(action)
    if action is :undo {
      steps -= 1
    } else if game.desk.selection != selection or game.desk.notebook != had {
      steps += 1
    }
  }

  while steps > 0 {
    invariant steps >= 0 and is_steps_after(start, game, steps)

    game.act(:undo)
    steps -= 1
  }

  proof_only(identical(game, start))
}

spec fn is_steps_after(was: Game, now: Game, steps: Int) -> Bool {
  identical(now.box, was.box)
    and now.seed == was.seed
    and identical(rewound(now.desk, steps), was.desk)
}

// Once s or m has put a table on a page, and until that page is deleted or that save is taken back,
// the page has that very table. Its test counts every collision that has been bought since, and
// none from before.
pub fn page_is_fair(
  take game: Game,
  first: Action,
  slot: Slot,
  later: [Action],
) -> ProofOnly<Bool> {
  require game.desk.stage is :sealed, not later.has(:delete(slot))
  require first is :save or (first is :buy_practice and game.desk.practice.price() is not none)
  require game.desk.notebook.place_for(game.desk.selection) == :free(slot)
  claim result

  Desk { selection, practice: had, .. } = copy game.desk
  page = notebook.Page { selection, saved_at: had.hours_spent }
  game.act(first)
  for action in later {
    invariant game.desk.notebook.pages[slot] == page
    invariant history.keeps_page(game.desk.history, slot, page)
    invariant keeps_data(had, game.desk.practice)

    if action is :undo and game.desk.history is :latest(step, _) and step.change == :saved(slot) {
      break
    }

    game.act(action)
  }

  desk = game.desk
  signal = desk.practice.signal[had.signal.size..]
  background = desk.practice.background[had.background.size..]
  tested = desk.fair_test(selection)
  proof_only(
    desk.notebook.pages[slot]?.selection == selection
      and keeps_data(had, desk.practice)
      and match tested {
        none => signal.is_empty() and background.is_empty()
        some(fair) => counts_all(fair.signal, signal, selection)
          and counts_all(fair.background, background, selection)
          and identical(fair.forecast, forecast.of(desk.hunt, signal, background, selection))
      }
  )
}

spec fn counts_all(tally: fair_test.Tally, sample: [Collision], selection: Selection) -> Bool {
  tally.tried == sample.size
    and tally.passed == sample.count(event => counts.survives(event, selection.limits))
}

// A player who saves, deletes and undoes ends with the same box, data and verdict as one who only
// sets the same tables.
pub fn notebook_is_harmless(take game: Game, actions: [Action]) -> ProofOnly<Bool> {
  claim result

  var plain = copy game
  for action in actions {
    invariant is_alike_but_for_notebook(game, plain)

    game.act(action)
    match action {
      :save | :delete(_) => {}
      :undo => plain.act(:set(game.desk.selection, :load))
      else => plain.act(action)
    }
  }

  proof_only(is_alike_but_for_notebook(game, plain))
}

spec fn is_alike_but_for_notebook(a: Game, b: Game) -> Bool {
  identical(a.box, b.box)
    and identical(a.desk, Desk { ..b.desk, notebook: a.desk.notebook, history: a.desk.history })
}
