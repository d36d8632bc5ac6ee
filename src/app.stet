// The state of the interface, and what the player can do to it.
import ./collision { Measure, measure_count }
import ./desk { Desk }
import ./forecast
import ./game { Game }
import ./history { Edit }
import ./message { Message }
import ./notebook { Slot, page_count }
import ./scoring { Decision }
import ./seed { Seed }
import ./selection { Limit, Selection, Side }

pub type Dialog = briefing | notebook | confirm_buying | confirm_opening | report

pub type App {
  pub readonly game: Game,
  // The scores of this sitting's earlier hunts.
  pub readonly earlier: List<Int> = [],
  // The cursor is on one end of one row.
  pub readonly measure: Measure = :mass,
  pub readonly side: Side = :lower,
  // The page that's picked while the notebook is open.
  pub readonly page: Slot = 0,
  pub readonly message: Message = :blank,
  pub dialog: Dialog? = none,
  // Whether q is asking. That isn't a `Dialog`, since it has to give back any that was open.
  pub is_quitting: Bool = false,
  // For suspense, an opened box is counted a little at a time. This many collisions are left.
  pub readonly uncounted: Size = 0,
}
  // Until the next hunt, the interface stays with one game, and can't draw it again, or rewind it
  // past a purchase, the opening or the decision.
  claim every method except [next_hunt] { game.follows(old @game, @game) }
  claim every method except [next_hunt] { @earlier == old @earlier }
  claim every method except [next_hunt, buy_practice] {
    identical(@game.desk.practice, old @game.desk.practice)
  }
  // Nothing else, such as editing or loading a table, changes a page.
  claim every method except [next_hunt, buy_practice, save_table, delete_page, undo] {
    @game.desk.notebook == old @game.desk.notebook
  }

// The score of every hunt that's been judged in this sitting.
spec fn scores(app: App) -> [Int] {
  app.earlier + if app.game.desk.stage is :judged(_, verdict) { [verdict.score] } else { [] }
}

// Whether `now` is the sitting `was`, at the same point or a later one.
pub spec fn follows(was: App, now: App) -> Bool {
  if now.earlier.size == was.earlier.size {
    now.earlier == was.earlier and game.follows(was.game, now.game)
  } else {
    now.earlier.size > was.earlier.size and now.earlier[..scores(was).size] == scores(was)
  }
}

// Whether nothing has changed but what covers the table.
pub spec fn is_same_beneath(was: App, now: App) -> Bool {
  identical(now, App { ..was, dialog: now.dialog, is_quitting: now.is_quitting })
}

pub fn App.new(take first: Game) -> App {
  claim identical(result, App { game: first, dialog: :briefing })

  App { game: first, dialog: :briefing }
}

// A hunt has to be judged before the next one starts, so a bad box can't be dodged.
pub fn App.next_hunt(edit self) {
  // No score is lost or counted twice.
  claim scores(self) == scores(old self)

  // Nothing else is carried over, and nothing is taken from the fresh seed but the new game.
  claim Seed.random.calls.size <= 1
  claim if old @game.desk.stage is :judged(_, _) {
    last Seed.random returned seed
      and identical(self, App { game: Game.new(seed), earlier: @earlier })
  } else {
    identical(self, old self)
  }

  :judged(_, verdict) = @game.desk.stage else return
  self = App { game: Game.new(Seed.random()), earlier: @earlier + [verdict.score] }
}

pub fn App.total(self) -> Int {
  claim result == scores(self).sum()

  @earlier.sum() + if @game.desk.stage is :judged(_, verdict) { verdict.score } else { 0 }
}

// The cursor wraps around at the top and the bottom.
pub fn App.move_cursor(edit self, rows: i8) {
  @measure = Measure.all[(Int(@measure) + Int(rows)).floor_mod(measure_count)]
}

pub fn App.switch_side(edit self) {
  @side = if @side is :lower { :upper } else { :lower }
}

pub fn App.move_limit(edit self, steps: i8) {
  @set_limit(@game.desk.selection.limit(@measure).moved(@side, steps), :move(@measure, @side))
}

pub fn App.clear_row(edit self) {
  @set_limit(Limit { measure: @measure }, :clear(@measure, @side))
}

fn App.set_limit(edit self, limit: Limit, how: Edit) {
  claim if old @game.desk.stage is not :opened(_) {
    @game.desk.selection == (old @game.desk.selection).replacing(limit)
  }

  @set_table(@game.desk.selection.replacing(limit), how)
}

fn App.set_table(edit self, selection: Selection, how: Edit) {
  claim before Game.act(_, action) { action == :set(selection, how) }

  @game.act(:set(selection, how))
  @message = if @game.desk.stage is :opened(_) { :frozen } else { :blank }
}

pub fn App.save_table(edit self) {
  claim before Game.act(_, action) { action is :save }

  // The table is saved, and the player is told where it went.
  spec was = old @game.desk
  claim @message == :saved(was.notebook.place_for(was.selection))
  claim if was.stage is :sealed {
    notebook.is_saving(was.notebook, @game.desk.notebook, was.selection, was.practice)
  }

  place = @game.desk.notebook.place_for(@game.desk.selection)
  @game.act(:save)
  @message = :saved(place)
}

// Whether a purchase would go through with no page for the table, so that it could never test it.
pub fn App.would_buy_unsaved(self) -> Bool {
  desk = @game.desk
  desk.practice.price() is not none and desk.notebook.place_for(desk.selection) is :full
}

// The table hasn't been tuned on the new half of the data, so that half is a fair test of it.
pub fn App.buy_practice(edit self) {
  claim before Game.act(_, action) { action is :buy_practice }
  claim Game.act.calls.size <= 1

  // A player who asks and can pay is charged the price.
  spec was = old @game.desk
  claim if was.stage is :sealed and was.practice.price() is some(hours) {
    @game.desk.practice.hours_spent == was.practice.hours_spent + hours
  }

  // The message sets the old forecast beside one from just the collisions that were added, and says
  // where the table went.
  claim if was.stage is :sealed and was.practice.price() is not none {
    added_signal = @game.desk.practice.signal[was.practice.signal.size..]
    added_background = @game.desk.practice.background[was.practice.background.size..]
    tested = forecast.of(was.hunt, added_signal, added_background, was.selection)
    place = was.notebook.place_for(was.selection)
    identical(@message, Message.bought(was.forecast(was.selection).promise(), tested, place))
  }

  // The table is saved first, as it would be by `save_table`.
  claim if was.stage is :sealed and was.practice.price() is not none {
    notebook.is_saving(was.notebook, @game.desk.notebook, was.selection, was.practice)
  }

  if @game.desk.practice.price() is none {
    @message = :out_of_time
    return
  }

  selection = @game.desk.selection
  promised = @game.desk.forecast(selection).promise()
  place = @game.desk.notebook.place_for(selection)
  spent_before = @game.desk.practice.hours_spent
  @game.act(:buy_practice)

  (signal, background) = @game.desk.practice.bought_since(spent_before)
  fresh = forecast.of(@game.desk.hunt, signal, background, selection)
  @message = :bought(promised, fresh, place)
}

pub fn App.open_box(edit self) {
  claim before Game.act(_, action) { action is :open }
  claim @game.desk.stage is :opened(_)

  @game.act(:open)
  :opened(opening) = @game.desk.stage else panic("a sealed box always opens")
  @uncounted = opening.recorded.size
  @dialog = none
  @message = :blank
}

pub fn App.count_more(edit self, collisions: Size) { @uncounted -= min(@uncounted, collisions) }

pub fn App.decide(edit self, decision: Decision) {
  claim before Game.act(_, action) { action == :decide(decision) }
  claim if old @game.desk.stage is :opened(_) {
    @game.desk.stage is :judged(_, verdict) and verdict.decision == decision
  }

  @game.act(:decide(decision))
  @dialog = :report
  @message = :blank
}

// Fills in the whole table.
pub fn App.load(edit self, selection: Selection) {
  claim if old @game.desk.stage is not :opened(_) { @game.desk.selection == selection }

  @set_table(selection, :load)
}

pub fn App.open_notebook(edit self) {
  @dialog = :notebook
  @page = 0
}

// This wraps around, as the table's cursor does.
pub fn App.turn_page(edit self, pages: i8) { @page = (@page + Int(pages)).floor_mod(page_count) }

pub fn App.load_page(edit self) {
  // A page gives back exactly its table, at any time but between the opening and the decision.
  spec was = old @game.desk
  claim if was.stage is not :opened(_) and was.notebook.pages[old @page] is some(page) {
    identical(@game.desk, Desk { ..was, selection: page.selection, history: @game.desk.history })
  } else {
    identical(self, old self)
  }

  if @game.desk.stage is :opened(_) { return }
  page = @game.desk.notebook.pages[@page] else return
  @load(page.selection)
  @dialog = none
}

pub fn App.delete_page(edit self) {
  claim before Game.act(_, action) { action == :delete(old @page) }
  claim if old @game.desk.stage is :sealed {
    notebook.is_deleting(old @game.desk.notebook, @game.desk.notebook, old @page)
  }

  @game.act(:delete(@page))
  @message = @message.after_deleting()
}

pub fn App.undo(edit self) {
  claim before Game.act(_, action) { action is :undo }

  // The latest step is taken back, and no other. If there's none, the game stays as it is.
  spec was = old @game.desk
  claim if was.history is :latest(step, earlier) {
    identical(@game.desk, Desk {
      ..was,
      selection: step.selection,
      notebook: step.notebook,
      history: earlier.value,
    })
  } else {
    identical(@game, old @game) and @message.wording().in_notebook == "Nothing to undo."
  }

  :latest(step, _) = @game.desk.history else {
    @message = :nothing_to_undo
    return
  }

  change = step.change
  @game.act(:undo)
  if change is :edited(:move(measure, side) | :clear(measure, side)) {
    @measure = measure
    @side = side
  }

  @message = :undone(change)
}
