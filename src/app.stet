// The state of the interface, and what the player can do to it.
import random
import ./collision { Measure, measure_count }
import ./hunt { Hunt }
import ./practice { Practice }
import ./selection { Limit, Selection, Side }

pub data App {
  hunt: Hunt,
  practice: Practice,
  selection: Selection = Selection.new(),
  // The cursor is on one end of one row.
  measure: Measure = :mass,
  side: Side = :lower,
}

pub fn App.new(seed: u32) -> App {
  var rng = random.new(seed)
  hunt = Hunt.new(edit rng)
  App { hunt, practice: Practice.new(hunt.theory, rng.next()) }
}

// The cursor wraps around at the top and the bottom.
pub fn App.move_cursor(edit self, rows: i8) {
  @measure = Measure.all[(Int(@measure) + Int(rows)).floor_mod(measure_count)]
}

pub fn App.switch_side(edit self) {
  @side = if @side is :lower { :upper } else { :lower }
}

pub fn App.move_limit(edit self, steps: i8) {
  @selection = @selection.replacing(@selection.limit(@measure).moved(@side, steps))
}

pub fn App.clear_row(edit self) {
  @selection = @selection.replacing(Limit { measure: @measure })
}
