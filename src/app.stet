// The state of the interface, and what the player can do to it.
import random
import ./collision { Measure, measure_count }
import ./forecast
import ./hunt { Hunt }
import ./practice { Practice }
import ./selection { Limit, Selection, Side }
import ./sigma

pub data App {
  hunt: Hunt,
  practice: Practice,
  selection: Selection = Selection.new(),
  // The cursor is on one end of one row.
  measure: Measure = :mass,
  side: Side = :lower,
  // What came of the last thing that the player did, until they next edit the table.
  notice: Text = "",
}

pub fn App.new(seed: u32) -> App {
  var rng = random.new(seed)
  hunt = Hunt.new(edit rng)
  App { hunt, practice: Practice.new(hunt.theory, rng.next()) }
}

// The cursor wraps around at the top and the bottom.
pub fn App.move_cursor(edit self, rows: i8) {
  @measure = Measure.all[(Int(@measure) + Int(rows)).floor_mod(measure_count)]
}

pub fn App.switch_side(edit self) {
  @side = if @side is :lower { :upper } else { :lower }
}

pub fn App.move_limit(edit self, steps: i8) {
  @set_limit(@selection.limit(@measure).moved(@side, steps))
}

pub fn App.clear_row(edit self) { @set_limit(Limit { measure: @measure }) }

fn App.set_limit(edit self, limit: Limit) {
  @selection = @selection.replacing(limit)
  @notice.clear()
}

// The table hasn't been tuned on the new half of the data, so that half is a fair test of it.
pub fn App.buy_practice(edit self) {
  if @practice.price() is none {
    @notice = "There's no computing time left."
    return
  }

  (signal, background) = (@practice.signal.size, @practice.background.size)
  @practice.double(@hunt.theory)
  tuned =
    forecast.of(@hunt, @practice.signal[..signal], @practice.background[..background], @selection)
  fresh =
    forecast.of(@hunt, @practice.signal[signal..], @practice.background[background..], @selection)
  @notice = "Your table promised {sigma.label(tuned.promise())}. On the fresh data alone, it gives {sigma.label(fresh.promise())}."
}
