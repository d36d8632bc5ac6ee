// The two samples that the table and the plot set side by side.
import extra/tui { Style }
import ./collision { Collision }
import ./experiment { Experiment }
import ./forecast
import ./paint
import ./practice { Practice }

// With a `weight`, each collision stands for that many in the box.
pub data Series { title: Str, sample: [Collision], style: Style, weight: F64? = none }

// With `has_one_scale`, bars of the same height stand for the same amount in both samples' plots.
pub data Sheet { first: Series, second: Series, has_one_scale: Bool = false }

pub fn Series.amount(self, count: Size) -> F64 { F64(count) * (@weight else 1.0) }

// A number that's been scaled is marked, since it isn't a count.
pub fn Series.label(self, count: Size) -> Text {
  if @weight is none { return count.with_commas() }
  "~{(@amount(count).round().to_int() else panic("weights are small")).with_commas()}"
}

pub fn of_practice(practice: Practice) -> Sheet { sorted(practice.signal, practice.background) }

pub fn of_truth(truth: Experiment) -> Sheet { sorted(truth.signal, truth.background) }

fn sorted(signal: [Collision], background: [Collision]) -> Sheet {
  Sheet {
    first: Series { title: "signal", sample: signal, style: paint.signal },
    second: Series { title: "backgr.", sample: background, style: paint.background },
  }
}

// The real sample, beside the background that practice leads the player to expect in it.
pub fn of_opening(recorded: [Collision], practice: Practice) -> Sheet {
  Sheet {
    first: Series { title: "real", sample: recorded, style: paint.real },
    second: Series {
      title: "backgr.",
      sample: practice.background,
      style: paint.background,
      weight: forecast.weight(practice.background),
    },
    has_one_scale: true,
  }
}
