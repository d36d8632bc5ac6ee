// The two samples that the table sets side by side.
import extra/tui { Style }
import ./collision { Collision }
import ./paint
import ./practice { Practice }

pub data Series { title: Str, sample: [Collision], style: Style }
pub data Sheet { first: Series, second: Series }

pub fn of_practice(practice: Practice) -> Sheet {
  Sheet {
    first: Series { title: "signal", sample: practice.signal, style: paint.signal },
    second: Series { title: "backgr.", sample: practice.background, style: paint.background },
  }
}
