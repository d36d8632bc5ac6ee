// What practice data predicts for the box. It takes the sample at its word, so a table that's been
// fitted to the sample's accidents gets a forecast that's too good.
import ./collision { Collision }
import ./counts
import ./hunt { Hunt, box_background }
import ./selection { Selection }
import ./sigma { Tenths }

pub data Forecast {
  signal: F64,
  background: F64,
  // One standard deviation of `background`, from the size of the sample alone.
  uncertainty: F64,
  // How many practice collisions `background` rests on.
  support: Size,
}

// When no practice background survives, the forecast supposes that half a collision did. Otherwise
// the significance would be infinite.
const unseen_background = 0.5

pub fn of(
  hunt: Hunt,
  signal: [Collision],
  background: [Collision],
  selection: Selection,
) -> Forecast {
  require signal.size > 0, background.size > 0

  support = counts.survivors(background, selection.limits)
  scale = weight(background)
  Forecast {
    signal: F64(counts.survivors(signal, selection.limits)) * F64(hunt.box_signal)
      / F64(signal.size),
    background: scale * if support == 0 { unseen_background } else { F64(support) },
    uncertainty: scale * spread(support, background.size),
    support,
  }
}

// The standard deviation of a binomial count. A sample can't show that nothing passes, or that
// nothing fails, so each side is taken to have at least one.
fn spread(passed: Size, tried: Size) -> F64 {
  (F64(max(passed, 1)) * F64(max(tried - passed, 1)) / F64(tried)).sqrt()
}

// How many of the box's background collisions each one in this sample stands for.
pub fn weight(background: [Collision]) -> F64 { F64(box_background) / F64(background.size) }

// The significance of a typical box that has the particle.
pub fn Forecast.promise(self) -> Tenths { sigma.of(@signal + @background, @background) }

// How significant a count from the box appears, if the forecast's background is right.
pub fn Forecast.apparent(self, count: Size) -> Tenths { sigma.of(F64(count), @background) }

const thin_support = 10
pub const thin_in_words = "rests on fewer than ten practice collisions"

// Until the verdict, any screen that gives a thin forecast or its promise has to warn of it.
pub fn Forecast.is_thin(self) -> Bool { @support < thin_support }

pub fn Forecast.warning(self) -> Text? {
  if not @is_thin() { return none }
  "rests on {@support.with_noun("practice collision", "practice collisions")}"
}
