// How a saved table does on the practice data that was bought after it, which had no part in
// choosing it.
import ./collision { Collision }
import ./counts
import ./forecast { Forecast }
import ./hunt { Hunt, box_background }
import ./notebook { Page }
import ./practice { Practice }
import ./selection { Selection }
import ./sigma { Tenths }

pub data Tally { passed: Size, tried: Size }
pub data FairTest { signal: Tally, background: Tally, forecast: Forecast }

// This is none while the page is untested.
pub fn of(hunt: Hunt, practice: Practice, page: Page) -> FairTest? {
  claim (result is none) == (practice.hours_spent <= page.saved_at)

  if practice.hours_spent <= page.saved_at { return none }
  (signal, background) = practice.bought_since(page.saved_at)
  FairTest {
    signal: tally(signal, page.selection),
    background: tally(background, page.selection),
    forecast: forecast.of(hunt, signal, background, page.selection),
  }
}

fn tally(sample: [Collision], selection: Selection) -> Tally {
  Tally { passed: counts.survivors(sample, selection.limits), tried: sample.size }
}

// The fair σ of a count from the box. Unlike a forecast's, it allows for the sample's size.
pub fn FairTest.significance(self, count: Size) -> Tenths {
  sigma.against_sample(count, @background.passed, F64(@background.tried) / F64(box_background))
}
