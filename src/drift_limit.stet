// How far the stories may drift. They're named by their positions from the ground, starting at 0.
import ./quantities { Positive }

// The figure is kept as it was given, since the report has to state it.
pub type Limit =
  | length(mm: F64)
  | share(percent: F64, heights: List<Positive>)  // There's a height for each story.

// Returns a drift in meters or in percent, in which the stories are both judged and ranked.
pub fn Limit.measure(self, story: Int, drift: F64) -> F64 {
  match self {
    :length(_) => drift
    :share(_, heights) => 100.0 * drift / heights[story]
  }
}

pub fn Limit.as_given(self) -> F64 {
  match self {
    :length(mm) => mm
    :share(percent, _) => percent
  }
}

// Returns the limit in the units of `measure`.
fn Limit.amount(self) -> F64 {
  match self {
    :length(mm) => mm / 1000.0
    :share(percent, _) => percent
  }
}

// A drift that's exactly at the limit is within it.
pub fn Limit.allows(self, story: Int, drift: F64) -> Bool {
  claim result == match self {
    :length(mm) => drift <= mm / 1000.0
    :share(percent, heights) => 100.0 * drift / heights[story] <= percent
  }

  @measure(story, drift) <= @amount()
}

// A drift that isn't a number is neither allowed nor over the limit.
pub fn Limit.is_exceeded_by(self, story: Int, drift: F64) -> Bool {
  claim result == match self {
    :length(mm) => drift > mm / 1000.0
    :share(percent, heights) => 100.0 * drift / heights[story] > percent
  }

  @measure(story, drift) > @amount()
}
