// How far the stories may drift. They're named by their positions from the ground, starting at 0.
//
// The limit is only kept as it was given. Every drift that comes in is in meters, and every number
// that goes out to be shown is a Figure, which carries its unit.
import ./quantities { Positive }

pub type Limit =
  | length(mm: F64)
  | share(percent: F64, heights: List<Positive>)  // There's a height for each story.

pub type Unit = millimeters | percent

pub data Figure { amount: F64, unit: Unit }

pub fn in_millimeters(meters: F64) -> Figure {
  Figure { amount: 1000.0 * meters, unit: :millimeters }
}

fn percent_of(height: F64, meters: F64) -> F64 { 100.0 * meters / height }

pub fn Limit.as_given(self) -> Figure {
  match self {
    :length(mm) => Figure { amount: mm, unit: :millimeters }
    :share(percent, _) => Figure { amount: percent, unit: :percent }
  }
}

// Returns a story's drift in the limit's own unit.
pub fn Limit.figure_for(self, story: Int, meters: F64) -> Figure {
  claim match self {
    :length(_) => result.unit == :millimeters and identical(result.amount, 1000.0 * meters)
    :share(_, heights) =>
      result.unit == :percent and identical(result.amount, 100.0 * meters / heights[story])
  }

  match self {
    :length(_) => in_millimeters(meters)
    :share(_, heights) => Figure { amount: percent_of(heights[story], meters), unit: :percent }
  }
}

// Returns a number that's only for ordering drifts by how severe they are. It isn't their figure,
// since two drifts that differ can round to the same number of millimeters.
pub fn Limit.severity(self, story: Int, meters: F64) -> F64 {
  claim match self {
    :length(_) => identical(result, meters)
    :share(_, heights) => identical(result, 100.0 * meters / heights[story])
  }

  match self {
    :length(_) => meters
    :share(_, heights) => percent_of(heights[story], meters)
  }
}

// A drift that's exactly at the limit is within it.
pub fn Limit.allows(self, story: Int, meters: F64) -> Bool {
  claim result == match self {
    :length(mm) => meters <= mm / 1000.0
    :share(percent, heights) => 100.0 * meters / heights[story] <= percent
  }

  match self {
    :length(mm) => meters <= mm / 1000.0
    :share(percent, _) => @figure_for(story, meters).amount <= percent
  }
}

// A drift that isn't a number is neither allowed nor over the limit.
pub fn Limit.is_exceeded_by(self, story: Int, meters: F64) -> Bool {
  claim result == match self {
    :length(mm) => meters > mm / 1000.0
    :share(percent, heights) => 100.0 * meters / heights[story] > percent
  }

  match self {
    :length(mm) => meters > mm / 1000.0
    :share(percent, _) => @figure_for(story, meters).amount > percent
  }
}
