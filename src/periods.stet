// Finds the natural periods of a building that hasn't yielded, with any P-delta. Each comes
// from an eigenvalue, the square of a circular frequency, which is found by bisection.
import math { tau }
import ./building { Building }
import ./frame { Frame }

pub data OutOfRange {}

pub OutOfRange is Shown {
  fn text(self) -> Text {
    "the masses and stiffnesses are too extreme to find the periods"
  }
}

// Returns one period for each story, in seconds, with the longest first.
pub fn natural_periods(stories: Building) -> List<F64> {
  claim if succeeds { result.size == stories.size }

  (low, high) = eigenvalue_bounds(stories)
  List.filled_by(stories.size, mode => tau / eigenvalue(stories, mode, low, high).sqrt())
}

// Returns a range that holds every eigenvalue, from Dunkerley's and Gershgorin's bounds.
fn eigenvalue_bounds(stories: Building) -> (F64, F64) {
  var flexibility = 0.0, dunkerley = 0.0, gershgorin = 0.0, total_mass = 0.0
  for index, story in stories {
    stiffness = Frame(story).net_stiffness()
    flexibility += 1.0 / stiffness
    dunkerley += story.mass * flexibility
    stiffness_above = if index + 1 < stories.size {
      Frame(stories[index + 1]).net_stiffness()
    } else {
      0.0
    }

    gershgorin = max(gershgorin, 2.0 * (stiffness + stiffness_above) / story.mass)
    total_mass += story.mass
  }

  low = 0.5 / dunkerley
  high = 2.0 * gershgorin

  // This is more than any value that `modes_below` can reach.
  largest_stiffness = 4.0 * high * total_mass / F64.epsilon()
  if not (low >= F64.smallest_normal() and largest_stiffness.is_finite()) { fail OutOfRange {} }
  (low, high)
}

// Halves the range by ratio and not by difference, so that the small eigenvalues get all their
// digits too.
fn eigenvalue(stories: Building, mode: Int, lower_bound: F64, upper_bound: F64) -> F64 {
  var low = lower_bound, high = upper_bound
  loop {
    middle = low.sqrt() * high.sqrt()
    if not (low < middle < high) { return middle }
    if modes_below(stories, middle) > mode { high = middle } else { low = middle }
  }
}

// Counts the eigenvalues below `trial`, as the negative pivots of K - trial M (Sturm's theorem).
// Working down from the roof with springs in series avoids adding a very stiff story's stiffness
// to a soft one's, which would round the soft one away.
fn modes_below(stories: Building, trial: F64) -> Int {
  var count = 0, stiffness_above = 0.0
  for story in reverse stories {
    stiffness = Frame(story).net_stiffness()
    carried = stiffness_above - trial * story.mass
    var pivot = stiffness + carried
    if pivot == 0.0 { pivot = -stiffness * F64.epsilon() }
    if pivot < 0.0 { count += 1 }
    stiffness_above = carried * (stiffness / pivot)
  }

  count
}
