// Closes in on the scale that first exceeds the limit, in hundredths.
import ./drift_limit { Limit }
import ./plan { Plan }
import ./shaking { Run }
import ./step_check { checked_run, is_confirmed }
import ./verdict

pub const max_scale = 1000.0

spec fn is_in_order(runs: [Run]) -> Bool {
  every at in 1..runs.size { runs[at - 1].scale < runs[at].scale }
}

spec fn is_among(run: Run, runs: [Run]) -> Bool {
  any other in runs { identical(other, run) }
}

spec fn is_as_if_given(run: Run, plan: Plan) -> Bool {
  identical(run, checked_run(plan, run.scale))
    and (not run.ending.is_complete() or is_confirmed(run, plan))
}

// Says that no multiple of 0.01, up to 1000, is strictly inside a gap.
spec fn is_closed(bottom: F64, top: F64) -> Bool {
  every count in 0..=100_000 { not (bottom < F64(count) / 100.0 < top) }
}

// Returns the given runs and the added ones, in order of scale. The gap always lies just below the
// first run that exceeds the limit, so a run that's added there becomes its top or its bottom.
pub fn close_in(plan: Plan, given: [Run], limit: Limit) -> List<Run> {
  // An added run is what --scales would have reported, with the same check of its time step.
  claim every run in result { is_among(run, given) or is_as_if_given(run, plan) }
  claim every run in given { is_among(run, result) }
  claim if is_in_order(given) { is_in_order(result) }
  claim if verdict.first_exceeding(given, limit) is none { identical(result, given) }

  // No multiple of 0.01 is left between the first excess and the scale before it.
  claim if verdict.first_exceeding(result, limit) is some(top) {
    is_closed(if top == 0 { 0.0 } else { result[top - 1].scale }, result[top].scale)
  }

  var runs = copy given
  while verdict.first_exceeding(runs, limit) is some(top) {
    scale = middle_of(scale_before(runs, top), runs[top].scale) else break
    runs.insert(top, checked_run(plan, scale))
  }

  runs
}

fn scale_before(runs: [Run], at: Int) -> F64 {
  if at == 0 { 0.0 } else { runs[at - 1].scale }
}

// Dividing gives the very number that --scales would read, and multiplying by 0.01 doesn't.
fn hundredths(count: Int) -> F64 { F64(count) / 100.0 }

// Returns the middle multiple of 0.01 that's strictly inside a gap, or the lower of two.
fn middle_of(bottom: F64, top: F64) -> F64? {
  require 0.0 <= bottom <= max_scale, 0.0 <= top <= max_scale
  claim if result is some(scale) { bottom < scale < top } else { is_closed(bottom, top) }

  // 100 × 0.29 comes out just below 29, so each end is compared with its nearest multiple.
  near_bottom = nearest_hundredth(bottom)
  near_top = nearest_hundredth(top)
  lowest = if hundredths(near_bottom) > bottom { near_bottom } else { near_bottom + 1 }
  highest = if hundredths(near_top) < top { near_top } else { near_top - 1 }
  if lowest <= highest { hundredths((lowest + highest) / 2) } else { none }
}

fn nearest_hundredth(scale: F64) -> Int {
  (100.0 * scale).round().to_int() else panic("no scale is above max_scale")
}
