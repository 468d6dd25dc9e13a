import ./building { Building, Story }
import ./ending { Ending }
import ./frame { Frame }
import ./newmark { Level }
import ./plan { Plan, Solver }
import ./quantities { Positive }
import ./record { Record, Sample }
import ./shaking { Run }

// A generated building has a few stories, and each of their properties has one of four grades.
pub type Grade = Int where 1 <= it <= 4
pub type StoryCount = Int where 1 <= it <= 4

pub fn plan_for(stories: Building, samples: [(F64, F64)], solver: Solver = Solver {}) -> Plan {
  record = Record(samples.map(((time, acceleration)) => Sample { time, acceleration }))
  Plan(stories, record, solver)
}

// Makes up a run in which the stories reached these drifts. Each yields at a drift of 1 m.
pub fn run_with(peaks: [F64], ending: Ending = :at_rest, scale: F64 = 1.0) -> Run {
  frame = Frame(Story { mass: 1.0, stiffness: 1.0, strength: 1.0, damping: 0.0 })
  levels = peaks.map(peak_drift => Level { mass: 1.0, damping: 0.0, frame, peak_drift })
  Run { scale, divisor: 1, ending, levels, input_energy: 0.0, subdivided_steps: 0 }
}

// Leaves just enough energy to take one of `run_with`'s stories this far.
pub fn swaying_to(reach: F64) -> Ending {
  :still_swaying(if reach <= 1.0 { 0.5 * reach * reach } else { reach - 0.5 })
}

// Puts enough weight on one of `run_with`'s stories to collapse it beyond this drift, and leaves
// its stiffness net of that weight at 1.
pub fn add_p_delta(edit run: Run, story: Int, collapse_drift: Positive) {
  run.levels[story].frame = Frame(Story {
    mass: 1.0,
    stiffness: 2.0,
    strength: collapse_drift,
    damping: 0.0,
    p_delta_stiffness: 1.0,
  })
}

// Returns how far a story of a run that's still swaying could yet drift.
pub fn reach_of(run: Run, story: Int = 0) -> F64 {
  :still_swaying(energy) = run.ending else panic("the run isn't swaying")
  run.levels[story].frame.reach(energy) else panic("it could collapse")
}
