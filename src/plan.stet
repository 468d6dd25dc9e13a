// Plans the time step and the length of the free sway, which are the same at every scale.
import ./building { Building }
import ./periods { natural_periods }
import ./record { Record }

// However slow a building's first mode is, the ground and its other stories can move quickly.
const max_step_seconds = 0.001

// A building that's still swaying after this many of its longest period, or after this many seconds
// if that's sooner, is left at that.
const max_free_periods = 200.0
const max_free_seconds = 1800.0

// A run of this many steps would take hours, which points to a mistake in the units.
const max_steps = 10_000_000_000

pub type Iterations = Int where it >= 1

// How many times over one step may be cut in two. Beyond 50, a float can't tell the times apart.
pub type Halvings = Int where 0 <= it <= 50

pub const default_iterations = 20
pub const default_halvings = 12

pub data Solver {
  max_step: F64? = none,
  max_iterations: Iterations = default_iterations,
  max_halvings: Halvings = default_halvings,
}

// All that the runs have in common.
pub type Plan {
  pub readonly stories: Building,
  pub readonly record: Record,
  pub readonly periods: List<F64>,
  pub readonly time_step: F64,
  pub readonly free_sway_time: F64,
  pub readonly solver: Solver,
}

pub data TooManySteps { time_step: F64 }

pub TooManySteps is Shown {
  fn text(self) -> Text {
    "a run would take over {max_steps.with_commas()} steps of {@time_step} s: check the units"
  }
}

// The rule in NOTES.md, with its own numbers, so that a change to the code's is noticed.
spec fn usual_step(shortest: F64, longest: F64) -> F64 {
  min(max(longest / 4000.0, min(shortest / 40.0, longest / 400.0)), 0.001)
}

pub fn Plan.new(take stories: Building, take record: Record, solver: Solver) -> Plan {
  claim if succeeds {
    identical(result.stories, old stories)
      and identical(result.record, old record)
      and identical(result.solver, solver)
      and identical(result.periods, natural_periods(old stories))
  }

  claim if succeeds {
    usual = usual_step(result.periods[result.periods.size - 1], result.periods[0])
    result.time_step == if solver.max_step is some(step) and step < usual { step } else { usual }
  }

  periods = natural_periods(stories)
  longest = periods[0]
  shortest = periods[periods.size - 1]

  // The method is stable at any step, so a nearly rigid story's own mode needn't be followed.
  step_for_modes = (shortest / 40.0).clamp(longest / 4000.0, longest / 400.0)
  accurate_step = min(step_for_modes, max_step_seconds)
  time_step = min(accurate_step, solver.max_step else accurate_step)
  free_sway_time = min(max_free_periods * longest, max_free_seconds)
  if not ((record.duration() + free_sway_time) / time_step <= F64(max_steps)) {
    fail TooManySteps { time_step }
  }

  Plan { stories, record, periods, time_step, free_sway_time, solver }
}

pub fn Plan.steps_in(self, duration: F64) -> Int {
  claim result >= 1

  steps = (duration / @time_step).ceil().to_int() else panic("Plan.new limits the steps")
  max(steps, 1)
}
