// One run: the whole record at one scale, and then free sway on still ground.
import ./building { Building }
import ./ending { Ending, Stop }
import ./newmark { Level, Motion, Step }
import ./periods { natural_periods }
import ./record { Record, Sample }
import ./record_clock { RecordClock }

// However slow a building's first mode is, the ground and its other stories can move quickly.
const max_step_seconds = 0.001

// A building that's still swaying after this many of its longest period, or after this many seconds
// if that's sooner, is left at that.
const max_free_periods = 200.0
const max_free_seconds = 1800.0

// A building isn't at rest until its sway has less than this share of the input energy.
const resting_energy_share = 1e-4

// A run of this many steps would take hours, which points to a mistake in the units.
const max_steps = 10_000_000_000

pub type Iterations = Int where it >= 1

// How many times over one step may be cut in two. Beyond 50, a float can't tell the times apart.
pub type Halvings = Int where 0 <= it <= 50

// A run cuts each of its plan's steps into this many equal ones.
pub type Divisor = Int where 1 <= it <= max_divisor
pub const max_divisor = 16

pub const default_iterations = 20
pub const default_halvings = 12

pub data Solver {
  max_step: F64? = none,
  max_iterations: Iterations = default_iterations,
  max_halvings: Halvings = default_halvings,
}

// All that the runs have in common.
pub type Plan {
  pub readonly stories: Building,
  pub readonly record: Record,
  pub readonly periods: List<F64>,
  pub readonly time_step: F64,
  free_sway_time: F64,
  solver: Solver,
}

pub data Run {
  scale: F64,
  divisor: Divisor,
  ending: Ending,
  levels: List<Level>,
  input_energy: F64,
  subdivided_steps: Int,  // Those that wouldn't converge, and were cut in two.
}

pub data TooManySteps { time_step: F64 }

pub TooManySteps is Shown {
  fn text(self) -> Text {
    "a run would take over {max_steps.with_commas()} steps of {@time_step} s: check the units"
  }
}

// The rule in NOTES.md, with its own numbers, so that a change to the code's is noticed.
spec fn usual_step(shortest: F64, longest: F64) -> F64 {
  min(max(longest / 4000.0, min(shortest / 40.0, longest / 400.0)), 0.001)
}

pub fn Plan.new(take stories: Building, take record: Record, solver: Solver) -> Plan {
  claim if succeeds {
    identical(result.stories, old stories)
      and identical(result.record, old record)
      and identical(result.solver, solver)
      and identical(result.periods, natural_periods(old stories))
  }

  claim if succeeds {
    usual = usual_step(result.periods[result.periods.size - 1], result.periods[0])
    result.time_step == if solver.max_step is some(step) and step < usual { step } else { usual }
  }

  periods = natural_periods(stories)
  longest = periods[0]
  shortest = periods[periods.size - 1]

  // The method is stable at any step, so a nearly rigid story's own mode needn't be followed.
  step_for_modes = (shortest / 40.0).clamp(longest / 4000.0, longest / 400.0)
  accurate_step = min(step_for_modes, max_step_seconds)
  time_step = min(accurate_step, solver.max_step else accurate_step)
  free_sway_time = min(max_free_periods * longest, max_free_seconds)
  if not ((record.duration() + free_sway_time) / time_step <= F64(max_steps)) {
    fail TooManySteps { time_step }
  }

  Plan { stories, record, periods, time_step, free_sway_time, solver }
}

fn Plan.steps_in(self, duration: F64) -> Int {
  claim result >= 1

  steps = (duration / @time_step).ceil().to_int() else panic("Plan.new limits the steps")
  max(steps, 1)
}

pub fn Plan.run(self, scale: F64, divisor: Divisor = 1) -> Run {
  claim identical(result.scale, scale) and result.divisor == divisor
  claim newmark.is_building(result.levels, @stories)
  claim if result.ending.is_complete() {
    Progress.follow_record(_, self, scale, divisor) returned _
      and Progress.sway_freely(_, self, divisor) returned _
  }

  // A run that ends in a collapse has a story to name for it.
  claim if result.ending is :stopped(:collapsed, _) {
    any level in result.levels { level.has_collapsed() }
  }

  // The figures are the ones that the free sway ended with.
  claim if result.ending.is_complete() {
    any Progress.sway_freely(last, _) returned _ {
      is_finished_as(result.ending, last.motion)
        and identical(result.levels, last.motion.levels)
        and identical(result.input_energy, last.motion.input_energy)
    }
  }

  var progress = Progress {
    motion: Motion.at_rest(@stories),
    clock: RecordClock(@record.samples[0].time),
  }

  ending = {
    progress.follow_record(self, scale, divisor)
    progress.sway_freely(self, divisor)
  } catch cause {
    Ending.stopped(cause, progress.clock.time)
  }

  Run {
    scale,
    divisor,
    ending,
    levels: progress.motion.levels,
    input_energy: progress.motion.input_energy,
    subdivided_steps: progress.subdivided_steps,
  }
}

type Progress { motion: Motion, clock: RecordClock, subdivided_steps: Int = 0 }
  claim every method { has_same_stories(@motion.levels, (old self).motion.levels) }

spec fn has_same_stories(later: [Level], earlier: [Level]) -> Bool {
  later.size == earlier.size
    and every story, level in later { newmark.is_same_story(level, earlier[story]) }
}

// No step spans a sample, so none of the record's peaks is missed.
fn Progress.follow_record(edit self, plan: Plan, scale: F64, divisor: Divisor) {
  claim if succeeds { Progress.advance never failed }

  // Each interval between two samples is followed once, in order, and at this scale and step.
  claim if succeeds {
    Progress.follow_interval.calls.size == plan.record.samples.size - 1
  }

  claim before Progress.follow_interval(_, _, from, to, factor, parts) {
    done = Progress.follow_interval.calls.size
    done + 1 < plan.record.samples.size
      and identical(from, plan.record.samples[done])
      and identical(to, plan.record.samples[done + 1])
      and identical(factor, scale)
      and parts == divisor
  }

  samples = plan.record.samples
  for at in 1..samples.size {
    @follow_interval(plan, samples[at - 1], samples[at], scale, divisor)
  }
}

// Says that a step is part number `index` of `count` equal parts of the line between two samples.
spec fn is_part(step: Step, index: Int, count: Int, from: Sample, to: Sample, scale: F64) -> Bool {
  start = scale * from.acceleration
  rise = (scale * to.acceleration - start) / F64(count)
  identical(step.duration, (to.time - from.time) / F64(count))
    and identical(step.ground_start, start + rise * F64(index))
    and identical(step.ground_end, start + rise * F64(index + 1))
}

fn Progress.follow_interval(
  edit self,
  plan: Plan,
  from: Sample,
  to: Sample,
  scale: F64,
  divisor: Divisor,
) {
  claim if succeeds { Progress.advance never failed }

  // Each part of the interval is taken once, in order.
  claim if succeeds {
    Progress.take_step.calls.size == divisor * plan.steps_in(to.time - from.time)
  }

  claim before Progress.take_step(_, step, _) {
    is_part(
      step,
      Progress.take_step.calls.size,
      divisor * plan.steps_in(to.time - from.time),
      from,
      to,
      scale,
    )
  }

  // Just shortening the time step wouldn't cut an interval that's already shorter than it.
  interval = to.time - from.time
  steps = divisor * plan.steps_in(interval)
  start = scale * from.acceleration
  rise = (scale * to.acceleration - start) / F64(steps)
  for index in 0..steps {
    step = Step {
      duration: interval / F64(steps),
      ground_start: start + rise * F64(index),
      ground_end: start + rise * F64(index + 1),
    }

    @take_step(step, plan.solver)
    @motion.drop_spent_sway_if_due()
  }
}

// Rest is promised of every story, even if all the energy that's left were to go into that one.
spec fn is_finished_as(ending: Ending, motion: Motion) -> Bool {
  energy = motion.sway_energy()
  match ending {
    :at_rest => every level in motion.levels {
      energy <= level.frame.energy_to_yield()
        and level.frame.reach(energy) is some(reach)
        and reach <= level.peak_drift
    }
    :still_swaying(left) => identical(left, energy)
    :unsettled | :stopped(_, _) => false
  }
}

// A story can yield or reach its peak after the ground has stopped, as it does after a short pulse.
fn Progress.sway_freely(edit self, plan: Plan, divisor: Divisor) -> Ending {
  claim if succeeds { Progress.advance never failed }
  claim if succeeds { is_finished_as(result, @motion) }
  claim before Progress.take_step(_, step, _) {
    duration = plan.time_step / F64(divisor)
    identical(step, Step { duration, ground_start: 0.0, ground_end: 0.0 })
  }

  step = Step { duration: plan.time_step / F64(divisor), ground_start: 0.0, ground_end: 0.0 }
  for _ in 0..divisor * plan.steps_in(plan.free_sway_time) {
    if is_at_rest(@motion) { return :at_rest }
    @take_step(step, plan.solver)
    @motion.drop_spent_sway_if_due()
  }

  :still_swaying(@motion.sway_energy())
}

// On still ground the sway's energy never grows, so if it's too little to yield any story or to
// take one past its peak, the drifts are final.
fn is_at_rest(motion: Motion) -> Bool {
  allowance = resting_energy_share * motion.input_energy

  // This is asked at every step, and the floors' motion alone usually answers it.
  if motion.levels.sum(level => level.kinetic_energy()) > allowance { return false }
  energy = motion.sway_energy()
  energy <= allowance and motion.levels.all(level => {
    energy <= level.frame.energy_to_yield()
      and level.frame.reach(energy) is some(reach)
      and reach <= level.peak_drift
  })
}

// Takes one whole step. Claims count these calls, since those of `advance` include the halves.
fn Progress.take_step(edit self, step: Step, solver: Solver) {
  claim if succeeds {
    Progress.advance(_, step, solver.max_iterations, solver.max_halvings) returned _
  }

  @advance(step, solver.max_iterations, solver.max_halvings)
}

fn Progress.advance(edit self, step: Step, max_iterations: Int, halvings_left: Halvings) {
  claim if fails Stop.collapsed {
    any level in @motion.levels { level.has_collapsed() }
  }

  claim if succeeds { Progress.advance never failed }

  // It only succeeds if this step converged, or else both of its halves were taken in its place.
  // The claim has to name the step, since it also sees the attempts at the halves.
  claim if succeeds {
    Motion.attempt(step: step) returned :converged
      or (Progress.advance(step: step.first_half()) returned _
        and Progress.advance(step: step.second_half()) returned _)
  }

  match @motion.attempt(step, max_iterations) {
    :converged => @clock.advance(step.duration)
    :stopped(:not_converged) if halvings_left > 0 => {
      @subdivided_steps += 1
      @advance(step.first_half(), max_iterations, halvings_left - 1)
      @advance(step.second_half(), max_iterations, halvings_left - 1)
    }
    :stopped(cause) => {
      // A collapse is timed at the end of its step, and any other stop at the start.
      if cause == :collapsed { @clock.advance(step.duration) }
      fail cause
    }
  }
}
