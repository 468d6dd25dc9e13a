// One run: the whole record at one scale, and then free sway on still ground.
import ./ending { Ending, Stop }
import ./newmark { Level, Motion, Step }
import ./plan { Halvings, Plan, Solver }
import ./record { Sample }
import ./record_clock { RecordClock }
import ./rest { is_at_rest }

// A run cuts each of its plan's steps into this many equal ones.
pub type Divisor = Int where 1 <= it <= max_divisor
pub const max_divisor = 16

pub data Run {
  scale: F64,
  divisor: Divisor,
  ending: Ending,
  levels: List<Level>,
  input_energy: F64,
  subdivided_steps: Int,  // Those that wouldn't converge, and were cut in two.
}

pub fn shake(plan: Plan, scale: F64, divisor: Divisor = 1) -> Run {
  claim identical(result.scale, scale) and result.divisor == divisor
  claim newmark.is_building(result.levels, plan.stories)
  claim if result.ending.is_complete() {
    Progress.follow_record(_, plan, scale, divisor) returned _
      and Progress.sway_freely(_, plan, divisor) returned _
  }

  // A run that ends in a collapse has a story to name for it.
  claim if result.ending is :stopped(:collapsed, _) {
    any level in result.levels { level.has_collapsed() }
  }

  // The figures are the ones that the free sway ended with.
  claim if result.ending.is_complete() {
    any Progress.sway_freely(last, _) returned _ {
      is_finished_as(result.ending, last.motion)
        and identical(result.levels, last.motion.levels)
        and identical(result.input_energy, last.motion.input_energy)
    }
  }

  var progress = Progress {
    motion: Motion.at_rest(plan.stories),
    clock: RecordClock(plan.record.samples[0].time),
  }

  ending = {
    progress.follow_record(plan, scale, divisor)
    progress.sway_freely(plan, divisor)
  } catch cause {
    Ending.stopped(cause, progress.clock.time)
  }

  Run {
    scale,
    divisor,
    ending,
    levels: progress.motion.levels,
    input_energy: progress.motion.input_energy,
    subdivided_steps: progress.subdivided_steps,
  }
}

// A run that's under way.
type Progress { motion: Motion, clock: RecordClock, subdivided_steps: Int = 0 }
  claim every method { has_same_stories(@motion.levels, (old self).motion.levels) }

spec fn has_same_stories(later: [Level], earlier: [Level]) -> Bool {
  later.size == earlier.size
    and every story, level in later { newmark.is_same_story(level, earlier[story]) }
}

// No step spans a sample, so none of the record's peaks is missed.
fn Progress.follow_record(edit self, plan: Plan, scale: F64, divisor: Divisor) {
  claim if succeeds { Progress.advance never failed }

  // Each interval between two samples is followed once, in order, and at this scale and step.
  claim if succeeds {
    Progress.follow_interval.calls.size == plan.record.samples.size - 1
  }

  claim before Progress.follow_interval(_, _, from, to, factor, parts) {
    done = Progress.follow_interval.calls.size
    done + 1 < plan.record.samples.size
      and identical(from, plan.record.samples[done])
      and identical(to, plan.record.samples[done + 1])
      and identical(factor, scale)
      and parts == divisor
  }

  samples = plan.record.samples
  for at in 1..samples.size {
    @follow_interval(plan, samples[at - 1], samples[at], scale, divisor)
  }
}

// Says that a step is part number `index` of `count` equal parts of the line between two samples.
spec fn is_part(step: Step, index: Int, count: Int, from: Sample, to: Sample, scale: F64) -> Bool {
  start = scale * from.acceleration
  rise = (scale * to.acceleration - start) / F64(count)
  identical(step.duration, (to.time - from.time) / F64(count))
    and identical(step.ground_start, start + rise * F64(index))
    and identical(step.ground_end, start + rise * F64(index + 1))
}

fn Progress.follow_interval(
  edit self,
  plan: Plan,
  from: Sample,
  to: Sample,
  scale: F64,
  divisor: Divisor,
) {
  claim if succeeds { Progress.advance never failed }

  // Each part of the interval is taken once, in order.
  claim if succeeds {
    Progress.take_step.calls.size == divisor * plan.steps_in(to.time - from.time)
  }

  claim before Progress.take_step(_, step, _) {
    is_part(
      step,
      Progress.take_step.calls.size,
      divisor * plan.steps_in(to.time - from.time),
      from,
      to,
      scale,
    )
  }

  // Just shortening the time step wouldn't cut an interval that's already shorter than it.
  interval = to.time - from.time
  steps = divisor * plan.steps_in(interval)
  start = scale * from.acceleration
  rise = (scale * to.acceleration - start) / F64(steps)
  for index in 0..steps {
    step = Step {
      duration: interval / F64(steps),
      ground_start: start + rise * F64(index),
      ground_end: start + rise * F64(index + 1),
    }

    @take_step(step, plan.solver)
    @motion.drop_spent_sway_if_due()
  }
}

// Rest is promised of every story, even if all the energy that's left were to go into that one.
spec fn is_finished_as(ending: Ending, motion: Motion) -> Bool {
  energy = motion.sway_energy()
  match ending {
    :at_rest => every level in motion.levels {
      energy <= level.frame.energy_to_yield()
        and level.frame.reach(energy) is some(reach)
        and reach <= level.peak_drift
    }
    :still_swaying(left) => identical(left, energy)
    :unsettled | :stopped(_, _) => false
  }
}

// A story can yield or reach its peak after the ground has stopped, as it does after a short pulse.
fn Progress.sway_freely(edit self, plan: Plan, divisor: Divisor) -> Ending {
  claim if succeeds { Progress.advance never failed }
  claim if succeeds { is_finished_as(result, @motion) }
  claim before Progress.take_step(_, step, _) {
    duration = plan.time_step / F64(divisor)
    identical(step, Step { duration, ground_start: 0.0, ground_end: 0.0 })
  }

  step = Step { duration: plan.time_step / F64(divisor), ground_start: 0.0, ground_end: 0.0 }
  for _ in 0..divisor * plan.steps_in(plan.free_sway_time) {
    if is_at_rest(@motion) { return :at_rest }
    @take_step(step, plan.solver)
    @motion.drop_spent_sway_if_due()
  }

  :still_swaying(@motion.sway_energy())
}

// Takes one whole step, in parts if it has to. Claims count these calls, since those of `advance`
// include the parts.
fn Progress.take_step(edit self, step: Step, solver: Solver) {
  claim if succeeds {
    Progress.advance(_, step, solver.max_iterations, solver.max_halvings) returned _
  }

  @advance(step, solver.max_iterations, solver.max_halvings)
}

fn Progress.advance(edit self, step: Step, max_iterations: Int, halvings_left: Halvings) {
  claim if fails Stop.collapsed {
    any level in @motion.levels { level.has_collapsed() }
  }

  claim if succeeds { Progress.advance never failed }

  // It only succeeds if this step converged, or else both of its halves were taken in its place.
  // The claim has to name the step, since it also sees the attempts at the halves.
  claim if succeeds {
    Motion.attempt(step: step) returned :converged
      or (Progress.advance(step: step.first_half()) returned _
        and Progress.advance(step: step.second_half()) returned _)
  }

  match @motion.attempt(step, max_iterations) {
    :converged => @clock.advance(step.duration)
    :stopped(:not_converged) if halvings_left > 0 => {
      @subdivided_steps += 1
      @advance(step.first_half(), max_iterations, halvings_left - 1)
      @advance(step.second_half(), max_iterations, halvings_left - 1)
    }
    :stopped(cause) => {
      // A collapse is timed at the end of its step, and any other stop at the start.
      if cause == :collapsed { @clock.advance(step.duration) }
      fail cause
    }
  }
}
