import math { pi }
import ./samples { hut }

fn steady(duration: F64, ground: F64) -> Step {
  Step { duration, ground_start: ground, ground_end: ground }
}

// Applies a constant ground acceleration for one second.
fn push(edit motion: Motion, ground: F64) {
  for _ in 0..10_000 { expect motion.attempt(steady(1e-4, ground), 5) == :converged }
}

test "a sudden push overshoots the static drift by the textbook's amount" {
  ratio = each(0.0, 0.05, 0.5)
  var motion = Motion.at_rest(hut(1e9, 20.0 * ratio))
  push(edit motion, 1.0)
  overshoot = (-pi * ratio / (1.0 - ratio * ratio).sqrt()).exp()
  expect motion.levels[0].peak_drift.is_near(0.01 * (1.0 + overshoot), 1e-8)
  expect motion.levels[0].frame.permanent_drift() == 0.0
}

// By work and energy, the peak is the yield drift divided by 2 (1 - load / strength).
test "a sudden push of 3/4 of the strength doubles the yield drift, against the ground's motion" {
  var motion = Motion.at_rest(hut(4.0, 0.0))
  push(edit motion, 3.0)
  expect motion.levels[0].peak_drift.is_near(0.08, 1e-6)
  expect motion.levels[0].frame.permanent_drift().is_near(-0.04, 1e-6)
  expect motion.levels[0].yielding_energy.is_near(0.16, 1e-6)
}

test "a step needs a second iteration just when a story yields" {
  var motion = Motion.at_rest(hut(4.0, 0.0))
  expect motion.attempt(steady(0.1, 100.0), 1) == :stopped(:not_converged)
  expect motion.levels == Motion.at_rest(hut(4.0, 0.0)).levels
  expect motion.attempt(steady(0.1, 1.0), 1) == :converged
  expect motion.attempt(steady(0.1, 100.0), 2) == :converged
}

test "a step that overflows says so" {
  var motion = Motion.at_rest(hut(4.0, 0.0))
  expect motion.attempt(steady(1.0, each(1e200, 1e308, F64.nan())), 5) == :stopped(:overflowed)
}

fn story_from(values: [u8; 4]) -> Story {
  Story {
    mass: 1.0 + F64(values[0]),
    stiffness: 100.0 * (1.0 + F64(values[1])),
    strength: 1.0 + F64(values[2]),
    damping: F64(values[3]),
  }
}

// The stability ratios run from 0 to over a half.
fn p_delta_story_from(values: [u8; 4]) -> Story {
  Story { ..story_from(values), p_delta_stiffness: F64(values[0] % 64) }
}

test "with P-delta, the input includes W d² / 2h, and is all in motion, frames or absorbed" (
  values: [[u8; 4]; 3],
  steps: List<(u8, i8, i8)>,
) {
  stories = values.map(p_delta_story_from)
  var motion = Motion.at_rest(stories), ground_work = 0.0, largest_input = 0.0
  for (milliseconds, start, end) in steps {
    earlier = motion.levels
    duration = (1.0 + F64(milliseconds)) / 10000.0
    step = Step { duration, ground_start: F64(start), ground_end: F64(end) }
    if motion.attempt(step, 20) == :stopped(:not_converged) { continue }
    var movement = 0.0, weight_work = 0.0, found = 0.0
    for index, level in motion.levels {
      drift = level.frame.drift()
      movement += drift - earlier[index].frame.drift()
      ground_work -= level.mass * movement * (F64(start) + F64(end)) / 2.0
      weight_work += stories[index].p_delta_stiffness * drift * drift / 2.0
      found += level.mass * level.velocity.powi(2) / 2.0 + level.damping_energy
      found += level.frame.force.powi(2) / level.frame.stiffness / 2.0 + level.yielding_energy
    }

    largest_input = max(largest_input, motion.input_energy)
    expect motion.input_energy.is_near(ground_work + weight_work, 1e-8 * largest_input)
    expect found.is_near(motion.input_energy, 1e-8 * largest_input)
  }
}

test "the input energy is all in sway, yielding or damping, whatever the steps" (
  lowest: [u8; 4],
  upper: List<[u8; 4]>,
  steps: List<(u8, i8, i8)>,
) {
  stories = ([lowest] + upper).map(story_from)
  var motion = Motion.at_rest(stories), largest_input = 0.0
  for (milliseconds, start, end) in steps {
    duration = (1.0 + F64(milliseconds)) / 1000.0
    step = Step { duration, ground_start: F64(start), ground_end: F64(end) }
    expect motion.attempt(step, 20) != :stopped(:overflowed)
    largest_input = max(largest_input, motion.input_energy)
    absorbed = motion.levels.sum(level => level.yielding_energy + level.damping_energy)
    expect (absorbed + motion.sway_energy()).is_near(motion.input_energy, 1e-8 * largest_input)
    expect motion.levels.all(level => level.yielding_energy >= 0.0)
  }
}

// Newton's second law, averaged over the step. The force in a story is its frame's and its
// damper's.
test "a step that converged leaves every floor's forces in balance" (
  values: [[u8; 4]; 3],
  steps: List<(u8, i8, i8)>,
) {
  stories = values.map(story_from)
  var motion = Motion.at_rest(stories)
  for (milliseconds, start, end) in steps {
    earlier = motion.levels
    duration = (1.0 + F64(milliseconds)) / 1000.0
    step = Step { duration, ground_start: F64(start), ground_end: F64(end) }
    if motion.attempt(step, 20) != :converged { continue }
    var force_above = 0.0
    for index, level in reverse motion.levels {
      drift_rate = (level.frame.drift() - earlier[index].frame.drift()) / duration
      force =
        (earlier[index].frame.force + level.frame.force) / 2.0 + stories[index].damping * drift_rate
      acceleration =
        (level.velocity - earlier[index].velocity) / duration + (F64(start) + F64(end)) / 2.0
      expect (stories[index].mass * acceleration).is_near(force_above - force, 1e-5)
      force_above = force
    }
  }
}

// The stiffnesses run from 100 to over 1e20, which is how an engineer enters a rigid story.
test "a step converges without being halved, however stiff the stories" (
  values: [([u8; 4], u8); 4],
  steps: List<(u8, i8, i8)>,
) {
  stories = values.map(((properties, decades)) => {
    story = story_from(properties)
    Story { ..story, stiffness: story.stiffness * 10.0.powi(decades % 20) }
  })

  var motion = Motion.at_rest(stories)
  for (milliseconds, start, end) in steps {
    duration = (1.0 + F64(milliseconds)) / 1000.0
    step = Step { duration, ground_start: F64(start), ground_end: F64(end) }
    expect motion.attempt(step, 20) == :converged
  }
}
