// Compares whole runs with the explicit model.
import random
import ./building { Story }
import ./explicit_model { model }
import ./helpers { Grade, StoryCount, plan_for }
import ./plan { Solver }
import ./quantities { Positive }
import ./samples { hut, kick }
import ./shaking { shake }

fn graded_story(grade: [Grade; 4]) -> Story {
  Story {
    mass: 50.0 + 25.0 * F64(grade[0]),
    stiffness: 4e4 * F64(grade[1]),
    strength: 150.0 * F64(grade[2]),
    damping: 500.0 + 300.0 * F64(grade[3]),
  }
}

fn uneven_ground(start: F64, pulses: [(Grade, i8)]) -> List<(F64, F64)> {
  var ground = List<(F64, F64)>(), time = start
  for (gap, pulse) in pulses {
    ground.push((time, F64(pulse) / 16.0))
    time += 0.0005 * 8.0.powi(gap - 1)
  }

  ground
}

fn expect_like_model(grades: [[Grade; 4]], ground: [(F64, F64)], solver: Solver) {
  stories = grades.map(graded_story)
  halved = ground.map(((time, acceleration)) => (time, acceleration / 2.0))
  run = shake(plan_for(stories, halved, solver), 2.0)
  expected = model(stories, ground, 10)
  expect run.ending == :at_rest
  for index, level in run.levels {
    tolerance = 0.005 * expected[index].peak
    expect level.peak_drift.is_near(expected[index].peak, tolerance)
    expect level.frame.permanent_drift().is_near(expected[index].bend, tolerance)
    expect level.yielding_energy.is_near(expected[index].yielding, 0.005 * run.input_energy)
  }
}

test "drifts and energies agree with a plain explicit model" (
  count: StoryCount,
  grades: [[Grade; 4]; 4],
  pulses: [i8; 12],
) {
  ground = List.filled_by(pulses.size, at => (0.1 * F64(at), F64(pulses[at]) / 16.0))
  expect_like_model(grades[..count], ground, Solver {})
}

// The gaps run from 0.5 ms to 256 ms. The step is short, since spikes that almost cancel leave a
// drift of a few microns, which the usual step can miss by more than 0.5%.
test "drifts and energies agree with the model on unevenly spaced samples, from any start" (
  count: StoryCount,
  grades: [[Grade; 4]; 4],
  start: i8,
  pulses: [(Grade, i8); 12],
) {
  ground = uneven_ground(F64(start), pulses)
  expect_like_model(grades[..count], ground, Solver { max_step: 1.25e-4 })
}

test "spikes that almost cancel agree with the model once the step is short" {
  times = [0.0, 4.0, 4.5, 5.0, 9.0, 9.5, 13.5, 17.5, 18.0, 18.5, 19.0, 23.0]
  pulses = [2.0, 0.0, 0.0, 2.0, 1.0, 0.0, 1.0, -11.0, 0.0, 0.0, 2.0, 2.0]
  ground = List.filled_by(times.size, at => (times[at] / 1000.0, pulses[at] / 16.0))
  expect_like_model([[1, 1, 1, 1]], ground, Solver { max_step: 1.25e-4 })
}

// A tank slides on the hut's roof, held by a damper and almost no spring. Its period is 628 s.
test "a very soft story doesn't spoil the drift of another" {
  tank = Story { mass: 0.01, stiffness: 1e-6, strength: 0.1, damping: 1.0 }
  stories = hut(4.0, 1.0) + [tank]
  expected = model(stories, kick, 10)[0].peak
  expect shake(plan_for(stories, kick), 1.0).levels[0].peak_drift
    .is_near(expected, 0.005 * expected)
}

// The periods run from 30 ms to half an hour, and the gaps between samples from 0.5 ms to 256 ms. A
// drift may be off by 0.5% of the peak, and by half of the last digit that's printed.
test "the usual step agrees with the model, however slow the building and quick the record" (
  count: StoryCount,
  grades: [[Grade; 4]; 4],
  pulses: [(Grade, i8); 6],
) {
  stories = grades[..count].map(grade => {
    Story { ..graded_story(grade), stiffness: [1e-2, 1e2, 4e4, 1e6][grade[1] - 1] }
  })

  ground = uneven_ground(0.0, pulses)
  expected = model(stories, ground, 20)
  for index, level in shake(plan_for(stories, ground), 1.0).levels {
    tolerance = 0.005 * expected[index].peak + 5e-6
    expect level.peak_drift.is_near(expected[index].peak, tolerance)
    expect level.frame.permanent_drift().is_near(expected[index].bend, tolerance)
  }
}

// The seed is fixed, since a run that only just stands or falls would magnify any difference.
test "with P-delta, drifts and collapses agree with the model" {
  var rng = random.new(1), collapses = 0, leaners = 0
  for _ in 0..60 {
    count = 1 + rng.below(4)
    stories = List.filled_by(count, _ => {
      graded_story([1 + rng.below(4), 1 + rng.below(4), 1 + rng.below(4), 1 + rng.below(4)])
    })

    heights: List<Positive> = List.filled_by(count, _ => 0.5 + 3.0 * rng.float())
    ground = List.filled_by(12, at => (0.1 * F64(at), 16.0 * rng.float() - 8.0))
    run = shake(plan_for(building.with_p_delta(stories, heights), ground), 1.0)
    expected = model(stories, ground, 30, heights)
    if run.ending is :stopped(:collapsed, time) {
      collapses += 1
      for index, level in run.levels {
        expect level.has_collapsed() == (expected[index].collapse_time is not none)
        if expected[index].collapse_time is some(model_time) {
          expect time.is_near(model_time, 0.005)
        }
      }

      continue
    }

    expect run.ending == :at_rest and expected.all(story => story.collapse_time is none)
    if run.levels.any(level => level.frame.permanent_drift().abs() > 0.01) { leaners += 1 }

    // The model has swayed to a stop, so its drifts are the permanent ones.
    var below = 0.0
    for index, level in run.levels {
      tolerance = 0.005 * expected[index].peak
      expect level.peak_drift.is_near(expected[index].peak, tolerance)
      expect level.frame.permanent_drift().is_near(expected[index].displacement - below, tolerance)
      below = expected[index].displacement
    }
  }

  expect collapses >= 10 and leaners >= 10
}
