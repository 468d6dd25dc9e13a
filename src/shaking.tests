import math { tau }
import ./building { Building, Story }
import ./helpers { Grade, StoryCount, plan_for, reach_of }
import ./plan { Iterations }
import ./samples { hut, kick, p_delta_hut }

fn at_start(stories: Building) -> Progress {
  Progress { motion: Motion.at_rest(stories), clock: RecordClock(0.0) }
}

// Takes steps on still ground as the free sway does, but doesn't stop at rest.
fn Progress.sway_on(edit self, steps: Int, duration: F64) {
  for _ in 0..steps {
    @take_step(Step { duration, ground_start: 0.0, ground_end: 0.0 }, Solver {})
    @motion.drop_spent_sway_if_due()
  }
}

// Runs the plan, and then sways on for ten more periods to see if the ending told the truth.
pub fn check_ending(plan: Plan) -> Ending {
  var progress = at_start(plan.stories)
  progress.follow_record(plan, 1.0, 1)
  ending = progress.sway_freely(plan, 1)
  reported = progress.motion.levels
  progress.sway_on(plan.steps_in(10.0 * plan.periods[0]), plan.time_step)
  for index, level in progress.motion.levels {
    if ending is :still_swaying(energy) {
      reach = reported[index].frame.reach(energy) else return ending
      expect level.peak_drift <= max(reported[index].peak_drift, reach * (1.0 + 1e-9))
    } else {
      expect level.peak_drift == reported[index].peak_drift
      expect level.frame.permanent_drift() == reported[index].frame.permanent_drift()
    }
  }

  ending
}

// A processor can take many times as long over a float that's too small to be normal. The energies
// square the motion, so its square has to be normal too.
fn is_quick_to_work_with(value: F64) -> Bool {
  value == 0.0 or value * value >= F64.smallest_normal()
}

fn stop_time(run: Run) -> F64 {
  :stopped(_, time) = run.ending else panic("the run didn't stop")
  time
}

// The hut is still for 2 s, and is then pushed for 1/64 s. Those times are exact from each start.
// The weaker pushes stop the run in its free sway, and the stronger ones in the record.
table Mishap        | has_p_delta: Bool | iterations: Iterations | push: F64 {
  falls_later       | true              | 20                     | 200.0
  falls_at_once     | true              | 20                     | 1e5
  diverges_later    | false             | 1                      | 200.0
  diverges_at_once  | false             | 1                      | 1e5
  overflows_at_once | false             | 20                     | 1e158
}

// Following the record, and the free sway.

// Of the kick's 0.5 kJ, 0.08 takes the story to its yield drift of 0.04 m, and the rest bends it.
test "a story yields and peaks after a short record has ended" {
  run = shake(plan_for(hut(4.0, 0.0), kick), 1.0)
  expect run.levels[0].peak_drift.is_near(0.145, 1e-5)
  expect run.levels[0].frame.permanent_drift().is_near(-0.105, 1e-5)
  expect run.levels[0].yielding_energy.is_near(0.42, 1e-5)
  expect reach_of(run).is_near(0.145, 1e-5)
}

test "a kick between long stretches of still ground does what the kick alone does" {
  run = shake(plan_for(hut(4.0, 0.0), [(-3.0, 0.0)] + kick + [(0.5, 0.0)]), 1.0)
  expect run.levels[0].peak_drift.is_near(0.145, 1e-5)
  expect run.input_energy.is_near(0.5, 1e-5)
}

test "still ground moves nothing" {
  run = shake(plan_for(hut(4.0, 0.0), [(0.0, 0.0), (1.0, 0.0)]), 1.0)
  expect run.ending == :at_rest and run.levels[0].peak_drift == 0.0
}

test "a damped building comes to rest, and one that didn't yield is straight" {
  run = shake(plan_for(hut(1e3, 1.0), kick), 2.0)
  expect run.ending == :at_rest
  expect run.levels[0].frame.permanent_drift() == 0.0
  expect run.levels[0].damping_energy.is_near(2.0, 1e-3)
}

test "a story that's still sliding when time runs out reports how far it will get" {
  run = shake(plan_for(hut(1e-3, 0.0), kick), 1.0)
  expect run.levels[0].peak_drift < 120.0
  expect reach_of(run).is_near(500.0, 0.01)
}

// The ground moves by a × t² / 6 and stops again, long before a floor with a period of 8 s follows.
test "a brief jolt drifts a slow building by as far as the ground moved" {
  slow = Story { mass: 1.0, stiffness: 0.6, strength: 1.0, damping: 0.0 }
  run = shake(plan_for([slow], [(0.0, 9.0), (0.02, -9.0)]), 1.0)
  expect run.levels[0].peak_drift.is_near(0.0006, 0.005 * 0.0006)
}

// Three blocks are stacked on the hut's roof. Each has to stick again whenever it stops sliding.
// They're too stiff for the explicit model, so the peaks come from its method at 1e12, in steps of
// 0.1 µs.
test "rigid stories slide and stick, without ending the run" {
  stiffness = each(1e20, 1e12)
  blocks = [9.0, 5.0, 4.0].map(strength => Story { mass: 1.0, stiffness, strength, damping: 0.0 })
  run = shake(plan_for(hut(1e3, 10.0) + blocks, kick), 1.0)
  expect run.ending.is_complete()
  expect run.subdivided_steps == 0
  for index, peak in [0.11872, 0.01619, 0.11071, 0.0] {
    expect run.levels[index].peak_drift.is_near(peak, 0.005 * peak + 5e-6)
  }
}

// The gaps are 1/4, 1 and 2.5 time steps, and so take 1, 1 and 3 steps. The story is so stiff that
// any other steps would give other figures.
test "cutting every step is the same as having a sample at each cut" {
  divisor = each(1, 2, 4, 8, 16)
  step = 1.0 / 1024.0
  stories: Building = [Story { mass: 1.0, stiffness: 1e6, strength: 1e3, damping: 50.0 }]
    + [Story { mass: 1.0, stiffness: 1.0, strength: 1e3, damping: 1.0 }]
  var sparse: List<(F64, F64)> = [(0.0, 0.0)], dense: List<(F64, F64)> = [(0.0, 0.0)]
  for (gap, steps, rise) in [(0.25, 1, 9.0), (1.0, 1, -14.0), (2.5, 3, 7.0)] {
    (time, acceleration) = sparse[sparse.size - 1]
    sparse.push((time + gap * step, acceleration + rise))
    for cut in 1..=steps * divisor {
      share = F64(cut) / F64(steps * divisor)
      dense.push((time + share * gap * step, acceleration + share * rise))
    }
  }

  run = shake(plan_for(stories, sparse, Solver { max_step: step }), 1.0, divisor)
  expected = shake(plan_for(stories, dense, Solver { max_step: step / F64(divisor) }), 1.0)
  for index, level in expected.levels {
    expect run.levels[index].peak_drift.is_near(level.peak_drift, 1e-9 * level.peak_drift)
  }
}

// The upper story's period is far shorter. The floors slide from 1 m/s, and slow by 1 mm/s².
test "free sway lasts for 200 of the longest period, however the steps are cut" {
  top = Story { mass: 1e-9, stiffness: 1e-5, strength: 1.0, damping: 0.0 }
  run = shake(plan_for(hut(1e-3, 0.0) + [top], kick), 1.0, each(1, 2, 16))
  seconds = 200.0 * tau / 10.0
  expect run.levels[0].peak_drift.is_near(seconds - 0.5e-3 * seconds * seconds, 0.01)
}

// Almost nothing holds the floor, so it goes on at 1 m/s.
test "free sway lasts for half an hour at most" {
  run = shake(
    plan_for([Story { mass: 1.0, stiffness: 1e-20, strength: 1.0, damping: 0.0 }], kick),
    1.0,
  )
  expect run.levels[0].peak_drift.is_near(1800.0, 0.01)
  expect reach_of(run).is_near(1e10, 1e3)
}

// Steps that won't converge, or that overflow.

test "a step that won't converge ends the run, at the time when it began" {
  halvings = each(0, 3)
  solver = Solver { max_iterations: 1, max_halvings: halvings }
  run = shake(plan_for(hut(4.0, 0.0), [(5.0, 4.0), (9.0, 4.0)], solver), 1.0)

  // A push of the story's own strength yields it after a quarter of a period.
  expect run.ending is :stopped(:not_converged, time) and time.is_near(5.0 + tau / 40.0, 0.002)
  expect run.levels[0].frame.permanent_drift() == 0.0
  expect run.subdivided_steps == halvings
}

test "by default, a step is halved 12 times over before it ends the run" {
  run = shake(plan_for(hut(4.0, 0.0), kick, Solver { max_iterations: 1 }), 1.0)
  expect run.ending is :stopped(:not_converged, _) and run.subdivided_steps == 12
}

// The steps are long and the iterations few, so that some are halved and some end the run.
test "halving agrees with a plain list of the steps that are left to take" {
  stories =
    [5.0, 3.0, 1.0].map(strength => Story { mass: 1.0, stiffness: 100.0, strength, damping: 0.0 })
  var subdivided = 0, stopped = 0
  for case in 0..400 {
    whole = Step {
      duration: 0.25 * F64(1 + case % 4),
      ground_start: 0.0,
      ground_end: F64(case / 4),
    }

    var expected = Motion.at_rest(stories), time = 0.0
    var left: List<(Step, Int)> = [(whole, 2)]
    while left.first() is some((step, halvings)) {
      if expected.attempt(step, 2) == :converged {
        time += step.duration
        left.remove(0)
      } else if halvings > 0 {
        left = [(step.first_half(), halvings - 1), (step.second_half(), halvings - 1)] + left[1..]
      } else {
        break
      }
    }

    var progress = at_start(stories)
    if left.is_empty() {
      progress.advance(whole, 2, 2)
      if progress.subdivided_steps > 0 { subdivided += 1 }
    } else {
      expect progress.advance(whole, 2, 2) fails Stop.not_converged
      stopped += 1
    }

    expect progress.motion.levels == expected.levels and progress.clock.time == time
  }

  expect subdivided > 0 and stopped > 0
}

test "subdividing gives the same answer as iterating for longer" {
  stories = List.filled_by(6, index => {
    Story { mass: 1.0, stiffness: 1e3 * 10.0.powi(index), strength: 7.0 - F64(index), damping: 5.0 }
  })

  samples = List.filled_by(100, at => (0.02 * F64(at), 5.0 * (0.4 * F64(at)).sin()))
  iterated = shake(plan_for(stories, samples), 1.0)
  halved = shake(plan_for(stories, samples, Solver { max_iterations: 2, max_halvings: 30 }), 1.0)
  expect iterated.ending == :at_rest and halved.ending == :at_rest
  expect halved.subdivided_steps > iterated.subdivided_steps
  for index, level in halved.levels {
    expect level.peak_drift.is_near(iterated.levels[index].peak_drift, 1e-5)
  }
}

test "a step's halves cover it" {
  step = Step { duration: 4.0, ground_start: 1.0, ground_end: 7.0 }
  expect step.first_half() == Step { duration: 2.0, ground_start: 1.0, ground_end: 4.0 }
  expect step.second_half() == Step { duration: 2.0, ground_start: 4.0, ground_end: 7.0 }
}

test "shaking that overflows ends the run" {
  expect shake(plan_for(hut(4.0, 1.0), kick), each(1e200, 1e308)).ending is :stopped(:overflowed, _)
}

// The upper story's force overflows as it slips, while the floors' movements and energy still fit.
test "a frame that overflows ends the run, before its drift stops being a number" {
  stories = [
    Story { mass: 1.0, stiffness: 1.0, strength: 1e100, damping: 0.0 },
    Story { mass: 1.0, stiffness: 1e280, strength: 1.0, damping: 0.0 },
  ]

  run = shake(plan_for(stories, [(0.0, 0.0), (1.0, 1e41), (2.0, -1e42), (3.0, 1e43)]), 1.0)
  expect run.ending is :stopped(:overflowed, _)
  expect run.levels.all(level => level.peak_drift > 1.0)
}

// Collapses.

// It takes 0.06 kJ to yield the hut, and 0.24 kJ in all to topple it. A kick gives 0.5 × scale².
test "a story collapses just if a kick has the energy to topple it, either way" {
  plan = plan_for(p_delta_hut(0.0), kick)
  side = each(-1.0, 1.0)
  fallen = shake(plan, side * (2.0 * 0.2401).sqrt())
  expect fallen.ending is :stopped(:collapsed, _) and 0.16 < fallen.levels[0].peak_drift < 0.1601
  standing = shake(plan, side * (2.0 * 0.195).sqrt())
  expect standing.levels[0].peak_drift.is_near(0.1, 1e-4)
  expect standing.levels[0].frame.permanent_drift().is_near(-side * 0.08, 1e-4)
  expect reach_of(standing).is_near(0.1, 1e-4)
  expect shake(plan, side * (2.0 * 0.2399).sqrt()).ending is :still_swaying(_)
}

// The frame hardly matters at 1e6 m/s², so the drift passes 0.16 m after 0.57 ms.
test "a collapse during the record stops the run at the end of that step" {
  run = shake(plan_for(p_delta_hut(0.0), [(5.0, 1e6), (6.0, 1e6)], Solver { max_step: 1e-4 }), 1.0)
  expect run.ending is :stopped(:collapsed, time) and time.is_near(5.0006, 1e-9)
  expect run.levels[0].peak_drift.is_near(0.18, 1e-4)
}

test "a step that both collapses a story and overflows is a collapse" {
  expect shake(plan_for(p_delta_hut(1.0), kick), 1e200).ending is :stopped(:collapsed, _)
}

// Stops the sway at any moment, and then goes on with it to see what the energy really does.
test "with P-delta, no story goes beyond its reach, or collapses unless it was said that it could" (
  grades: [[Grade; 4]; 3],
  count: StoryCount,
  pulses: [i8; 4],
  pause: u8,
) {
  stories = grades.first_items(count).map(grade => {
    stiffness = 100.0 * F64(grade[0])
    Story {
      mass: 1.0,
      stiffness,
      strength: [1.0, 4.0, 10.0, 1e3][grade[1] - 1],
      damping: [0.0, 0.1, 1.0, 20.0][grade[2] - 1],
      p_delta_stiffness: stiffness * [0.01, 0.05, 0.3, 0.8][grade[3] - 1],
    }
  })

  plan = plan_for(stories, List.filled_by(4, at => (0.1 * F64(at), F64(pulses[at]) / 16.0)))
  var progress = at_start(stories)
  {
    progress.follow_record(plan, 1.0, 1)
    progress.sway_on(4 * Int(pause), 0.001)
  } catch :collapsed {
    return
  }

  earlier = progress.motion.levels
  energy = progress.motion.sway_energy()
  progress.sway_on(5000, 0.001) catch :collapsed {}

  for index, level in progress.motion.levels {
    reach = earlier[index].frame.reach(energy) else continue
    expect not level.has_collapsed()
    expect level.peak_drift <= max(earlier[index].peak_drift, reach * (1.0 + 1e-4))
    if energy <= earlier[index].frame.energy_to_yield() {
      expect level.frame.slip == earlier[index].frame.slip
    }
  }
}

// Spent sway.

// The stories may be bent, leaning or straight, and their sway dies away within the 100 s.
test "however a sway dies away on still ground, it never leaves numbers that are slow" (
  count: StoryCount,
  grades: [[Grade; 4]; 4],
  pulses: [i8; 3],
) {
  stories = grades[..count].map(grade => {
    Story {
      mass: 1.0,
      stiffness: 2e3 * F64(grade[0]),
      strength: [1e3, 30.0, 10.0, 3.0][grade[1] - 1],
      damping: [100.0, 50.0, 200.0, 20.0][grade[2] - 1],
      p_delta_stiffness: [0.0, 0.0, 0.1, 3.0][grade[3] - 1],
    }
  })

  plan = plan_for(stories, List.filled_by(3, at => (0.1 * F64(at), F64(pulses[at]) / 16.0)))
  var progress = at_start(stories)
  progress.follow_record(plan, 1.0, 1)

  // Each stretch is as short as a record that's padded with zeros would have.
  (from, to) = (Sample { time: 0.0, acceleration: 0.0 }, Sample { time: 0.01, acceleration: 0.0 })
  for _ in 0..10_000 {
    progress.follow_interval(plan, from, to, 1.0, 1)
    for level in progress.motion.levels {
      expect is_quick_to_work_with(level.velocity) and is_quick_to_work_with(level.frame.force)
    }
  }
}

// Halving a float is exact, so an elastic building's drifts shrink by just as much as the shaking.
test "a sway is followed over still ground, however faint the shaking was" {
  faintness = 0.5.powi(each(100, 300, 400, 600))
  stories = hut(1e3, 1.0) + hut(1e3, 1.0)
  plan = plan_for(stories, kick[..] + [(3.0, 0.0), (3.1, 20.0), (3.2, 0.0), (9.0, 0.0)])
  faint = shake(plan, faintness)
  for index, level in shake(plan, 1.0).levels {
    expect faint.levels[index].peak_drift == faintness * level.peak_drift
  }
}

// The time at which a run stops.

test "a run stops just as long after its record starts, whenever that is and at any step" {
  mishap = each(Mishap.all)
  (max_step, divisor) = each((1e-3, 1), (7e-4, 4), (2e-5, 1))
  stories = if mishap.has_p_delta { p_delta_hut(0.1) } else { hut(4.0, 0.1) }
  solver = Solver { max_step, max_iterations: mishap.iterations }
  ground = [(0.0, 0.0), (2.0, 0.0), (2.0078125, mishap.push), (2.015625, 0.0)]
  elapsed = stop_time(shake(plan_for(stories, ground, solver), 1.0, divisor))
  expect 2.0 <= elapsed < 3.0 and (elapsed > 2.015625) == (mishap.push == 200.0)

  // The third start is a second before floats get twice as coarse.
  for start in [-1.0, 86400.0, 2147483647.0, 1.7e9, -2.2e9, 6.4e10] {
    later = plan_for(stories, ground.map(((time, push)) => (start + time, push)), solver)
    expect (stop_time(shake(later, 1.0, divisor)) - start).is_near(elapsed, 1e-5)
  }
}

// One step stands in for the billions that a record of 100 days would take.
test "short steps add up to their length, however long the run has gone on" {
  duration = each(1e-3, 2e-5, 3e-10)
  var progress = at_start(hut(4.0, 1.0))
  progress.sway_on(1, 9e6)
  progress.sway_on(1_000_000, duration)
  expect progress.clock.time.is_near(9e6 + 1e6 * duration, 2e-7)
}
