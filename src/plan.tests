import math { tau }
import ./building { Story }
import ./helpers { plan_for }
import ./samples { hut, kick }

// A light top floor on a stiff story has a period of its own, and barely changes the lower one's.
test "the time step is 1/40 of the shortest period, between 1/4000 and 1/400 of the longest" {
  (period_ratio, steps_in_longest) =
    each((2.0, 400.0), (9.0, 400.0), (11.0, 440.0), (99.0, 3960.0), (101.0, 4000.0), (1e6, 4000.0))
  top = Story {
    mass: 1e-9,
    stiffness: 1e-5 * period_ratio * period_ratio,
    strength: 1.0,
    damping: 0.0,
  }

  plan = plan_for([Story { mass: 1.0, stiffness: 1e4, strength: 4.0, damping: 0.0 }, top], kick)
  expect (tau / 100.0 / plan.time_step).is_near(steps_in_longest, 1e-3)
}

test "the time step is never over a millisecond" {
  slow = Story { mass: 1.0, stiffness: each(100.0, 1.0, 1e-20), strength: 1.0, damping: 0.0 }
  expect plan_for([slow], kick).time_step == 0.001
}

test "an interval is cut into the fewest steps that are no longer than the time step" {
  plan = plan_for(hut(4.0, 0.0), kick, Solver { max_step: 1.0 / 1024.0 })
  expect [1e-9, 1.0, 1.01, 2.0, 2.5].map(steps => plan.steps_in(steps / 1024.0)) == [1, 1, 2, 2, 3]
}

// The free sway adds 126 s to the record.
test "a run may take up to ten billion steps, counting its free sway" {
  solver = Solver { max_step: 1e-7 }
  expect plan_for(hut(4.0, 1.0), [(0.0, 0.0), (874.0, 0.0)], solver) succeeds
  expect plan_for(hut(4.0, 1.0), [(0.0, 0.0), (875.0, 0.0)], solver) fails TooManySteps { .. }
}

test "the time step can be made shorter but not longer, and an endless run is refused" {
  expect plan_for(hut(4.0, 1.0), kick, Solver { max_step: 1e-4 }).time_step == 1e-4
  expect plan_for(hut(4.0, 1.0), kick, Solver { max_step: 1.0 }).time_step < 0.002
  expect plan_for(hut(4.0, 1.0), [(-1e308, 0.0), (1e308, 0.0)]) fails TooManySteps { .. }
  expect plan_for(hut(4.0, 1.0), kick, Solver { max_step: 1e-12 }) fails TooManySteps { .. }
}
