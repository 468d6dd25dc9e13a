import ./building { Story }
import ./ending { Stop }
import ./helpers { plan_for, run_with }
import ./plan { Solver }

// The peaks are in millimeters. The pairs at 100 mm would go the other way by 1% of the coarser.
test "peaks agree within 1% of the finer one plus 0.01 mm, and have to in every story" {
  (fine, coarse, is_agreed) = each(
    (100.0, 101.009, true),
    (100.0, 101.011, false),
    (100.0, 98.991, true),
    (100.0, 98.989, false),
    (0.0, 0.01, true),
    (0.0, 0.0101, false),
  )

  finer = run_with([fine / 1000.0; 3])
  var run = copy finer
  run.levels[each(0..3)].peak_drift = coarse / 1000.0
  expect confirms(finer, run) == is_agreed
}

test "a repeat that's still swaying can confirm a run, but one that stopped can't" {
  run = run_with([0.01])
  expect confirms(run_with([0.01], :still_swaying(1.0)), run)
  expect not confirms(run_with([0.01], :stopped(each(Stop.all), 1.0)), run)
}

const soft = Story { mass: 0.01, stiffness: 0.02, strength: 1e3, damping: 0.02 }

// The block's period is under 3 ms, but the soft story on it keeps the time step at 1 ms. One
// iteration is too few for a step in which the block yields.
fn jolted_block() -> Plan {
  block = Story { mass: 1.0, stiffness: 6e6, strength: 6e4, damping: 100.0 }
  plan_for([block, soft], [(0.0, 0.0), (0.001, 1e4), (0.002, 0.0)], Solver { max_iterations: 1 })
}

test "a run that stops early isn't repeated" {
  stuck = checked_run(jolted_block(), 10.0)
  expect stuck.divisor == 1 and stuck.ending is :stopped(:not_converged, _)
  huge = checked_run(jolted_block(), 1e308)
  expect huge.divisor == 1 and huge.ending is :stopped(:overflowed, _)
}

test "a repeat that stops early is reported as stopped, even if it's the last" {
  plan = jolted_block()
  divisor = each(2, 4, 8, 16)

  // At this scale the block just reaches its yield drift of 10 mm, and longer steps fall short.
  scale = 1.0001 * 0.01 / shake(plan, 1.0, divisor).levels[0].peak_drift
  run = checked_run(plan, scale)
  expect run.ending is :stopped(:not_converged, _) and run == shake(plan, scale, divisor)
}

// The block's period is under 3 ms, and long steps fall short of its true peak.
test "a collapse is reported from the first run or repeat that sees it" {
  block = Story { mass: 1.0, stiffness: 6e6, strength: 6e4, damping: 100.0, p_delta_stiffness: 1e6 }
  plan = plan_for([block, soft], [(0.0, 0.0), (0.001, 1e4), (0.002, 0.0)])
  var seen = Set<Int>()
  for tenths in 60..160 {
    scale = F64(tenths) / 10.0
    run = checked_run(plan, scale)
    expect run == model(plan, scale)
    if run.ending is :stopped(:collapsed, _) { seen.add(run.divisor) }
  }

  expect seen.has(1) and seen.has(2)
}

// Picks from all five runs by the rules in README.md, with none of step_check.stet.
fn model(plan: Plan, scale: F64) -> Run {
  runs = [1, 2, 4, 8, 16].map(divisor => shake(plan, scale, divisor))
  is_stopped = runs.map(run => run.ending is :stopped(_, _))
  peaks_mm = runs.map(run => run.levels.map(level => 1000.0 * level.peak_drift))
  for at in 0..4 {
    var is_agreed = not is_stopped[at + 1]
    for story, fine in peaks_mm[at + 1] {
      if not peaks_mm[at][story].is_near(fine, fine / 100.0 + 0.01) { is_agreed = false }
    }

    if is_stopped[at] or is_agreed { return runs[at] }
  }

  if is_stopped[4] { runs[4] } else { Run { ..runs[4], ending: :unsettled } }
}

// The lower story's period runs from 6 ms to 200 ms.
test "the run that's reported is the one that a plain model picks, at every depth" {
  var seen = Set<(Int, Bool)>()
  for stiffness in [1e3, 4e3, 1e4, 2.6e4, 1e5, 4e5, 1e6] {
    for delay in [1.0, 1.003, 1.012] {
      stiff = Story { mass: 1.0, stiffness, strength: 1e6, damping: 1.0 }
      strikes = [0.0, delay].flat_map(at => [(at, 0.0), (at + 0.005, 10.0), (at + 0.01, 0.0)])
      plan = plan_for([stiff, soft], strikes)
      run = checked_run(plan, 100.0)
      expect run == model(plan, 100.0)
      seen.add((run.divisor, run.ending == :unsettled))
    }
  }

  expect seen == Set.of([(1, false), (2, false), (4, false), (8, false), (16, true)])
}
