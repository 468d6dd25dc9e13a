// Repeats a run with shorter and shorter steps, until its drifts no longer depend on the step.
import ./plan { Plan }
import ./shaking { Run, max_divisor, shake }

// Two peaks agree if they differ by no more than this share of the finer run's, plus this length.
const agreement_share = 0.01
const agreement_meters = 1e-5

// The rule in README.md, with its own numbers, so that a change to the code's is noticed.
spec fn agrees_with(run: Run, finer: Run) -> Bool {
  finer.ending.is_complete()
    and finer.levels.size == run.levels.size
    and every story, level in finer.levels {
      (run.levels[story].peak_drift - level.peak_drift).abs() <= 0.01 * level.peak_drift + 1e-5
    }
}

// Says that this is one of the plan's runs, and that it agrees with the same run at half its step.
pub spec fn is_confirmed(run: Run, plan: Plan) -> Bool {
  run.divisor <= 8
    and identical(run, shake(plan, run.scale, run.divisor))
    and agrees_with(run, shake(plan, run.scale, 2 * run.divisor))
}

// Returns the one run that's reported for this scale.
pub fn checked_run(plan: Plan, scale: F64) -> Run {
  claim if result.ending.is_complete() { is_confirmed(result, plan) }

  // All of the figures come from one run, and only the finest can be unsettled.
  claim if result.ending is :unsettled {
    finest = shake(plan, scale, 16)
    finest.ending.is_complete() and identical(result, Run { ..finest, ending: :unsettled })
  } else {
    identical(result, shake(plan, scale, result.divisor))
  }

  var run = shake(plan, scale)
  while run.ending.is_complete() {
    invariant run.divisor is 1 | 2 | 4 | 8 | 16
    invariant identical(run, shake(plan, scale, run.divisor))

    if run.divisor == max_divisor { return Run { ..run, ending: :unsettled } }
    finer = shake(plan, scale, 2 * run.divisor)
    if confirms(finer, run) { break }
    run = finer
  }

  run
}

// A repeat that stopped early confirms nothing, even if it had reached the same peaks by then.
fn confirms(finer: Run, run: Run) -> Bool {
  require finer.levels.size == run.levels.size
  claim result == agrees_with(run, finer)

  if not finer.ending.is_complete() { return false }
  for story, level in finer.levels {
    difference = (run.levels[story].peak_drift - level.peak_drift).abs()
    if not (difference <= agreement_share * level.peak_drift + agreement_meters) { return false }
  }

  true
}
