// Judges runs against the drift limit, which is in meters. Stories and runs are named by their
// positions in their lists.
import ./shaking { Run }

pub type Verdict = passes | exceeds | unfinished

// A drift that's exactly at the limit is within it.
pub fn stories_over_limit(run: Run, limit: F64) -> List<Int> {
  claim every story, level in run.levels {
    result.count(listed => listed == story) == if level.peak_drift > limit { 1 } else { 0 }
  }

  claim every listed in result { 0 <= listed < run.levels.size }

  var over = List<Int>()
  for story, level in run.levels {
    if level.peak_drift > limit { over.push(story) }
  }

  over
}

// A run that's unsettled or that stopped early still exceeds the limit if one of its peaks does.
pub fn judge(run: Run, limit: F64) -> Verdict {
  claim (result == :exceeds) == any level in run.levels { level.peak_drift > limit }
  claim if run.ending is :unsettled | :not_converged(_) | :overflowed(_) { result != :passes }
  claim if run.ending is :still_swaying(energy) {
    (result == :passes) == every level in run.levels {
      level.peak_drift <= limit and level.frame.reach(energy) <= limit
    }
  }

  claim if run.ending is :at_rest and every level in run.levels { level.peak_drift <= limit } {
    result == :passes
  }

  // Not even a drift that isn't a number can pass.
  claim if result == :passes {
    every level in run.levels { level.peak_drift <= limit }
  }

  if run.levels.any(level => level.peak_drift > limit) { return :exceeds }
  is_finished = match run.ending {
    :at_rest => true
    :still_swaying(energy) => run.levels.all(level => level.frame.reach(energy) <= limit)
    :unsettled | :not_converged(_) | :overflowed(_) => false
  }

  if is_finished and run.levels.all(level => level.peak_drift <= limit) {
    :passes
  } else {
    :unfinished
  }
}

// Stronger shaking doesn't always mean more drift, so a later run's pass changes nothing.
pub fn first_exceeding(runs: [Run], limit: F64) -> Int? {
  claim (result is none) == every run in runs { judge(run, limit) != :exceeds }
  claim if result is some(first) {
    0 <= first < runs.size
      and judge(runs[first], limit) == :exceeds
      and every earlier in 0..first { judge(runs[earlier], limit) != :exceeds }
  }

  runs.find_where(run => judge(run, limit) == :exceeds)
}

pub fn judge_all(runs: [Run], limit: F64) -> Verdict {
  claim (result == :passes) == every run in runs { judge(run, limit) == :passes }
  claim (result == :exceeds) == any run in runs { judge(run, limit) == :exceeds }

  if first_exceeding(runs, limit) is not none { return :exceeds }
  if runs.all(run => judge(run, limit) == :passes) { :passes } else { :unfinished }
}

// Returns the story that drifted furthest, or the lowest of them in a tie.
pub fn weakest_story(run: Run) -> Int {
  claim 0 <= result < run.levels.size
  claim if every level in run.levels { not level.peak_drift.is_nan() } {
    furthest = run.levels[result].peak_drift
    every story, level in run.levels {
      level.peak_drift < furthest or (level.peak_drift == furthest and story >= result)
    }
  }

  run.levels.find_max_by(level => level.peak_drift) else panic("a building has a story")
}
