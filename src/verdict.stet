// Judges runs against the drift limit. Stories and runs are named by their positions in their
// lists.
import ./drift_limit { Figure, Limit }
import ./newmark { Level }
import ./shaking { Run }

pub type Verdict = passes | exceeds | unfinished

// A story that collapsed is over the limit, however large that is.
fn is_over(story: Int, level: Level, limit: Limit) -> Bool {
  level.has_collapsed() or limit.is_exceeded_by(story, level.peak_drift)
}

pub fn stories_over_limit(run: Run, limit: Limit) -> List<Int> {
  claim every story, level in run.levels {
    result.count(listed => listed == story)
      == if level.has_collapsed() or limit.is_exceeded_by(story, level.peak_drift) { 1 } else { 0 }
  }

  claim every listed in result { 0 <= listed < run.levels.size }

  var over = List<Int>()
  for story, level in run.levels {
    if is_over(story, level, limit) { over.push(story) }
  }

  over
}

// A run that's unsettled or that stopped early still exceeds the limit if one of its peaks does.
pub fn judge(run: Run, limit: Limit) -> Verdict {
  claim (result == :exceeds) == any story, level in run.levels {
    level.has_collapsed() or limit.is_exceeded_by(story, level.peak_drift)
  }

  // The endings are spelled out here, so that no change to `is_complete` can let another pass.
  claim if result == :passes { run.ending is :at_rest | :still_swaying(_) }

  // Whatever the limit, nothing passes that has fallen or still could.
  claim if result == :passes {
    every level in run.levels {
      not newmark.is_beyond_collapse(level.frame, level.peak_drift)
        and not (run.ending is :still_swaying(energy) and level.frame.reach(energy) is none)
    }
  }

  claim if run.ending is :still_swaying(energy) {
    (result == :passes) == every story, level in run.levels {
      limit.allows(story, level.peak_drift)
        and not level.has_collapsed()
        and level.frame.reach(energy) is some(reach)
        and limit.allows(story, reach)
    }
  }

  // Not even a drift that isn't a number can pass.
  claim if run.ending is :at_rest {
    (result == :passes) == every story, level in run.levels {
      limit.allows(story, level.peak_drift) and not level.has_collapsed()
    }
  }

  var is_passing = run.ending.is_complete()
  for story, level in run.levels {
    if is_over(story, level, limit) { return :exceeds }
    if not limit.allows(story, level.peak_drift) { is_passing = false }
    if run.ending is :still_swaying(energy) {
      if not (level.frame.reach(energy) is some(reach) and limit.allows(story, reach)) {
        is_passing = false
      }
    }
  }

  if is_passing { :passes } else { :unfinished }
}

// Stronger shaking doesn't always mean more drift, so a later run's pass changes nothing.
pub fn first_exceeding(runs: [Run], limit: Limit) -> Int? {
  claim (result is none) == every run in runs { judge(run, limit) != :exceeds }
  claim if result is some(first) {
    0 <= first < runs.size
      and judge(runs[first], limit) == :exceeds
      and every earlier in 0..first { judge(runs[earlier], limit) != :exceeds }
  }

  runs.find_where(run => judge(run, limit) == :exceeds)
}

pub fn judge_all(runs: [Run], limit: Limit) -> Verdict {
  claim (result == :passes) == every run in runs { judge(run, limit) == :passes }
  claim (result == :exceeds) == any run in runs { judge(run, limit) == :exceeds }

  if first_exceeding(runs, limit) is not none { return :exceeds }
  if runs.all(run => judge(run, limit) == :passes) { :passes } else { :unfinished }
}

pub fn lowest_collapsed(run: Run) -> Int? {
  claim (result is none) == every level in run.levels { not level.has_collapsed() }
  claim if result is some(story) {
    0 <= story < run.levels.size
      and run.levels[story].has_collapsed()
      and every lower in 0..story { not run.levels[lower].has_collapsed() }
  }

  run.levels.find_where(level => level.has_collapsed())
}

// Returns the story whose peak drift is the most severe, or the lowest of them in a tie.
pub fn weakest_story(run: Run, limit: Limit) -> Int {
  claim 0 <= result < run.levels.size
  claim if every story, level in run.levels {
    not limit.severity(story, level.peak_drift).is_nan()
  } {
    furthest = limit.severity(result, run.levels[result].peak_drift)
    every story, level in run.levels {
      peak = limit.severity(story, level.peak_drift)
      peak < furthest or (peak == furthest and story >= result)
    }
  }

  peaks =
    List.filled_by(run.levels.size, story => limit.severity(story, run.levels[story].peak_drift))
  peaks.find_max_by(peak => peak) else panic("a building has a story")
}

// Returns the run that came closest to the limit. A tie goes to the lowest story, as it does within
// one run, and then to the earliest run.
pub fn closest_run(runs: [Run], limit: Limit) -> Int {
  runs.find_max_by(run => {
    story = weakest_story(run, limit)
    (limit.severity(story, run.levels[story].peak_drift), -story)
  }) else panic("there's at least one run")
}

// Returns the furthest that this much energy could take any story, in the limit's unit, or none if
// it could topple one.
pub fn furthest_reach(run: Run, energy: F64, limit: Limit) -> Figure? {
  claim (result is none) == any level in run.levels { level.frame.reach(energy) is none }
  claim if result is some(furthest) and not furthest.amount.is_nan() {
    every story, level in run.levels {
      level.frame.reach(energy) is some(reach)
        and limit.figure_for(story, reach).unit == furthest.unit
        and limit.figure_for(story, reach).amount <= furthest.amount
    }
  }

  var furthest = 0.0
  for story, level in run.levels {
    furthest = max(furthest, limit.figure_for(story, try level.frame.reach(energy)).amount)
  }

  Figure { amount: furthest, unit: limit.as_given().unit }
}
