import ./helpers { run_with, swaying_to }
import ./shaking { Ending }

test "stories with equal drifts are each listed, and one at the limit isn't" {
  run = run_with([1.0, 3.0, 2.0, 3.0])
  expect stories_over_limit(run, 2.0) == [1, 3]
  expect weakest_story(run) == 1
  expect judge(run, 2.0) == :exceeds
  expect judge(run, 3.0) == :passes
}

test "a run that's unsettled or stopped early can exceed the limit but can't pass" {
  ending = each(Ending.unsettled, Ending.not_converged(1.0), Ending.overflowed(1.0))
  expect judge(run_with([0.0], ending), 2.0) == :unfinished
  expect judge(run_with([3.0], ending), 2.0) == :exceeds
}

test "a building that's still swaying passes only if it can't reach the limit" {
  expect judge(run_with([1.0], swaying_to(2.0)), 2.0) == :passes
  expect judge(run_with([1.0], swaying_to(each(2.1, F64.nan()))), 2.0) == :unfinished
}

test "any one story's reach keeps a swaying building from passing" {
  var run = run_with([1.0, 1.0, 1.0], swaying_to(2.0))
  edit level = run.levels[each(0..3)]
  level.frame = level.frame.moved_by(-1.5).moved_by(1.0)
  expect judge(run, 2.4) == :unfinished
  expect judge(run, 2.5) == :passes
}

test "a later pass hides neither an excess nor an unfinished run" {
  stopped = run_with([0.0], :not_converged(0.0))
  runs = [run_with([1.0]), stopped, run_with([3.0]), run_with([1.0]), run_with([4.0])]
  expect first_exceeding(runs, 2.0) == 2
  expect judge_all(runs, 2.0) == :exceeds
  expect judge_all(runs, 5.0) == :unfinished
  expect judge_all(runs[2..], 5.0) == :passes
}
