import ./ending { Ending }
import ./helpers { run_with, swaying_to, add_p_delta }

test "stories with equal drifts are each listed, and one at the limit isn't" {
  run = run_with([1.0, 3.0, 2.0, 3.0])
  expect stories_over_limit(run, :length(2000.0)) == [1, 3]
  expect weakest_story(run, :length(2000.0)) == 1
  expect judge(run, :length(2000.0)) == :exceeds
  expect judge(run, :length(3000.0)) == :passes
}

test "a run that's unsettled or stopped early can exceed the limit but can't pass" {
  ending =
    each(Ending.unsettled, Ending.stopped(:not_converged, 1.0), Ending.stopped(:overflowed, 1.0))
  expect judge(run_with([0.0], ending), :length(2000.0)) == :unfinished
  expect judge(run_with([3.0], ending), :length(2000.0)) == :exceeds
}

test "a building that's still swaying passes only if it can't reach the limit" {
  expect judge(run_with([1.0], swaying_to(2.0)), :length(2000.0)) == :passes
  expect judge(run_with([1.0], swaying_to(each(2.1, F64.nan()))), :length(2000.0)) == :unfinished
}

test "any one story's reach keeps a swaying building from passing" {
  var run = run_with([1.0, 1.0, 1.0], swaying_to(2.0))
  edit level = run.levels[each(0..3)]
  level.frame = level.frame.moved_by(-1.5).moved_by(1.0)
  expect judge(run, :length(2400.0)) == :unfinished
  expect judge(run, :length(2500.0)) == :passes
}

test "a later pass hides neither an excess nor an unfinished run" {
  stopped = run_with([0.0], :stopped(:not_converged, 0.0))
  runs = [run_with([1.0]), stopped, run_with([3.0]), run_with([1.0]), run_with([4.0])]
  expect first_exceeding(runs, :length(2000.0)) == 2
  expect judge_all(runs, :length(2000.0)) == :exceeds
  expect judge_all(runs, :length(5000.0)) == :unfinished
  expect judge_all(runs[2..], :length(5000.0)) == :passes
}

// The limits are 4, 1 and 2 m.
const half_height = Limit.share(50.0, [8.0, 2.0, 4.0])

test "with a share of height, each story is judged and ranked by its own" {
  run = run_with([4.0, 1.5, 3.0])
  expect stories_over_limit(run, half_height) == [1, 2]
  expect weakest_story(run, half_height) == 1
  expect judge(run, half_height) == :exceeds
  expect judge(run_with([4.0, 1.0, 2.0]), half_height) == :passes
}

test "a swaying story is held to its own limit, and not to the shortest story's" {
  var run = run_with([0.0, 0.0, 0.0], swaying_to(1.0))
  run.levels[0].frame = run.levels[0].frame.moved_by(4.0)
  expect judge(run, half_height) == :passes
  expect judge(Run { ..run, ending: swaying_to(1.01) }, half_height) == :unfinished
  expect judge(run_with([0.0, 0.0, 0.0], swaying_to(1.01)), half_height) == :unfinished
}

test "a collapsed story is listed once, whether or not it's also over its limit" {
  var run = run_with([1.0, 1.0, 3.0, 3.0, 1.0], :stopped(:collapsed, 1.0))
  add_p_delta(edit run, 0, 1.0)
  for story in [1, 3] { add_p_delta(edit run, story, 0.9) }
  expect stories_over_limit(run, :length(2000.0)) == [1, 2, 3]
  expect stories_over_limit(run, :length(F64.infinity())) == [1, 3]
  expect judge(run, :length(F64.infinity())) == :exceeds
  expect lowest_collapsed(run) == 1
}

// It takes 1 kJ to topple the story with P-delta.
test "a run that could still collapse is unfinished under any limit, unless a peak is over it" {
  var run = run_with([0.5, 0.5], :still_swaying(1.01))
  add_p_delta(edit run, each(0..2), 2.0)
  limit = each(Limit.length(1e303), Limit.share(1e308, [1e308, 1e308]))
  expect judge(run, limit) == :unfinished
  expect judge(run, :length(400.0)) == :exceeds
  expect judge(Run { ..run, ending: :still_swaying(0.99) }, limit) == :passes
}

test "a drift is judged and ranked in meters, without rounding it to millimeters" {
  lower = 0.0161
  upper = F64.from_bits(lower.bits() + 1)
  expect 1000.0 * lower == 1000.0 * upper
  run = run_with([lower, upper])
  expect weakest_story(run, :length(16.1)) == 1
  expect stories_over_limit(run, :length(16.1)) == [1]
}

test "the closest run has the most severe peak, then the lowest story, and then comes first" {
  runs = [run_with([1.0, 2.0]), run_with([2.0, 1.0]), run_with([2.0, 2.0]), run_with([1.0, 1.0])]
  expect closest_run(runs, :length(3000.0)) == 1
  expect closest_run(runs[1..], half_height) == 1
}
