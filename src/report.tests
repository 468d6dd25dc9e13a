import ./helpers { run_with }

const limit = 0.02

test "a run's table has each story's drifts and energies" {
  var run = Run { ..run_with([0.0125, 1.5], scale: 0.5), input_energy: 7.0, halvings: 3 }
  run.levels[0].damping_energy = 2.0
  run.levels[1].yielding_energy = 4.5
  run.levels[1].frame = run.levels[1].frame.moved_by(-1.5)
  expect describe_run(run, limit) == """
    Scale 0.5: OVER THE LIMIT in story 2
    Story  Peak drift (mm)  Permanent drift (mm)  Yielding (kJ)  Damping (kJ)
        1            12.50                  0.00           0.00          2.00
        2          1500.00               -500.00           4.50          0.00
    Absorbed 6.50 kJ of the 7.00 kJ put in.
    Subdivided 3 steps.

    """
}

test "a run's heading names just the stories that are over the limit" (is_over: List<Bool>) {
  run = run_with(([true, true] + is_over).map(over => if over { 0.03 } else { limit }))
  var expected = "Scale 1: OVER THE LIMIT in stories 1, 2"
  for index, over in is_over {
    if over { expected.add(", {index + 3}") }
  }

  expect describe_run(run, limit).lines()[0] == expected
}

test "an unfinished run says why" {
  (ending, reason) = each(
    (Ending.not_converged(1.5), "Stopped at 1.500 s because a step wouldn't converge."),
    (Ending.overflowed(1.5), "Stopped at 1.500 s because the numbers overflowed."),
    (Ending.still_swaying(0.03), "No drift can exceed 30.00 mm"),
  )

  text = describe_run(run_with([0.01], ending), limit)
  expect text.starts_with("Scale 1: UNFINISHED, so it doesn't pass\n") and text.contains(reason)
}

test "the conclusion gives the first excess, and doubts it if a weaker run didn't finish" {
  stopped = run_with([0.0, 0.0], :not_converged(0.0), 1.0)
  first = run_with([0.03, 0.04], scale: 2.0)
  later = run_with([0.09, 0.05], scale: 3.0)
  found = "The limit is first exceeded at scale 2.\n"
  weakest = "The weakest is story 2, with a peak drift of 40.00 mm at scale 2.\n"
  expect conclude([first, later, Run { ..stopped, scale: 4.0 }], limit) == "{found}{weakest}"
  expect conclude([stopped, first, later], limit)
    == "{found}It may be exceeded sooner, as scale 1 didn't finish.\n{weakest}"
  expect conclude([Run { ..first, ending: :not_converged(1.0) }], limit)
    == "{found}The weakest so far is story 2, which had drifted 40.00 mm when that run stopped.\n"
}

test "with no excess, the conclusion is a pass only if every run finished" {
  runs = [run_with([0.01, 0.015]), run_with([0.012, 0.01], scale: 2.0)]
  expect conclude(runs, limit) == """
    The limit isn't exceeded at any tested scale.
    The weakest is story 2, with a peak drift of 15.00 mm at scale 1.

    """
  expect conclude(runs + [run_with([0.0, 0.0], :overflowed(0.0), 3.0)], limit)
    == "No verdict: the limit wasn't seen to be exceeded, but scale 3 didn't finish.\n"
}
