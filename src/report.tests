import ./ending { Ending }
import ./helpers { run_with, swaying_to, add_p_delta }

const limit = Limit.length(20.0)

test "a run's table has each story's drifts and energies" {
  var run = Run { ..run_with([0.0125, 1.5], scale: 0.5), input_energy: 7.0, subdivided_steps: 3 }
  run.levels[0].damping_energy = 2.0
  run.levels[1].yielding_energy = 4.5
  run.levels[1].frame = run.levels[1].frame.moved_by(-1.5)
  expect describe_run(run, limit) == """
    Scale 0.5: OVER THE LIMIT in story 2
    Story  Peak drift (mm)  Permanent drift (mm)  Yielding (kJ)  Damping (kJ)
        1            12.50                  0.00           0.00          2.00
        2          1500.00               -500.00           4.50          0.00
    Absorbed 6.50 kJ of the 7.00 kJ put in.
    Subdivided 3 steps.

    """
}

test "a run's heading names just the stories that are over the limit" (is_over: List<Bool>) {
  run = run_with(([true, true] + is_over).map(over => if over { 0.03 } else { 0.02 }))
  var expected = "Scale 1: OVER THE LIMIT in stories 1, 2"
  for index, over in is_over {
    if over { expected.add(", {index + 3}") }
  }

  expect describe_run(run, limit).lines()[0] == expected
}

test "an unfinished run says why" {
  (ending, reason) = each(
    (Ending.stopped(:not_converged, 1.5), "Stopped at 1.500 s because a step wouldn't converge."),
    (Ending.stopped(:overflowed, 1.5), "Stopped at 1.500 s because the numbers overflowed."),
    (swaying_to(0.03), "No drift can exceed 30.00 mm"),
  )

  text = describe_run(run_with([0.01], ending), limit)
  expect text.starts_with("Scale 1: UNFINISHED, so it doesn't pass\n") and text.contains(reason)
}

test "a run that's still swaying says so, even if it passes or is already over the limit" {
  text = describe_run(run_with([each(0.01, 0.03)], swaying_to(0.015)), limit)
  expect text.ends_with("may not be final. No drift can exceed 15.00 mm from then on.\n")
}

test "a repeat gives its step after any subdividing, and before how it ended" {
  (ending, last_line) = each(
    (Ending.unsettled, "The drifts still depend on the time step"),
    (swaying_to(0.015), "Still swaying"),
    (Ending.stopped(:not_converged, 1.5), "Stopped at"),
  )

  lines = describe_run(Run { ..run_with([0.01], ending), divisor: 16, subdivided_steps: 3 }, limit)
    .lines()
  expect lines.size == 7 and lines[6].starts_with(last_line)
  expect lines[4..6] == ["Subdivided 3 steps.", "Run at 1/16 of the time step."]
}

expect millimeters(-1e-9) == "0.00"

test "the conclusion gives the first excess, and doubts it if a weaker run didn't finish" {
  stopped = run_with([0.0, 0.0], :stopped(:not_converged, 0.0), 1.0)
  first = run_with([0.03, 0.04], scale: 2.0)
  later = run_with([0.09, 0.05], scale: 3.0)
  found = "The limit is first exceeded at scale 2.\n"
  weakest = "The weakest is story 2, with a peak drift of 40.00 mm at scale 2.\n"
  expect conclude([first, later, Run { ..stopped, scale: 4.0 }], limit, is_refined: false)
    == "{found}{weakest}"
  expect conclude([stopped, first, later], limit, is_refined: false)
    == "{found}It may be exceeded sooner, as scale 1 didn't finish.\n{weakest}"
  expect conclude(
    [Run { ..first, ending: :stopped(:not_converged, 1.0) }],
    limit,
    is_refined: false,
  ) == "{found}The weakest so far is story 2, which had drifted 40.00 mm when that run stopped.\n"
}

test "with no excess, the conclusion is a pass only if every run finished" {
  runs = [run_with([0.01, 0.015]), run_with([0.012, 0.01], scale: 2.0)]
  expect conclude(runs, limit, is_refined: false) == """
    The limit isn't exceeded at any tested scale.
    The weakest is story 2, with a peak drift of 15.00 mm at scale 1.

    """
  expect conclude(
    runs + [run_with([0.0, 0.0], :stopped(:overflowed, 0.0), 3.0)],
    limit,
    is_refined: false,
  ) == "No verdict: the limit wasn't seen to be exceeded, but scale 3 didn't finish.\n"
}

test "a tie between runs that pass goes to the lowest story" {
  runs = [run_with([0.01, 0.015]), run_with([0.015, 0.01], scale: 2.0)]
  expect conclude(runs, limit, is_refined: false)
    .ends_with("The weakest is story 1, with a peak drift of 15.00 mm at scale 2.\n")
}

test "every story that collapsed in the last step says so, and sentences name the lowest" {
  var run = run_with([0.03, 0.011, 0.015], :stopped(:collapsed, 1.5), 2.0)
  for story in [1, 2] { add_p_delta(edit run, story, 0.01) }
  expect describe_run(run, limit) == """
    Scale 2: OVER THE LIMIT in stories 1, 2, 3
    Story  Peak drift (mm)  Permanent drift (mm)  Yielding (kJ)  Damping (kJ)
        1            30.00                  0.00           0.00          0.00
        2            11.00             collapsed           0.00          0.00
        3            15.00             collapsed           0.00          0.00
    Absorbed 0.00 kJ of the 0.00 kJ put in.
    Stopped at 1.500 s because story 2 collapsed. These figures only go that far.

    """
  expect conclude([run_with([0.0, 0.0, 0.0], :unsettled), run], limit, is_refined: false) == """
    The first collapse seen is at scale 2, in story 2.
    The limit is first exceeded at scale 2.
    It may be exceeded sooner, as scale 1 didn't finish.
    The weakest is story 2, which collapses at scale 2.

    """
}

test "a run that could still collapse promises no drift, even if it's already over the limit" {
  var run = run_with([each(0.01, 0.03), 0.0], :still_swaying(1.01))
  add_p_delta(edit run, each(0..2), 2.0)
  expect describe_run(run, limit).ends_with("may not be final. It could still collapse.\n")
}

// The limits are 50 and 20 mm.
const one_percent = Limit.share(1.0, [5.0, 2.0])

test "with a share of height, the table and the reach give shares" {
  expect describe_run(run_with([0.04, 0.01], swaying_to(0.015)), one_percent) == """
    Scale 1: passes
    Story  Peak drift (mm)  Peak drift (%)  Permanent drift (mm)  Yielding (kJ)  Damping (kJ)
        1            40.00            0.80                  0.00           0.00          0.00
        2            10.00            0.50                  0.00           0.00          0.00
    Absorbed 0.00 kJ of the 0.00 kJ put in.
    Still swaying long after the record, so these figures may not be final. No drift can exceed 0.75% from then on.

    """
}

// The bent story stands at 500 mm, and the others could only reach 15 mm.
test "the reach is that of the story that could go furthest, on any floor" {
  (given, figure) = each((limit, "515.00 mm"), (Limit.share(1.0, [5.0, 5.0, 5.0]), "10.30%"))
  var run = run_with([0.0, 0.0, 0.0], swaying_to(0.015))
  edit level = run.levels[each(0..3)]
  level.frame = level.frame.moved_by(-1.5).moved_by(1.0)
  expect describe_run(run, given).ends_with("No drift can exceed {figure} from then on.\n")
}

test "with a share of height, the conclusion picks the largest share and quotes it" {
  runs = [run_with([0.04, 0.01]), run_with([0.03, 0.018], scale: 2.0)]
  expect conclude(runs, one_percent, is_refined: false)
    .ends_with("The weakest is story 2, with a peak drift of 18.00 mm (0.90%) at scale 2.\n")
  expect conclude(
    [run_with([0.06, 0.03], :stopped(:not_converged, 1.0))],
    one_percent,
    is_refined: false,
  ).ends_with("so far is story 2, which had drifted 30.00 mm (1.50%) when that run stopped.\n")
}

// The limit is 20 mm, and so few drifts make ties common.
table Drift | mm: Int {
  small     | 10
  at_limit  | 20
  over      | 30
  far_over  | 40
}

// `fallen` is the lowest story that collapsed, or 0.
table Outcome     | fallen: Int {
  rested          | 0
  swaying_within  | 0
  swaying_beyond  | 0
  unsettled       | 0
  stopped         | 0
  could_collapse  | 0
  lower_collapsed | 1
  upper_collapsed | 2
  both_collapsed  | 1
}

// Words the conclusion from NOTES.md and README.md, with none of verdict.stet. The scales are 1, 2,
// 3 and so on. A limit in percent is 1% of stories that are 2 m and 4 m high.
fn model_conclusion(study: [([Drift; 2], Outcome)], in_percent: Bool, is_refined: Bool) -> Text {
  var opening = ""
  for index, (_, outcome) in reverse study {
    if outcome.fallen > 0 {
      opening = "The first collapse seen is at scale {index + 1}, in story {outcome.fallen}.\n"
    }
  }

  var unfinished = List<Text>(), weakest = (0, 0, 0)  // Its percent of its limit, story and scale.
  for index, (drifts, outcome) in study {
    scale = index + 1
    shares = [100 * drifts[0].mm / 20, 100 * drifts[1].mm / if in_percent { 40 } else { 20 }]
    share = shares.max() else panic("there are two stories")
    story = 1 + (shares.find(share) else panic("it's one of them"))
    drift = model_drift(drifts[story - 1], share, in_percent)
    if share > 100 or outcome.fallen > 0 {
      doubt = if unfinished.is_empty() {
        ""
      } else {
        "It may be exceeded sooner, as {model_doubt(unfinished)}.\n"
      }

      has_bottom = is_refined and scale > 1 and not unfinished.has("{scale - 1}")
      bottom = if has_bottom { "The building passes at scale {scale - 1}.\n" } else { "" }
      named = if outcome.fallen > 0 {
        "The weakest is story {outcome.fallen}, which collapses at scale {scale}.\n"
      } else if outcome == :stopped {
        "The weakest so far is story {story}, which had drifted {drift} when that run stopped.\n"
      } else {
        "The weakest is story {story}, with a peak drift of {drift} at scale {scale}.\n"
      }

      return "{opening}The limit is first exceeded at scale {scale}.\n{bottom}{doubt}{named}"
        + model_warning(outcome)
    }

    if outcome is :swaying_beyond | :unsettled | :stopped | :could_collapse {
      unfinished.push("{scale}")
    }

    if share > weakest.0 or (share == weakest.0 and story < weakest.1) {
      weakest = (share, story, scale)
    }
  }

  if not unfinished.is_empty() {
    return "No verdict: the limit wasn't seen to be exceeded, but {model_doubt(unfinished)}.\n"
  }

  (share, story, scale) = weakest
  drift = model_drift(study[scale - 1].0[story - 1], share, in_percent)
  "The limit isn't exceeded at any tested scale.\n"
    + "The weakest is story {story}, with a peak drift of {drift} at scale {scale}.\n"
    + model_warning(study[scale - 1].1)
}

fn model_drift(drift: Drift, share: Int, in_percent: Bool) -> Text {
  percent = " ({share / 100}.{(share % 100).zero_pad(2)}%)"
  "{drift.mm}.00 mm{if in_percent { percent } else { "" }}"
}

table model_warning(outcome: Outcome) -> Str {
  :swaying_within or :swaying_beyond or :unsettled => "That peak may not be final.\n"
  :could_collapse => "That peak may not be final.\n"
  else            => ""
}

fn model_doubt(scales: [Text]) -> Text {
  "scale{if scales.size > 1 { "s" } else { "" }} {scales.join(", ")} didn't finish"
}

fn runs_that_end_in(outcomes: [Outcome]) -> List<([Drift; 2], Outcome)> {
  var cases = List<([Drift; 2], Outcome)>()
  for lower in Drift.all {
    for upper in Drift.all {
      for outcome in outcomes { cases.push(([lower, upper], outcome)) }
    }
  }

  cases
}

test "the conclusion of every small study agrees with a plain model" {
  cases = runs_that_end_in([:rested, :swaying_within, :swaying_beyond, :unsettled, :stopped])
  for first in cases {
    for second in cases {
      for third in cases { expect_like_model([first, second, third], false) }
    }
  }
}

test "the conclusion of any two runs agrees with a plain model, with collapses and either limit" {
  in_percent = each(false, true)
  cases = runs_that_end_in(Outcome.all)
  for first in cases {
    for second in cases { expect_like_model([first, second], in_percent) }
  }
}

fn expect_like_model(study: [([Drift; 2], Outcome)], in_percent: Bool) {
  runs = List.filled_by(study.size, index => {
    (drifts, outcome) = study[index]
    ending: Ending = match outcome {
      :rested => :at_rest
      :swaying_within => swaying_to(0.02)
      :swaying_beyond => swaying_to(0.03)
      :unsettled => :unsettled
      :stopped => :stopped(:not_converged, 1.0)
      :could_collapse => swaying_to(0.05)
      :lower_collapsed | :upper_collapsed | :both_collapsed => :stopped(:collapsed, 1.0)
    }

    var run = run_with(drifts.map(drift => F64(drift.mm) / 1000.0), ending, F64(index + 1))
    if outcome == :could_collapse { add_p_delta(edit run, 1, 0.045) }
    if outcome is :lower_collapsed | :both_collapsed { add_p_delta(edit run, 0, 0.005) }
    if outcome is :upper_collapsed | :both_collapsed { add_p_delta(edit run, 1, 0.005) }
    run
  })

  given = if in_percent { Limit.share(1.0, [2.0, 4.0]) } else { limit }
  for is_refined in [false, true] {
    expect conclude(runs, given, is_refined) == model_conclusion(study, in_percent, is_refined)
  }
}
