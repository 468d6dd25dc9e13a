// Words the results for a person to read.
import unicode
import ./building { Story }
import ./drift_limit { Figure, Limit, Unit, in_millimeters }
import ./ending { Stop }
import ./frame { Frame }
import ./plan { Plan }
import ./shaking { Run }
import ./verdict

const max_places = 6

type Places = Int where 2 <= it <= max_places

// How a unit is written in a column's heading, after a drift, and after the limit.
data UnitWords { heading: Str, after_drift: Str, after_limit: Str }

table words_for(unit: Unit) -> UnitWords {
  :millimeters => UnitWords { heading: "mm", after_drift: " mm", after_limit: " mm" }
  :percent     => UnitWords { heading: "%", after_drift: "%", after_limit: "% of story height" }
}

pub fn describe_study(plan: Plan, runs: [Run], limit: Limit, is_refined: Bool) -> Text {
  var sections: List<Text> = [describe_periods(plan.periods)]
  if building.has_p_delta(plan.stories) { sections.push(describe_p_delta(plan.stories)) }
  sections.push(describe_inputs(plan, limit))
  for run in runs { sections.push(describe_run(run, limit)) }
  sections.push(conclude(runs, limit, is_refined))
  sections.join("\n")
}

fn describe_inputs(plan: Plan, limit: Limit) -> Text {
  record = plan.record
  duration = two_places(record.duration())
  peak = record.peak_in_g().to_fixed(3)
  given = limit.as_given()

  """
    Record: {record.samples.size} samples over {duration} s, with a peak of {peak} g at scale 1
    Time step: at most {(1000.0 * plan.time_step).to_fixed(4)} ms
    Drift limit: {digits_of(given, limit)}{words_for(given.unit).after_limit}

    """
}

// Every column is aligned to the right, as numbers are.
fn format_table(rows: [List<Text>]) -> Text {
  unicode.format_table(rows, List.filled(rows[0].size, unicode.Align.right))
}

fn describe_periods(periods: [F64]) -> Text {
  var rows: List<List<Text>> = [["Mode", "Period (s)"]]
  for index, period in periods { rows.push(["{index + 1}", period.to_fixed(4)]) }
  "Natural periods\n{format_table(rows)}"
}

fn describe_p_delta(stories: [Story]) -> Text {
  var rows: List<List<Text>> = [["Story", "Stability ratio", "Collapse drift (mm)"]]
  for index, story in stories {
    upright = Frame(story)
    rows.push([
      "{index + 1}",
      upright.stability_ratio().to_fixed(4),
      millimeters(upright.collapse_drift()),
    ])
  }

  "P-delta\n{format_table(rows)}"
}

// Rounding first keeps a tiny negative number from being shown as -0.00.
fn rounded(value: F64, places: Places) -> Text { value.round_to(places).to_fixed(places) }

fn two_places(value: F64) -> Text { rounded(value, 2) }

fn millimeters(meters: F64) -> Text { two_places(in_millimeters(meters).amount) }

// Returns the fewest decimals that give the limit exactly, or else the most.
fn places_of(limit: Limit) -> Places {
  given = limit.as_given().amount
  for places in 2..max_places {
    if given.round_to(places) == given { return places }
  }

  max_places
}

// A figure in the limit's unit is judged against it, and so has its decimals.
fn digits_of(figure: Figure, limit: Limit) -> Text {
  rounded(figure.amount, if figure.unit == limit.as_given().unit { places_of(limit) } else { 2 })
}

fn describe_drift(figure: Figure, limit: Limit) -> Text {
  digits_of(figure, limit) + words_for(figure.unit).after_drift
}

// A story's peak is shown in millimeters, and then in the limit's unit if that's another.
fn peak_figures(run: Run, story: Int, limit: Limit) -> List<Figure> {
  peak = run.levels[story].peak_drift
  judged = limit.figure_for(story, peak)
  if judged.unit == :millimeters { [judged] } else { [in_millimeters(peak), judged] }
}

fn describe_stories(run: Run, limit: Limit) -> Text {
  var heading: List<Text> = ["Story"]
  for peak in peak_figures(run, 0, limit) {
    heading.push("Peak drift ({words_for(peak.unit).heading})")
  }

  var rows: List<List<Text>> = [heading + ["Permanent drift (mm)", "Yielding (kJ)", "Damping (kJ)"]]
  for story, level in run.levels {
    var row: List<Text> = ["{story + 1}"]
    for peak in peak_figures(run, story, limit) { row.push(digits_of(peak, limit)) }
    row.push(
      if level.has_collapsed() { "collapsed" } else { millimeters(level.frame.permanent_drift()) }
    )
    rows.push(row + [two_places(level.yielding_energy), two_places(level.damping_energy)])
  }

  format_table(rows)
}

fn describe_run(run: Run, limit: Limit) -> Text {
  var text = "Scale {run.scale}: {describe_verdict(run, limit)}\n{describe_stories(run, limit)}"
  absorbed = run.levels.sum(level => level.yielding_energy + level.damping_energy)
  text.add("Absorbed {two_places(absorbed)} kJ of the {two_places(run.input_energy)} kJ put in.\n")
  if run.subdivided_steps > 0 {
    text.add("Subdivided {run.subdivided_steps.with_noun("step", "steps")}.\n")
  }

  if run.divisor > 1 { text.add("Run at 1/{run.divisor} of the time step.\n") }
  text + describe_ending(run, limit)
}

fn describe_verdict(run: Run, limit: Limit) -> Text {
  match verdict.judge(run, limit) {
    :passes => "passes"
    :unfinished => "UNFINISHED, so it doesn't pass"
    :exceeds => {
      numbers = verdict.stories_over_limit(run, limit).map(story => "{story + 1}")
      "OVER THE LIMIT in {if numbers.size == 1 { "story" } else { "stories" }} {numbers.join(", ")}"
    }
  }
}

fn describe_ending(run: Run, limit: Limit) -> Text {
  match run.ending {
    :at_rest => ""
    :still_swaying(energy) =>
      "Still swaying long after the record, so these figures may not be final."
        + " {describe_reach(run, energy, limit)}\n"
    :unsettled => "The drifts still depend on the time step, so these figures may not be final.\n"
    :stopped(cause, time) => describe_stop(run, cause, time)
  }
}

fn collapsed_story(run: Run) -> Int {
  verdict.lowest_collapsed(run) else panic("only a story's collapse ends a run that way")
}

fn describe_reach(run: Run, energy: F64, limit: Limit) -> Text {
  // The figure that's printed is the one that covers every story.
  claim result == match verdict.furthest_reach(run, energy, limit) {
    none => "It could still collapse."
    some(furthest) => "No drift can exceed {describe_drift(furthest, limit)} from then on."
  }

  furthest = verdict.furthest_reach(run, energy, limit) else return "It could still collapse."
  "No drift can exceed {describe_drift(furthest, limit)} from then on."
}

fn describe_stop(run: Run, cause: Stop, time: F64) -> Text {
  reason: Text = match cause {
    :not_converged => "a step wouldn't converge"
    :overflowed => "the numbers overflowed"
    :collapsed => "story {collapsed_story(run) + 1} collapsed"
  }

  "Stopped at {time.to_fixed(3)} s because {reason}. These figures only go that far.\n"
}

// The runs are in order of increasing scale, and there's at least one.
fn conclude(runs: [Run], limit: Limit, is_refined: Bool) -> Text {
  // Only describe_weakest quotes a peak, and if that may not be final, the warning comes last.
  claim never uses rounded except [describe_weakest]
  claim every describe_weakest(run, _) returned _ {
    if run.ending is :unsettled | :still_swaying(_) {
      result.ends_with("That peak may not be final.\n")
    }
  }

  // Only a run that passes is said to, and only with --refine.
  claim before describe_pass(run) { is_refined and verdict.judge(run, limit) == :passes }

  if verdict.first_exceeding(runs, limit) is some(first) {
    conclude_exceeded(runs, first, limit, is_refined)
  } else if verdict.judge_all(runs, limit) == :unfinished {
    conclude_unfinished(runs, limit)
  } else {
    conclude_passed(runs, limit)
  }
}

fn conclude_exceeded(runs: [Run], first: Int, limit: Limit, is_refined: Bool) -> Text {
  var text = describe_first_collapse(runs)
  text.add("The limit is first exceeded at scale {runs[first].scale}.\n")

  // The bottom of the gap didn't exceed the limit, but it may not have finished.
  if is_refined and first > 0 and verdict.judge(runs[first - 1], limit) == :passes {
    text.add(describe_pass(runs[first - 1]))
  }

  if verdict.judge_all(runs[..first], limit) == :unfinished {
    text.add("It may be exceeded sooner, as {describe_unfinished(runs[..first], limit)}.\n")
  }

  text + describe_weakest(runs[first], limit)
}

fn conclude_unfinished(runs: [Run], limit: Limit) -> Text {
  "No verdict: the limit wasn't seen to be exceeded, but {describe_unfinished(runs, limit)}.\n"
}

fn conclude_passed(runs: [Run], limit: Limit) -> Text {
  closest = runs[verdict.closest_run(runs, limit)]
  "The limit isn't exceeded at any tested scale.\n{describe_weakest(closest, limit)}"
}

fn describe_pass(run: Run) -> Text { "The building passes at scale {run.scale}.\n" }

fn describe_first_collapse(runs: [Run]) -> Text {
  for run in runs {
    if verdict.lowest_collapsed(run) is some(story) {
      return "The first collapse seen is at scale {run.scale}, in story {story + 1}.\n"
    }
  }

  ""
}

fn describe_unfinished(runs: [Run], limit: Limit) -> Text {
  scales = runs.filter(run => verdict.judge(run, limit) == :unfinished).map(run => "{run.scale}")
  "{if scales.size == 1 { "scale" } else { "scales" }} {scales.join(", ")} didn't finish"
}

fn describe_weakest(run: Run, limit: Limit) -> Text {
  if run.ending is :stopped(:collapsed, _) {
    return "The weakest is story {collapsed_story(run) + 1}, which collapses at scale {run.scale}.\n"
  }

  story = verdict.weakest_story(run, limit)
  peaks = peak_figures(run, story, limit)
  var drift = describe_drift(peaks[0], limit)
  for other in peaks[1..] { drift.add(" ({describe_drift(other, limit)})") }
  if run.ending is :stopped(_, _) {
    return "The weakest so far is story {story + 1},"
      + " which had drifted {drift} when that run stopped.\n"
  }

  text = "The weakest is story {story + 1}, with a peak drift of {drift} at scale {run.scale}.\n"
  if run.ending is :at_rest { text } else { text + "That peak may not be final.\n" }
}
