import cli
import io
import parallel
import system
import ./building { Building }
import ./drift_limit { Limit }
import ./record
import ./refine { close_in, max_scale }
import ./report
import ./scales { Scales }
import ./shaking { Plan, Solver }
import ./step_check { checked_run, is_confirmed }
import ./verdict { Verdict }
import ./quantities { Positive }

// Shakes a stack of floors with a ground motion record, harder and harder, and finds the weakest
// story. Exits with 0 if every run passes, 1 if the limit is exceeded, 2 for bad input, or 3 if a
// run didn't finish.
data Options {
  building: cli.File,  // CSV of story,mass_t,stiffness_kN/m,strength_kN,damping_kNs/m,height_m
  record: cli.File,  // CSV of time_s, and acceleration_g or acceleration_m/s2
  limit_mm: Positive?,  // the most that any story may drift
  limit_percent: Positive?,  // or the most as a share of its own height_m
  p_delta: Bool,  // let weight push a leaning story further, which needs height_m
  scales: Scales = Scales.standard(),  // increasing factors on the record
  refine: Bool,  // close in on the first scale that exceeds the limit, in steps of 0.01
  max_step: Positive?,  // shorten the time step to this
  max_iterations: shaking.Iterations = shaking.default_iterations,  // before a step is halved
  max_halvings: shaking.Halvings = shaking.default_halvings,  // of one step, before the run ends
}
  where (limit_mm is none) != (limit_percent is none),
    "exactly one of --limit-mm and --limit-percent is required",
    not refine or scales.factors.all(scale => scale <= max_scale),
    "with --refine, no scale may be above 1000"

Options is cli.Cli {
  building as "BUILDING"
  record as "RECORD"
  limit_mm as "--limit-mm MM"
  limit_percent as "--limit-percent P"
  scales as "--scales LIST"
  max_step as "--max-step SECONDS"
}

const bad_input_code = 2
const lost_output_code = 4

table exit_code(overall: Verdict) -> u8 {
  :passes     => 0
  :exceeds    => 1
  :unfinished => 3
}

data BadInput { message: Text }

fn read_text(file: cli.File) -> Text {
  io.read_text(file.path()) catch e { fail BadInput { message: e.unquoted() } }
}

data Study { plan: Plan, limit: Limit }

// Returns the stories and their heights, which are only read if an option needs them.
fn read_building(options: Options) -> (Building, List<Positive>) {
  // The stories are under their weight just when that was asked for.
  claim if succeeds {
    any building.parse(_) returned parsed {
      if options.p_delta {
        identical(result.0, building.under_weight(parsed, result.1))
      } else {
        identical(result.0, parsed)
      }
    }
  }

  claim if succeeds and (options.p_delta or options.limit_percent is not none) {
    any building.parse_heights(_) returned parsed { identical(parsed, result.1) }
  }

  text = read_text(options.building)
  needs_heights = options.p_delta or options.limit_percent is not none
  {
    heights = if needs_heights { building.parse_heights(text) } else { [] }
    stories = building.parse(text)
    (if options.p_delta { building.under_weight(stories, heights) } else { stories }, heights)
  } catch e {
    fail BadInput { message: "{options.building}: {e}" }
  }
}

fn read_study(options: Options) -> Study {
  // The plan is made from what the two files were read as, and from the options as they were given.
  claim if succeeds {
    any Plan.new(stories, ground_motion, solver) returned plan {
      identical(result.plan, plan)
        and any read_building(given) returned parsed {
          identical(given, options) and identical(parsed.0, stories)
        }
        and any record.parse(_) returned parsed { identical(parsed, ground_motion) }
        and identical(solver.max_step, options.max_step)
        and solver.max_iterations == options.max_iterations
        and solver.max_halvings == options.max_halvings
    }
  }

  // The limit is the one that was given, and a share is of the heights that were read.
  claim if succeeds {
    match result.limit {
      :length(mm) => options.limit_mm == mm
      :share(percent, heights) => options.limit_percent == percent
        and any read_building(given) returned parsed {
          identical(given, options) and identical(parsed.1, heights)
        }
    }
  }

  (stories, heights) = read_building(options)
  record_text = read_text(options.record)
  ground_motion = record.parse(record_text) catch e {
    fail BadInput { message: "{options.record}: {e}" }
  }

  Options { max_step, max_iterations, max_halvings, .. } = options
  plan = Plan(stories, ground_motion, Solver { max_step, max_iterations, max_halvings }) catch e {
    fail BadInput { message: "{e}" }
  }

  limit: Limit = if options.limit_percent is some(percent) {
    :share(percent, heights)
  } else {
    :length(options.limit_mm else panic("Options has one of the limits"))
  }

  Study { plan, limit }
}

// The code and the report are those of every scale that was asked for, against the limit that was
// given, and --refine only adds runs to the report. This works them out afresh, so that it shares
// no variable with main.
spec fn is_outcome(code: u8, options: Options, study: Study) -> Bool {
  Study { plan, limit } = study
  runs = options.scales.factors.map(scale => checked_run(plan, scale))
  is_exceeded = any run in runs { verdict.judge(run, limit) == :exceeds }
  is_passed = every run in runs { verdict.judge(run, limit) == :passes }
  reported = if options.refine { close_in(plan, runs, limit) } else { runs }
  code == (if is_exceeded { 1 } else if is_passed { 0 } else { 3 })
    and io.printed() == report.describe_study(plan, reported, limit, options.refine).bytes
}

fn main() -> u8 {
  // No run is reported as passing, or as having finished, on the word of one time step. `judge`
  // claims that only these two endings can pass.
  claim before report.describe_study(plan, runs, _, _) {
    every run in runs {
      if run.ending is :at_rest | :still_swaying(_) { is_confirmed(run, plan) }
    }
  }

  // Once there are inputs to judge, only a pass exits with 0.
  claim if result == 0 {
    after read_study(_) returned _ { verdict.judge_all returned :passes }
  }

  claim cli.read<Options> failed _ or any cli.read<Options> returned options {
    (result == 2 and read_study(options) failed _)
      or (result == 4 and io.write_stdout failed _)
      or any read_study(given) returned study {
        identical(given, options) and is_outcome(result, options, study)
      }
  }

  options = cli.read<Options>("sway", reject_repeats: true) catch e { return cli.report(e) }
  Study { plan, limit } = read_study(options) catch e {
    return io.report(bad_input_code, "sway: {system.unquoted_line(e.message)}")
  }

  var runs = parallel.map(options.scales.factors, scale => checked_run(plan, scale))
  if options.refine { runs = close_in(plan, runs, limit) }
  io.write_stdout(report.describe_study(plan, runs, limit, options.refine)) catch e {
    return io.report(lost_output_code, "sway: the output was lost: {e}")
  }

  exit_code(verdict.judge_all(runs, limit))
}
