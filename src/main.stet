import cli
import io
import parallel
import system
import ./building { Positive }
import ./drift_limit { Limit }
import ./record
import ./report
import ./scales { Scales }
import ./shaking { Plan, Solver }
import ./step_check { checked_run, is_confirmed }
import ./verdict { Verdict }

// Shakes a stack of floors with a ground motion record, harder and harder, and finds the weakest
// story. Exits with 0 if every run passes, 1 if the limit is exceeded, 2 for bad input, or 3 if a
// run didn't finish.
data Options {
  building: cli.File,  // CSV of story,mass_t,stiffness_kN/m,strength_kN,damping_kNs/m
  record: cli.File,  // CSV of time_s, and acceleration_g or acceleration_m/s2
  limit_mm: Positive,  // the most that any story may drift
  scales: Scales = Scales.standard(),  // increasing factors on the record
  max_step: Positive?,  // shorten the time step to this
  max_iterations: shaking.Iterations = shaking.default_iterations,  // before a step is halved
  max_halvings: shaking.Halvings = shaking.default_halvings,  // of one step, before the run ends
}

Options is cli.Cli {
  building as "BUILDING"
  record as "RECORD"
  limit_mm as "--limit-mm MM"
  scales as "--scales LIST"
  max_step as "--max-step SECONDS"
}

const bad_input_code = 2
const lost_output_code = 4

table exit_code(overall: Verdict) -> u8 {
  :passes     => 0
  :exceeds    => 1
  :unfinished => 3
}

data BadInput { message: Text }

fn read_text(file: cli.File) -> Text {
  io.read_text(file.path()) catch e { fail BadInput { message: e.unquoted() } }
}

fn read_plan(options: Options) -> Plan {
  // The plan is made from what the two files were read as, and from the options as they were given.
  claim if succeeds {
    any Plan.new(stories, ground_motion, solver) returned plan {
      identical(result, plan)
        and any building.parse(_) returned parsed { identical(parsed, stories) }
        and any record.parse(_) returned parsed { identical(parsed, ground_motion) }
        and identical(solver.max_step, options.max_step)
        and solver.max_iterations == options.max_iterations
        and solver.max_halvings == options.max_halvings
    }
  }

  building_text = read_text(options.building)
  stories = building.parse(building_text) catch e {
    fail BadInput { message: "{options.building}: {e}" }
  }

  record_text = read_text(options.record)
  ground_motion = record.parse(record_text) catch e {
    fail BadInput { message: "{options.record}: {e}" }
  }

  Options { max_step, max_iterations, max_halvings, .. } = options
  Plan(stories, ground_motion, Solver { max_step, max_iterations, max_halvings }) catch e {
    fail BadInput { message: "{e}" }
  }
}

// The code and the report are those of every scale that was asked for, against the limit that was
// given. This works them out afresh, so that it shares no variable with main.
spec fn is_outcome(code: u8, options: Options, plan: Plan) -> Bool {
  limit = Limit.length(options.limit_mm / 1000.0)
  runs = options.scales.factors.map(scale => checked_run(plan, scale))
  is_exceeded = any run in runs { verdict.judge(run, limit) == :exceeds }
  is_passed = every run in runs { verdict.judge(run, limit) == :passes }
  code == (if is_exceeded { 1 } else if is_passed { 0 } else { 3 })
    and io.printed() == report.describe_study(plan, runs, limit).bytes
}

fn main() -> u8 {
  // No run is reported as passing, or as having finished, on the word of one time step.
  claim before report.describe_study(plan, runs, limit) {
    every run in runs {
      if verdict.judge(run, limit) == :passes or run.ending is :at_rest | :still_swaying(_) {
        is_confirmed(run, plan)
      }
    }
  }

  // Once there are inputs to judge, only a pass exits with 0.
  claim if result == 0 {
    after read_plan(_) returned _ { verdict.judge_all returned :passes }
  }

  claim cli.read<Options> failed _ or any cli.read<Options> returned options {
    (result == 2 and read_plan(options) failed _)
      or (result == 4 and io.write_stdout failed _)
      or any read_plan(given) returned plan {
        identical(given, options) and is_outcome(result, options, plan)
      }
  }

  options = cli.read<Options>("sway") catch e { return cli.report(e) }
  plan = read_plan(options) catch e {
    return io.report(bad_input_code, "sway: {system.unquoted_line(e.message)}")
  }

  limit = Limit.length(options.limit_mm / 1000.0)
  runs = parallel.map(options.scales.factors, scale => checked_run(plan, scale))
  io.write_stdout(report.describe_study(plan, runs, limit)) catch e {
    return io.report(lost_output_code, "sway: the output was lost: {e}")
  }

  exit_code(verdict.judge_all(runs, limit))
}
