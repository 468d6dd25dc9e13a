// The command: reads a study, runs it at each scale, and prints the report.
import cli
import io
import parallel
import system
import ./options { Options }
import ./refine { close_in }
import ./report
import ./step_check { checked_run, is_confirmed }
import ./study { Study, read_study }
import ./verdict { Verdict }

const bad_input_code = 2
const lost_output_code = 4

table exit_code(overall: Verdict) -> u8 {
  :passes     => 0
  :exceeds    => 1
  :unfinished => 3
}

// The code and the report are those of every scale that was asked for, against the limit that was
// given, and --refine only adds runs to the report. This works them out afresh, so that it shares
// no variable with main.
spec fn is_outcome(code: u8, options: Options, study: Study) -> Bool {
  Study { plan, limit } = study
  runs = options.scales.factors.map(scale => checked_run(plan, scale))
  is_exceeded = any run in runs { verdict.judge(run, limit) == :exceeds }
  is_passed = every run in runs { verdict.judge(run, limit) == :passes }
  reported = if options.refine { close_in(plan, runs, limit) } else { runs }
  code == (if is_exceeded { 1 } else if is_passed { 0 } else { 3 })
    and io.printed() == report.describe_study(plan, reported, limit, options.refine).bytes
}

fn main() -> u8 {
  // No run is reported as passing, or as having finished, on the word of one time step. `judge`
  // claims that only a complete run can pass.
  claim before report.describe_study(plan, runs, _, _) {
    every run in runs {
      if run.ending.is_complete() { is_confirmed(run, plan) }
    }
  }

  // Once there are inputs to judge, only a pass exits with 0.
  claim if result == 0 {
    after read_study(_) returned _ { verdict.judge_all returned :passes }
  }

  claim cli.read<Options> failed _ or any cli.read<Options> returned options {
    (result == 2 and read_study(options) failed _)
      or (result == 4 and io.write_stdout failed _)
      or any read_study(given) returned study {
        identical(given, options) and is_outcome(result, options, study)
      }
  }

  options = cli.read<Options>("sway", reject_repeats: true) catch e { return cli.report(e) }
  Study { plan, limit } = read_study(options) catch e {
    return io.report(bad_input_code, "sway: {system.unquoted_line(e.message)}")
  }

  var runs = parallel.map(options.scales.factors, scale => checked_run(plan, scale))
  if options.refine { runs = close_in(plan, runs, limit) }
  io.write_stdout(report.describe_study(plan, runs, limit, options.refine)) catch e {
    return io.report(lost_output_code, "sway: the output was lost: {e}")
  }

  exit_code(verdict.judge_all(runs, limit))
}
