import cli
import io
import system
import ./building
import ./periods
import ./report

// Shakes a stack of floors with a ground motion record, and finds the weakest story.
data Options { building: cli.File }

Options is cli.Cli { building as "BUILDING" }

data BadInput { message: Text }

fn read_text(file: cli.File) -> Text {
  io.read_text(file.path()) catch e { fail BadInput { message: e.unquoted() } }
}

fn analyze(options: Options) -> Text {
  building_text = read_text(options.building)
  stories = building.parse(building_text) catch e {
    fail BadInput { message: "{options.building}: {e}" }
  }

  natural_periods = periods.natural_periods(stories) catch e {
    fail BadInput { message: "{options.building}: {e}" }
  }

  report.describe_periods(natural_periods)
}

fn main() -> u8 {
  options = cli.read<Options>("sway") catch e { return cli.report(e) }
  output = analyze(options) catch e {
    return io.report(2, "sway: {system.unquoted_line(e.message)}")
  }

  io.write_stdout(output) catch e { return io.report(4, "sway: the output was lost: {e}") }
  0
}
