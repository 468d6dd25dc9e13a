// Reads the files that the options name, and makes from them all that a study needs.
import cli
import io
import ./building { Building }
import ./drift_limit { Limit }
import ./options { Options }
import ./plan { Plan, Solver }
import ./quantities { Positive }
import ./record

pub data Study { plan: Plan, limit: Limit }

pub data BadInput { message: Text }

pub fn read_study(options: Options) -> Study {
  // The plan is made from what the two files were read as, and from the options as they were given.
  claim if succeeds {
    any Plan.new(stories, ground_motion, solver) returned plan {
      identical(result.plan, plan)
        and any read_building(given) returned parsed {
          identical(given, options) and identical(parsed.stories, stories)
        }
        and any record.parse(_) returned parsed { identical(parsed, ground_motion) }
        and identical(solver.max_step, options.max_step)
        and solver.max_iterations == options.max_iterations
        and solver.max_halvings == options.max_halvings
    }
  }

  // The limit is the one that was given, and a share is of the heights that were read.
  claim if succeeds {
    match result.limit {
      :length(mm) => options.limit_mm == mm
      :share(percent, heights) => options.limit_percent == percent
        and any read_building(given) returned parsed {
          identical(given, options) and parsed.heights is some(found) and identical(found, heights)
        }
    }
  }

  BuildingFile { stories, heights } = read_building(options)
  record_text = read_text(options.record)
  ground_motion = record.parse(record_text) catch e {
    fail BadInput { message: "{options.record}: {e}" }
  }

  Options { max_step, max_iterations, max_halvings, .. } = options
  plan = Plan(stories, ground_motion, Solver { max_step, max_iterations, max_halvings }) catch e {
    fail BadInput { message: "{e}" }
  }

  limit: Limit = if options.limit_percent is some(percent) {
    :share(percent, heights else panic("a limit in percent has the heights read"))
  } else {
    :length(options.limit_mm else panic("Options has one of the limits"))
  }

  Study { plan, limit }
}

data BuildingFile {
  stories: Building,
  heights: List<Positive>?,  // They're only read if an option needs them.
}

fn read_building(options: Options) -> BuildingFile {
  // The stories have P-delta just when that was asked for.
  claim if succeeds {
    any building.parse(_) returned parsed {
      if options.p_delta {
        result.heights is some(heights)
          and identical(result.stories, building.with_p_delta(parsed, heights))
      } else {
        identical(result.stories, parsed)
      }
    }
  }

  claim if succeeds and (options.p_delta or options.limit_percent is not none) {
    any building.parse_heights(_) returned parsed {
      result.heights is some(heights) and identical(parsed, heights)
    }
  }

  text = read_text(options.building)
  needs_heights = options.p_delta or options.limit_percent is not none
  {
    if not needs_heights {
      return BuildingFile { stories: building.parse(text), heights: none }
    }

    // The heights come first, so that a row that leaves one off is refused by that column's name.
    heights = building.parse_heights(text)
    var stories = building.parse(text)
    if options.p_delta { stories = building.with_p_delta(stories, heights) }
    BuildingFile { stories, heights }
  } catch e {
    fail BadInput { message: "{options.building}: {e}" }
  }
}

fn read_text(file: cli.File) -> Text {
  io.read_text(file.path()) catch e { fail BadInput { message: e.unquoted() } }
}
