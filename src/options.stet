// The command line. The comments on `Options` and its fields are the text of --help.
import cli
import ./plan
import ./quantities { Positive }
import ./refine { max_scale }
import ./scales { Scales }

// Shakes a stack of floors with a ground motion record, harder and harder, and finds the weakest
// story. Exits with 0 if every run passes, 1 if the limit is exceeded, 2 for bad input, or 3 if a
// run didn't finish.
pub data Options {
  building: cli.File,  // CSV of story,mass_t,stiffness_kN/m,strength_kN,damping_kNs/m,height_m
  record: cli.File,  // CSV of time_s, and acceleration_g or acceleration_m/s2
  limit_mm: Positive?,  // the most that any story may drift
  limit_percent: Positive?,  // or the most as a share of its own height_m
  p_delta: Bool,  // let weight push a leaning story further, which needs height_m
  scales: Scales = Scales.standard(),  // increasing factors on the record
  refine: Bool,  // close in on the first scale that exceeds the limit, in steps of 0.01
  max_step: Positive?,  // shorten the time step to this
  max_iterations: plan.Iterations = plan.default_iterations,  // before a step is halved
  max_halvings: plan.Halvings = plan.default_halvings,  // of one step, before the run ends
}
  where (limit_mm is none) != (limit_percent is none),
    "exactly one of --limit-mm and --limit-percent is required",
    not refine or scales.factors.all(scale => scale <= max_scale),
    "with --refine, no scale may be above 1000"

pub Options is cli.Cli {
  building as "BUILDING"
  record as "RECORD"
  limit_mm as "--limit-mm MM"
  limit_percent as "--limit-percent P"
  scales as "--scales LIST"
  max_step as "--max-step SECONDS"
}
