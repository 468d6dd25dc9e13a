// How a run ended.

// What can keep a run from going on past a step.
pub type Stop = not_converged | overflowed | collapsed

pub type Ending =
  | at_rest
  | still_swaying(energy: F64)  // The energy that's left limits how far each story can yet drift.
  | unsettled                   // It ran to its end, but its peaks still depend on the time step.
  | stopped(cause: Stop, time: F64)

// A complete run went through the record and the free sway, and hasn't been found to depend on the
// time step. Only such a run can pass, or confirm another.
pub fn Ending.is_complete(self) -> Bool {
  claim result == (self is :at_rest | :still_swaying(_))

  match self {
    :at_rest | :still_swaying(_) => true
    :unsettled | :stopped(_, _) => false
  }
}
