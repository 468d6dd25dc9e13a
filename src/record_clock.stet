// Keeps a run's time, on the same clock as its record. A short step is rounded the same way each
// time that it's added to a large time, such as a Unix time, so a plain sum of steps would stray.

// A smaller error is left alone. Times are shown to the millisecond, so correcting it could only
// tip one that's halfway between two.
const negligible_error_seconds = 1e-7

pub type RecordClock {
  pub readonly time: F64,
  rounding_error: F64 = 0.0,  // What rounding has left out of `time` so far.
}

pub fn RecordClock.new(start: F64) -> RecordClock { RecordClock { time: start } }

pub fn RecordClock.advance(edit self, duration: F64) {
  is_accurate = @rounding_error.abs() < negligible_error_seconds
  later = @time + if is_accurate { duration } else { duration + @rounding_error }
  @rounding_error += duration - (later - @time)
  @time = later
}
