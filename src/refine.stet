// Closes in on the scale that first exceeds the limit, in hundredths.

pub const max_scale = 1000.0

// Dividing gives the very number that --scales would read, and multiplying by 0.01 doesn't.
fn hundredths(count: Int) -> F64 { F64(count) / 100.0 }

// Returns the middle multiple of 0.01 that's strictly inside a gap, or the lower of two.
fn middle_of(bottom: F64, top: F64) -> F64? {
  require 0.0 <= bottom <= max_scale, 0.0 <= top <= max_scale

  // 100 × 0.29 comes out just below 29, so each end is compared with its nearest multiple.
  near_bottom = nearest_hundredth(bottom)
  near_top = nearest_hundredth(top)
  lowest = if hundredths(near_bottom) > bottom { near_bottom } else { near_bottom + 1 }
  highest = if hundredths(near_top) < top { near_top } else { near_top - 1 }
  if lowest <= highest { hundredths((lowest + highest) / 2) } else { none }
}

fn nearest_hundredth(scale: F64) -> Int {
  (100.0 * scale).round().to_int() else panic("no scale is above max_scale")
}
