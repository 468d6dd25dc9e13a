// Returns a number of thousandths as it would be read from the command line.
fn typed(thousandths: Int) -> F64 {
  "{thousandths / 1000}.{(thousandths % 1000).zero_pad(3)}".to_float() else panic("it's a number")
}

// Lists the multiples of 0.01 inside a gap, all in thousandths, and picks the middle one.
fn model_middle(bottom: Int, top: Int) -> Int? {
  var inside = List<Int>()
  for scale in bottom + 1..top {
    if scale % 10 == 0 { inside.push(scale) }
  }

  if inside.is_empty() { none } else { inside[(inside.size - 1) / 2] }
}

test "the middle of a narrow gap is that of a plain list, wherever its ends are" {
  start = each(0, 999_000)
  for bottom in start..start + 1000 {
    for top in bottom + 1..=min(bottom + 60, 1_000_000) {
      expect middle_of(typed(bottom), typed(top)) == model_middle(bottom, top).map(typed)
    }
  }
}

test "every multiple is found as it would be typed, and is never inside a gap that it ends" {
  for count in 1..100_000 {
    (below, scale, above) = (typed(10 * count - 10), typed(10 * count), typed(10 * count + 10))
    expect middle_of(below, above) == scale
    expect middle_of(below, scale) is none and middle_of(scale, above) is none

    // These are the closest numbers on either side.
    expect middle_of(F64.from_bits(scale.bits() - 1), F64.from_bits(scale.bits() + 1)) == scale
  }
}

expect middle_of(0.0, 1000.0) == 500.0
expect middle_of(0.0, 1e-300) is none
