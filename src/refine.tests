import ./building
import ./plan { Solver }
import ./record
import ./samples { sample_file }

// Returns a number of thousandths as it would be read from the command line.
fn typed(thousandths: Int) -> F64 {
  "{thousandths / 1000}.{(thousandths % 1000).zero_pad(3)}".to_float() else panic("it's a number")
}

// Lists the multiples of 0.01 inside a gap, all in thousandths, and picks the middle one.
fn model_middle(bottom: Int, top: Int) -> Int? {
  var inside = List<Int>()
  for scale in bottom + 1..top {
    if scale % 10 == 0 { inside.push(scale) }
  }

  if inside.is_empty() { none } else { inside[(inside.size - 1) / 2] }
}

test "the middle of a narrow gap is that of a plain list, wherever its ends are" {
  start = each(0, 999_000)
  for bottom in start..start + 1000 {
    for top in bottom + 1..=min(bottom + 60, 1_000_000) {
      expect middle_of(typed(bottom), typed(top)) == model_middle(bottom, top).map(typed)
    }
  }
}

test "every multiple is found as it would be typed, and is never inside a gap that it ends" {
  for count in 1..100_000 {
    (below, scale, above) = (typed(10 * count - 10), typed(10 * count), typed(10 * count + 10))
    expect middle_of(below, above) == scale
    expect middle_of(below, scale) is none and middle_of(scale, above) is none

    // These are the closest numbers on either side.
    expect middle_of(F64.from_bits(scale.bits() - 1), F64.from_bits(scale.bits() + 1)) == scale
  }
}

expect middle_of(0.0, 1000.0) == 500.0
expect middle_of(0.0, 1e-300) is none

// Follows the steps in NOTES.md, and returns every scale that was run, in thousandths.
fn model_scales(given: [Int], exceeds: fn(Int) -> Bool) -> List<Int> {
  var scales = copy given
  first = given.find_where(scale => exceeds(scale)) else return scales
  var bottom = if first == 0 { 0 } else { given[first - 1] }, top = given[first]
  while model_middle(bottom, top) is some(middle) {
    scales.push(middle)
    if exceeds(middle) { top = middle } else { bottom = middle }
  }

  scales.sorted()
}

// The swing takes the cabin to 93 mm at scale 0.5, but only to 84 mm at 0.75. With one iteration,
// a run stops as soon as the cabin yields, at 40 mm.
test "the added runs are those of a plain search, even if drifts fall or runs don't finish" {
  solver = each(Solver {}, Solver { max_iterations: 1, max_halvings: 0 })
  mm = each(0.1, 30.0, 39.9, 86.0, 90.0, 5000.0)
  given = each<List<Int>>([1500], [100, 500, 750, 2000], [750, 2000], [5, 333, 1007], [290, 570])
  cabin = building.parse(try sample_file("cabin.csv"))
  plan = Plan(cabin, record.parse(try sample_file("swing.csv")), solver)
  expected =
    model_scales(given, scale => checked_run(plan, typed(scale)).levels[0].peak_drift > mm / 1000.0)
  expect close_in(plan, given.map(scale => checked_run(plan, typed(scale))), :length(mm))
    == expected.map(scale => checked_run(plan, typed(scale)))
}
