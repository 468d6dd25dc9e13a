fn plain_frame() -> Frame {
  Frame(Story { mass: 1.0, stiffness: 4.0, strength: 8.0, damping: 0.0 })
}

test "a frame springs back from any drift up to its yield drift" {
  change = each(-2.0, 0.5, 2.0)
  pushed = plain_frame().moved_by(change)
  expect pushed.force == 4.0 * change
  expect pushed.sway_energy() == 2.0 * change * change
  expect pushed.moved_by(-change) == plain_frame()
}

test "a frame that has yielded stays bent, and yields back at the same strength" {
  pushed = plain_frame().moved_by(5.0)
  expect (pushed.force, pushed.slip) == (8.0, 3.0)
  released = pushed.moved_by(-2.0)
  expect (released.force, released.drift()) == (0.0, 3.0)
  pulled = released.moved_by(-6.0)
  expect (pulled.force, pulled.slip) == (-8.0, -1.0)
}

test "a frame's drift is the sum of its moves" (changes: List<i8>) {
  var frame = plain_frame(), total = 0.0
  for change in changes {
    frame = frame.moved_by(F64(change))
    total += F64(change)
    expect frame.drift() == total
  }
}

test "energy takes a frame up its slope, and then along at its strength" {
  expect [0.0, 2.0, 8.0, 24.0].filter_map(energy => plain_frame().reach(energy))
    == [0.0, 1.0, 2.0, 4.0]
  expect plain_frame().moved_by(-5.0).reach(2.0) == 4.0
}

// It yields at a drift of 2, and resists with nothing at 8.
fn p_delta_frame() -> Frame {
  Frame(Story { mass: 1.0, stiffness: 4.0, strength: 8.0, damping: 0.0, p_delta_stiffness: 1.0 })
}

test "a bent story comes to rest where its force just holds its P-delta force" {
  side = each(-1.0, 1.0)
  pushed = p_delta_frame().moved_by(5.0 * side)
  expect (pushed.slip, pushed.permanent_drift()) == (3.0 * side, 4.0 * side)
  expect pushed.sway_energy() == 1.5
  resting = pushed.moved_by(-side)
  expect (resting.force, resting.p_delta_force(), resting.sway_energy())
    == (4.0 * side, 4.0 * side, 0.0)
}

// Each energy is an area under the resistance. Upright, that rises to 6 at a drift of 2. Leaning at
// 4, it rises to 3 at 5.
test "a story that already leans takes less energy to yield or topple" {
  expect p_delta_frame().energy_to_yield() == 6.0
  expect [1.5, 6.0, 19.5, 24.0, 24.1].map(energy => p_delta_frame().reach(energy))
    == [1.0, 2.0, 5.0, 8.0, none]
  leaning = p_delta_frame().moved_by(each(-5.0, 5.0))
  expect leaning.energy_to_yield() == 1.5
  expect [0.0, 0.375, 1.5, 4.875, 6.0, 6.1].map(energy => leaning.reach(energy))
    == [4.0, 4.5, 5.0, 6.5, 8.0, none]
}

test "a story with no P-delta can't topple, whichever sign the zero has" {
  p_delta_stiffness = each(0.0, -0.0)
  frame = Frame(Story { mass: 1.0, stiffness: 4.0, strength: 8.0, damping: 0.0, p_delta_stiffness })
  expect frame.collapse_drift() == F64.infinity() and frame.reach(1e300) is not none
}
