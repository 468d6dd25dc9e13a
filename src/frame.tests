fn unloaded() -> Frame {
  Frame(Story { mass: 1.0, stiffness: 4.0, strength: 8.0, damping: 0.0 })
}

test "a frame springs back from any drift up to its yield drift" {
  change = each(-2.0, 0.5, 2.0)
  pushed = unloaded().moved_by(change)
  expect pushed.force == 4.0 * change
  expect pushed.stored_energy() == 2.0 * change * change
  expect pushed.moved_by(-change) == unloaded()
}

test "a frame that has yielded stays bent, and yields back at the same strength" {
  pushed = unloaded().moved_by(5.0)
  expect (pushed.force, pushed.permanent_drift) == (8.0, 3.0)
  released = pushed.moved_by(-2.0)
  expect (released.force, released.drift()) == (0.0, 3.0)
  pulled = released.moved_by(-6.0)
  expect (pulled.force, pulled.permanent_drift) == (-8.0, -1.0)
}

test "a frame's drift is the sum of its moves" (changes: List<i8>) {
  var frame = unloaded(), total = 0.0
  for change in changes {
    frame = frame.moved_by(F64(change))
    total += F64(change)
    expect frame.drift() == total
  }
}

test "energy takes a frame up its slope, and then along at its strength" {
  expect [0.0, 2.0, 8.0, 24.0].map(energy => unloaded().reach(energy)) == [0.0, 1.0, 2.0, 4.0]
  expect unloaded().moved_by(-5.0).reach(2.0) == 4.0
}
