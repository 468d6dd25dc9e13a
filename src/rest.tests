import ./building { Story }
import ./helpers { Grade, StoryCount, plan_for, reach_of }
import ./plan { Solver }
import ./samples { hut, kick, p_delta_hut }
import ./shaking { check_ending, shake }

// The second kick sends it back from its peak, and the damper soon has almost all the energy.
test "a story that's sliding back from its peak isn't at rest" {
  there_and_back = kick[..] + [(1.0, 0.0), (1.0001, -5e3), (1.0002, 0.0)]
  expect check_ending(plan_for(hut(0.01, 5.0), there_and_back)) == :at_rest
}

test "a story that's creeping towards its peak isn't at rest" {
  expect check_ending(plan_for(hut(1e3, 1500.0), kick, Solver { max_step: 1e-4 })) == :at_rest
}

test "one sliding story keeps the whole building from resting, on any floor" {
  var stories = List.filled(3, Story { mass: 1.0, stiffness: 100.0, strength: 1e3, damping: 5.0 })
  stories[each(0..3)].strength = 0.01
  expect check_ending(plan_for(stories, kick)) == :at_rest
}

// The strongest kick that it survives leaves it creeping, with almost no energy, to its collapse
// drift.
test "a story that leans far isn't at rest while it could still yield" {
  plan = plan_for(p_delta_hut(0.1), kick)
  var standing = 0.5, fallen = 1.0
  for _ in 0..30 {
    middle = 0.5 * (standing + fallen)
    if shake(plan, middle).ending is :stopped(:collapsed, _) {
      fallen = middle
    } else {
      standing = middle
    }
  }

  strongest = plan_for(p_delta_hut(0.1), kick.map(((time, ground)) => (time, standing * ground)))
  expect check_ending(strongest) == :at_rest
  expect shake(strongest, 1.0).levels[0].frame.permanent_drift().is_near(-0.16, 1e-4)
}

// The floors above the weak story slide on at 1 m/s, and each has 0.5 kJ for it to absorb.
test "the reach of a swaying building covers a sliding story, on any floor" {
  weak = each(0..3)
  var stories = List.filled(3, Story { mass: 1.0, stiffness: 100.0, strength: 1e3, damping: 0.0 })
  stories[weak].strength = 1e-3
  plan = plan_for(stories, kick)
  expect check_ending(plan) is :still_swaying(_)
  expect reach_of(shake(plan, 1.0), weak) >= 499.0 * F64(3 - weak)
}

test "no story goes further than its run's ending says" (
  count: StoryCount,
  grades: [[Grade; 3]; 4],
  pulses: [i8; 4],
) {
  stories = grades[..count].map(grade => {
    Story {
      mass: 1.0,
      stiffness: 100.0 * F64(grade[0]),
      strength: [1e-3, 0.1, 4.0, 1e3][grade[1] - 1],
      damping: [0.0, 1.0, 20.0, 1e3][grade[2] - 1],
    }
  })

  _ = check_ending(plan_for(stories, List.filled_by(4, at => (0.1 * F64(at), F64(pulses[at])))))
}
