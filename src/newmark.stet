// Moves a building through time by Newmark's average acceleration method (β = 1/4, γ = 1/2).
//
// That method is the trapezoid rule. Adding a floor's equations of motion at the two ends of a step
// of length h removes its acceleration, and leaves
//
//     (4 m / h²) Δu + V - V_above = 4 m v / h - m (ground_start + ground_end)
//     V = force_start + force_end + (2 c / h) Δd - p_delta_stiffness (2 d + Δd)
//
// where Δu is how far the floor moves, v is its velocity at the start, and Δd is the change in the
// drift d of the story below it. Only force_end isn't linear, so Newton's method iterates on that.
import ./building { Building, Story }
import ./ending { Stop }
import ./frame { Frame }

part spent_sway

// A step has converged when no story's force is wrong by more than this share of its strength.
const force_tolerance = 1e-10

// One story and the floor on top of it, with what has happened to them so far.
pub data Level {
  mass: F64,
  damping: F64,
  frame: Frame,
  velocity: F64 = 0.0,  // The floor's, relative to the ground.
  peak_drift: F64 = 0.0,
  yielding_energy: F64 = 0.0,
  damping_energy: F64 = 0.0,
}

// The collapse drift is strength × h / W.
pub spec fn is_beyond_collapse(frame: Frame, drift: F64) -> Bool {
  frame.p_delta_stiffness > 0.0 and drift > frame.strength / frame.p_delta_stiffness
}

pub fn Level.has_collapsed(self) -> Bool {
  claim result == is_beyond_collapse(@frame, @peak_drift)

  @peak_drift > @frame.collapse_drift()
}

pub fn Level.kinetic_energy(self) -> F64 { 0.5 * @mass * @velocity * @velocity }

// One story's part in the iteration.
data Trial {
  yield_force: F64? = none,  // The force that it's taken to yield at, or none if it's elastic.
  free_change: F64 = 0.0,    // Its change in drift if the floor below stayed still.
  coupling: F64 = 0.0,       // The share of the floor below's movement that comes off that change.
  change: F64 = 0.0,
}

pub type Motion {
  pub readonly levels: List<Level>,
  pub readonly input_energy: F64 = 0.0,  // The work that the ground and the weight have done.
  trials: List<Trial>,  // This is only kept so that a step needn't allocate.
  has_p_delta: Bool,  // This is only kept so that a step can skip P-delta's work.
  whole_steps: Int = 0,  // This is only kept so that spent_sway.stet knows when to look.
}
  claim @has_p_delta or every level in @levels { level.frame.p_delta_stiffness == 0.0 }

  // No story has drifted beyond the peak that's kept for it.
  claim every level in @levels { not (level.frame.drift().abs() > level.peak_drift) }

// A stretch of time, and the ground's acceleration at each end of it.
pub data Step { duration: F64, ground_start: F64, ground_end: F64 }

fn Step.ground_middle(self) -> F64 { 0.5 * (@ground_start + @ground_end) }

pub fn Step.first_half(self) -> Step {
  Step { ..self, duration: 0.5 * @duration, ground_end: @ground_middle() }
}

pub fn Step.second_half(self) -> Step {
  Step { ..self, duration: 0.5 * @duration, ground_start: @ground_middle() }
}

pub type Attempt = converged | stopped(Stop)

// Says that the levels are the building's stories, all in order and each as it was entered.
pub spec fn is_building(levels: [Level], stories: [Story]) -> Bool {
  levels.size == stories.size and every index, level in levels {
    story = stories[index]
    identical((level.mass, level.damping), (story.mass, story.damping))
      and level.frame.stiffness == story.stiffness
      and level.frame.strength == story.strength
      and level.frame.p_delta_stiffness == story.p_delta_stiffness
  }
}

pub fn Motion.at_rest(stories: Building) -> Motion {
  claim is_building(result.levels, stories)

  Motion {
    levels: stories.map(story => {
      Level { mass: story.mass, damping: story.damping, frame: Frame(story) }
    }),
    trials: List.filled(stories.size, Trial {}),
    has_p_delta: building.has_p_delta(stories),
  }
}

// The energy that the building has beyond what it would have at rest, at its permanent drifts.
pub fn Motion.sway_energy(self) -> F64 {
  @levels.sum(level => level.kinetic_energy() + level.frame.sway_energy())
}

pub spec fn is_same_story(later: Level, earlier: Level) -> Bool {
  identical((later.mass, later.damping), (earlier.mass, earlier.damping))
    and later.frame.stiffness == earlier.frame.stiffness
    and later.frame.strength == earlier.frame.strength
    and later.frame.p_delta_stiffness == earlier.frame.p_delta_stiffness
}

// A step leaves a story as it was entered, and takes nothing off its peak. Only a load of its full
// strength changes how bent it is.
spec fn can_follow(later: Level, earlier: Level) -> Bool {
  is_same_story(later, earlier)
    and not (later.peak_drift < earlier.peak_drift)
    and (later.frame.force.abs() == later.frame.strength
      or identical(later.frame.slip, earlier.frame.slip))
}

pub fn Motion.attempt(edit self, step: Step, max_iterations: Int) -> Attempt {
  claim @levels.size == (old @levels).size
  claim every story, level in @levels { can_follow(level, (old @levels)[story]) }

  // A step is taken once if it converged, and only when its latest forces were found to balance.
  claim if result is :converged | :stopped(:collapsed) { Motion.accept.calls.size == 1 }
  claim before Motion.accept(_, taken) {
    identical(taken, step) and last revise_guesses returned false
  }

  // A drift that isn't a number would be neither over the limit nor within it.
  claim if result == :converged {
    @input_energy.is_finite() and every level in @levels { level.peak_drift.is_finite() }
  }

  // Nothing goes on from a step that leaves a story beyond its collapse drift, either way.
  claim if result == :converged {
    every level in @levels {
      not level.has_collapsed() and not is_beyond_collapse(level.frame, level.frame.drift().abs())
    }
  }

  claim if result == :stopped(:collapsed) {
    any level in @levels { level.has_collapsed() }
  }

  // A step that didn't converge leaves no trace, so it can be tried again in smaller parts.
  claim if result == :stopped(:not_converged) {
    identical(@levels, old @levels) and identical(@input_energy, old @input_energy)
  }

  // Starting from the last step's yielding would overshoot whenever a story unloads.
  for edit trial in @trials { trial.yield_force = none }
  for _ in 0..max_iterations {
    solve(@levels, @has_p_delta, step, edit @trials)
    if not @trials.all(trial => trial.change.is_finite()) { return :stopped(:overflowed) }
    if revise_guesses(@levels, edit @trials) { continue }
    @accept(step)
    if @has_p_delta and @levels.any(level => level.has_collapsed()) { return :stopped(:collapsed) }
    is_finite = @input_energy.is_finite() and @levels.all(level => level.peak_drift.is_finite())
    return if is_finite { :converged } else { :stopped(:overflowed) }
  }

  :stopped(:not_converged)
}

// Finds each story's change in drift, supposing that the trials are right about which ones yield.
// It solves for drifts and not for displacements, since a stiff story's drift would be the
// difference of two displacements that are almost equal.
fn solve(levels: [Level], has_p_delta: Bool, step: Step, edit trials: [Trial]) {
  rate = 2.0 / step.duration
  ground = step.ground_start + step.ground_end

  // Going down, all that's above a story acts on it as one load and one stiffness.
  var load = 0.0, stiffness = 0.0
  for index, level in reverse levels {
    edit trial = trials[index]
    load += level.mass * (2.0 * rate * level.velocity - ground)
    stiffness += level.mass * rate * rate

    // The story's V is `shear + slope * change`.
    var shear = level.frame.force + (trial.yield_force else level.frame.force)
    tangent = if trial.yield_force is none { level.frame.stiffness } else { 0.0 }
    var slope = tangent + rate * level.damping
    if has_p_delta {
      shear -= 2.0 * level.frame.p_delta_force()
      slope -= level.frame.p_delta_stiffness
    }

    trial.free_change = (load - shear) / (slope + stiffness)
    trial.coupling = stiffness / (slope + stiffness)
    load = shear + slope * trial.free_change
    stiffness = slope * trial.coupling
  }

  var movement_below = 0.0
  for edit trial in trials {
    trial.change = trial.free_change - trial.coupling * movement_below
    movement_below += trial.change
  }
}

// Moves each guess about yielding towards what the story does under its trial change. Returns
// true if any story's force isn't the one that `solve` supposed, so that it has to solve again.
fn revise_guesses(levels: [Level], edit trials: [Trial]) -> Bool {
  var is_unbalanced = false
  for index, level in levels {
    edit trial = trials[index]
    supposed = trial.yield_force else (level.frame.force + level.frame.stiffness * trial.change)

    // At most steps, a story was rightly supposed to be elastic.
    if trial.yield_force is none and supposed.abs() < level.frame.strength { continue }
    moved = level.frame.moved_by(trial.change)
    if (moved.force - supposed).abs() > force_tolerance * moved.strength { is_unbalanced = true }

    // A stiff story's elastic range is so narrow that the guesses could jump across it forever.
    is_reversed = trial.yield_force == -moved.force
    trial.yield_force = if moved.is_at_strength() and not is_reversed { moved.force } else { none }
  }

  is_unbalanced
}

// The energies use the trapezoid rule too, so they add up to the input, apart from rounding.
fn Motion.accept(edit self, step: Step) {
  rate = 2.0 / step.duration
  var movement = 0.0
  for index, edit level in @levels {
    change = @trials[index].change
    movement += change
    moved = level.frame.moved_by(change)
    slip = moved.slip - level.frame.slip
    level.yielding_energy += 0.5 * (level.frame.force + moved.force) * slip
    level.damping_energy += 0.5 * rate * level.damping * change * change
    level.velocity = rate * movement - level.velocity
    level.peak_drift = max(level.peak_drift, moved.drift().abs())
    if @has_p_delta {
      @input_energy += (level.frame.p_delta_force() + 0.5 * moved.p_delta_stiffness * change)
        * change
    }

    level.frame = moved
    @input_energy -= level.mass * step.ground_middle() * movement
  }
}
