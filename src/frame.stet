// The part of a story that resists drift. It's a spring until its force reaches its strength, and
// then it slips at that force, and stays bent by as much as it slipped. With P-delta, the weight
// on it pushes it further the more that it leans, so it resists with its force less that P-delta
// force.
import ./building { Story }
import ./quantities { NotNegative, Positive }

pub type Frame {
  pub readonly stiffness: Positive,
  pub readonly strength: Positive,
  pub readonly p_delta_stiffness: NotNegative,
  pub readonly force: F64 = 0.0,
  pub readonly slip: F64 = 0.0,  // The drift that would be left with no force and no weight.
}
  claim -@strength <= @force <= @strength

pub fn Frame.new(story: Story) -> Frame {
  Frame {
    stiffness: story.stiffness,
    strength: story.strength,
    p_delta_stiffness: story.p_delta_stiffness,
  }
}

pub fn Frame.drift(self) -> F64 { @slip + @force / @stiffness }

pub fn Frame.net_stiffness(self) -> F64 { @stiffness - @p_delta_stiffness }

pub fn Frame.stability_ratio(self) -> F64 { @p_delta_stiffness / @stiffness }

// Returns how far the story has to lean for its P-delta force to be this large.
fn Frame.drift_at_p_delta_force(self, force: F64) -> F64 {
  if @p_delta_stiffness > 0.0 { force / @p_delta_stiffness } else { F64.infinity() }
}

// Beyond this drift, the weight pushes harder than the frame's strength.
pub fn Frame.collapse_drift(self) -> F64 { @drift_at_p_delta_force(@strength) }

// Where the story would stand at rest under its weight.
pub fn Frame.permanent_drift(self) -> F64 { @slip / (1.0 - @stability_ratio()) }

// The sideways force of the weight, W × d / h, in the direction of the drift.
pub fn Frame.p_delta_force(self) -> F64 { @p_delta_stiffness * @drift() }

pub fn Frame.is_at_strength(self) -> Bool { @force.abs() == @strength }

// Returns the frame as it would be after its drift had changed by this much.
pub fn Frame.moved_by(self, change: F64) -> Frame {
  claim result.stiffness == @stiffness and result.strength == @strength
  claim result.p_delta_stiffness == @p_delta_stiffness

  // Nothing but a load of the frame's full strength can bend it, or straighten it again.
  claim result.force.abs() == @strength or identical(result.slip, @slip)

  elastic_force = @force + @stiffness * change
  if -@strength <= elastic_force <= @strength { return Frame { ..self, force: elastic_force } }
  force = if elastic_force > 0.0 { @strength } else { -@strength }
  Frame { ..self, force, slip: @slip + (elastic_force - force) / @stiffness }
}

pub fn Frame.without_force(self) -> Frame { Frame { ..self, force: 0.0 } }

// The energy that the story would give back if it returned to its permanent drift.
pub fn Frame.sway_energy(self) -> F64 {
  resistance = @force - @p_delta_force()
  0.5 * resistance * (resistance / @net_stiffness())
}

// From rest, the story yields most easily the way that it already leans. Returns how far it has to
// go, and what it resists with when it gets there.
fn Frame.nearest_yield(self) -> (F64, F64) {
  spare_strength = @strength - @p_delta_stiffness * @permanent_drift().abs()
  (spare_strength / @stiffness, spare_strength * (1.0 - @stability_ratio()))
}

pub fn Frame.energy_to_yield(self) -> F64 {
  (travel, resistance) = @nearest_yield()
  0.5 * resistance * travel
}

// Returns the largest drift that this much energy could take the story to, starting from rest, or
// none if it could topple it.
pub fn Frame.reach(self, energy: F64) -> F64? {
  spare_energy = energy - @energy_to_yield()
  if spare_energy <= 0.0 {
    return @permanent_drift().abs() + (2.0 * energy / @net_stiffness()).sqrt()
  }

  // As it slips, its resistance falls along a straight line, and it topples where none is left.
  (travel, resistance) = @nearest_yield()
  energy_to_topple = 0.5 * resistance * @drift_at_p_delta_force(resistance)
  if spare_energy > energy_to_topple { return none }
  last_resistance = resistance * (1.0 - spare_energy / energy_to_topple).sqrt()
  @permanent_drift().abs() + (travel + spare_energy / (0.5 * resistance + 0.5 * last_resistance))
}
