// The part of a story that resists drift. It's a spring until its force reaches its strength, and
// then it slips at that force, and stays bent by as much as it slipped.
import ./building { Positive, Story }

pub type Frame {
  pub readonly stiffness: Positive,
  pub readonly strength: Positive,
  pub readonly force: F64 = 0.0,
  pub readonly permanent_drift: F64 = 0.0,  // The drift that's left once the force is gone.
}
  claim -@strength <= @force <= @strength

pub fn Frame.new(story: Story) -> Frame {
  Frame { stiffness: story.stiffness, strength: story.strength }
}

pub fn Frame.drift(self) -> F64 { @permanent_drift + @force / @stiffness }

pub fn Frame.is_at_strength(self) -> Bool { @force.abs() == @strength }

// Returns the frame as it would be after its drift had changed by this much.
pub fn Frame.moved_by(self, change: F64) -> Frame {
  claim result.stiffness == @stiffness and result.strength == @strength

  // Nothing but a load of the frame's full strength can bend it, or straighten it again.
  claim result.force.abs() == @strength or identical(result.permanent_drift, @permanent_drift)

  elastic_force = @force + @stiffness * change
  if -@strength <= elastic_force <= @strength { return Frame { ..self, force: elastic_force } }
  force = if elastic_force > 0.0 { @strength } else { -@strength }
  Frame { ..self, force, permanent_drift: @permanent_drift + (elastic_force - force) / @stiffness }
}

// The energy that the frame would give back if it were unloaded.
pub fn Frame.stored_energy(self) -> F64 { 0.5 * @force * (@force / @stiffness) }

pub fn Frame.energy_to_yield(self) -> F64 { 0.5 * @strength * (@strength / @stiffness) }

// Returns the largest drift that this much energy could take the frame to, starting from unloaded.
pub fn Frame.reach(self, energy: F64) -> F64 {
  spare_energy = energy - @energy_to_yield()
  travel = if spare_energy <= 0.0 {
    (2.0 * energy / @stiffness).sqrt()
  } else {
    @strength / @stiffness + spare_energy / @strength
  }

  @permanent_drift.abs() + travel
}
