// On still ground, a damped sway would shrink into the subnormal floats and never reach zero, and a
// processor can take many times as long over those. So a sway that's spent is set to zero.
part of newmark

// A force is spent below this share of the most that its spring has carried, and a velocity below
// this share of its story's peak drift each second. That's far less than a float's rounding.
const spent_share = 1e-100

// Looking for spent sway at every step would slow every run.
const steps_between_drops = 256

// Call this after each whole step.
pub fn Motion.drop_spent_sway_if_due(edit self) {
  @whole_steps += 1
  if @whole_steps % steps_between_drops == 0 { @drop_spent_sway() }
}

fn Motion.drop_spent_sway(edit self) {
  claim @levels.size == (old @levels).size
  claim every story, level in @levels { can_follow(level, (old @levels)[story]) }

  for edit level in @levels {
    if level.velocity.abs() < spent_share * level.peak_drift { level.velocity = 0.0 }
    peak_force = min(level.frame.stiffness * level.peak_drift, level.frame.strength)
    if level.frame.force.abs() < spent_share * peak_force {
      level.frame = level.frame.without_force()

      // Losing its force moves the story, however slightly, and Motion claims that every drift is
      // within its story's peak.
      level.peak_drift = max(level.peak_drift, level.frame.drift().abs())
    }
  }
}
