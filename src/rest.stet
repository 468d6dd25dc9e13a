// Decides when a building that's swaying freely has come to rest.
import ./newmark { Motion }

// A building isn't at rest until its sway has less than this share of the input energy.
const resting_energy_share = 1e-4

// On still ground the sway's energy never grows, so if it's too little to yield any story or to
// take one past its peak, the drifts are final.
pub fn is_at_rest(motion: Motion) -> Bool {
  allowance = resting_energy_share * motion.input_energy

  // This is asked at every step, and the floors' motion alone usually answers it.
  if motion.levels.sum(level => level.kinetic_energy()) > allowance { return false }
  energy = motion.sway_energy()
  energy <= allowance and motion.levels.all(level => {
    energy <= level.frame.energy_to_yield()
      and level.frame.reach(energy) is some(reach)
      and reach <= level.peak_drift
  })
}
