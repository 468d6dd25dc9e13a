// A plain model that shares no code with the solver: Newton's second law in tiny explicit steps.
import ./building { Story }
import ./quantities { Positive }

pub data ModelStory {
  displacement: F64 = 0.0,
  velocity: F64 = 0.0,
  bend: F64 = 0.0,
  peak: F64 = 0.0,
  yielding: F64 = 0.0,
  collapse_time: F64? = none,
}

fn model_weight(stories: [Story], index: Int) -> F64 {
  stories[index..].sum(story => 9.80665 * story.mass)
}

// Each sample of the ground's motion is a time and an acceleration. Heights bring in P-delta.
pub fn model(
  stories: [Story],
  ground: [(F64, F64)],
  seconds: Int,
  heights: [Positive] = [],
) -> List<ModelStory> {
  weights = List.filled_by(stories.size, index => model_weight(stories, index))
  steps_per_second = 20_000
  dt = 1.0 / F64(steps_per_second)
  var state = List.filled(stories.size, ModelStory {})
  var shears = List.filled(stories.size + 1, 0.0)
  var at = 0
  for tick in 0..seconds * steps_per_second {
    time = ground[0].0 + (F64(tick) + 0.5) * dt
    while at + 1 < ground.size and ground[at + 1].0 < time { at += 1 }
    shake = if at + 1 < ground.size {
      share = (time - ground[at].0) / (ground[at + 1].0 - ground[at].0)
      ground[at].1 * (1.0 - share) + ground[at + 1].1 * share
    } else {
      0.0
    }

    var below = ModelStory {}
    for index, story in stories {
      edit now = state[index]
      drift = now.displacement - below.displacement
      yield_drift = story.strength / story.stiffness
      bend = now.bend.clamp(drift - yield_drift, drift + yield_drift)
      now.yielding += story.strength * (bend - now.bend).abs()
      now.bend = bend
      now.peak = max(now.peak, drift.abs())
      shears[index] =
        story.stiffness * (drift - bend) + story.damping * (now.velocity - below.velocity)
      if heights.get(index) is some(height) {
        shears[index] -= weights[index] * drift / height
        if drift.abs() > story.strength * height / weights[index] { now.collapse_time = time }
      }

      below = now
    }

    if state.any(story => story.collapse_time is not none) { break }
    for index, edit now in state {
      now.velocity += dt * ((shears[index + 1] - shears[index]) / stories[index].mass - shake)
      now.displacement += dt * now.velocity
    }
  }

  state
}
