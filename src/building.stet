// A building is a stack of stories, from the ground up.
import csv
import ./csv_lines { refuse_line_breaks }
import ./quantities { NotNegative, Positive, standard_gravity }

// Rounding can take a stability ratio of exactly 1 to just below it.
const max_stability_ratio = 1.0 - 1e-12

// One story, and the floor on top of it.
pub data Story {
  mass: Positive,
  stiffness: Positive,
  strength: Positive,  // The sideways force at which the story yields.
  damping: NotNegative,

  // P-delta is the sideways push of the weight on a story that leans. This is that force for each
  // meter of drift, W / h, and it comes off the stiffness. It's zero in a study without P-delta.
  p_delta_stiffness: NotNegative = 0.0,
} where p_delta_stiffness < stiffness

pub type Building = List<Story> where it.size > 0

pub fn has_p_delta(stories: [Story]) -> Bool { stories.any(story => story.p_delta_stiffness > 0.0) }

// The column names carry their units, so that a file in other units is noticed.
data Row {
  story: Int,
  mass: Positive,
  stiffness: Positive,
  strength: Positive,
  damping: NotNegative,
}

Row is csv.Csv {
  mass as "mass_t"
  stiffness as "stiffness_kN/m"
  strength as "strength_kN"
  damping as "damping_kNs/m"
}

data HeightRow { height_m: Positive }

HeightRow is csv.Csv

pub type Problem = no_stories | misnumbered(expected: Int, found: Int) | unstable(story: Int)

pub Problem is Shown {
  fn text(self) -> Text {
    match self {
      :no_stories => "the building has no stories"
      :misnumbered(expected, found) =>
        "expected story {expected} but found {found}: list them from the ground up, starting at 1"
      :unstable(story) => "story {story} can't stand under the weight that it carries"
    }
  }
}

pub fn parse(text: Str) -> Building {
  refuse_line_breaks(text)
  var stories = List<Story>()
  for index, row in csv.decode<Row>(text, ',', csv.RecordOptions { trim_cells: true }) {
    // Engineers often list stories from the roof down, which would turn the building over.
    if row.story != index + 1 { fail Problem.misnumbered(index + 1, row.story) }
    Row { mass, stiffness, strength, damping, .. } = row
    stories.push(Story { mass, stiffness, strength, damping })
  }

  if stories.is_empty() { fail Problem.no_stories }
  stories
}

// Reads the heights from the same file. They're apart from the rest, since most studies ignore
// them.
pub fn parse_heights(text: Str) -> List<Positive> {
  refuse_line_breaks(text)

  // `parse` refuses a short row, but wouldn't say that it's the height that's missing.
  options = csv.Options { header_rules: csv.HeaderRules { allow_short_rows: true } }
  csv.decode_with<HeightRow>(text, options, records: csv.RecordOptions { trim_cells: true })
    .map(row => row.height_m)
}

spec fn carried_mass(stories: [Story], index: Int) -> F64 {
  if not (0 <= index < stories.size) { return 0.0 }
  carried_mass(stories, index + 1) + stories[index].mass
}

// Returns the same stories, each with the P-delta of the weight of its own floor and all above.
pub fn with_p_delta(stories: Building, heights: [Positive]) -> Building {
  require heights.size == stories.size
  claim if succeeds {
    result.size == stories.size and every index, story in result {
      identical(story, Story { ..stories[index], p_delta_stiffness: story.p_delta_stiffness })
        and story.p_delta_stiffness == carried_mass(stories, index) * 9.80665 / heights[index]
        and story.p_delta_stiffness / story.stiffness < 1.0
    }
  }

  var weights = List.filled(stories.size, 0.0), mass = 0.0
  for index, story in reverse stories {
    invariant identical(mass, carried_mass(stories, index))
    invariant every above in index..stories.size {
      identical(weights[above], carried_mass(stories, above) * 9.80665)
    }

    mass += story.mass
    weights[index] = mass * standard_gravity
  }

  var loaded = List<Story>()
  for index, story in stories {
    p_delta_stiffness = weights[index] / heights[index]
    if not (p_delta_stiffness / story.stiffness < max_stability_ratio) {
      fail Problem.unstable(index + 1)
    }

    loaded.push(Story { ..story, p_delta_stiffness })
  }

  loaded
}
