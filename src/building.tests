import ./samples { building_header, plain_story, tall_header }

fn refusal(text: Str) -> Text {
  _ = parse(text) catch e { return "{e}" }
  "accepted"
}

test "stories are read from the ground up" {
  expect parse("{building_header}1,200,9e4,1500,400\r\n2, 150, 60000, 900.5, 0\n") == [
    Story { mass: 200.0, stiffness: 90000.0, strength: 1500.0, damping: 400.0 },
    Story { mass: 150.0, stiffness: 60000.0, strength: 900.5, damping: 0.0 },
  ]
}

test "a building that's empty, upside down or missing a story is refused" {
  expect parse(building_header) fails Problem.no_stories
  expect parse("{building_header}2,1,1,1,1\n1,1,1,1,1") fails Problem.misnumbered(1, 2)
  expect parse("{building_header}1,1,1,1,1\n3,1,1,1,1") fails Problem.misnumbered(2, 3)
}

test "an impossible value is refused with its line and column" {
  expect refusal("{building_header}1,0,1,1,1") == "mass_t: must be above zero, on line 2"
  expect refusal("{building_header}1,1,-1,1,1") == "stiffness_kN/m: must be above zero, on line 2"
  expect refusal("{building_header}1,1,1,0,1") == "strength_kN: must be above zero, on line 2"
  expect refusal("{building_header}1,1,1,1,-1") == "damping_kNs/m: can't be negative, on line 2"
}

test "a story's value that isn't a finite number is refused" {
  value = each("nan", "inf", "1e999", "", "stiff")
  expect parse("{building_header}1,1,{value},1,1") fails csv.RecordError { line: 2, .. }
}

test "a column in other units is refused" {
  expect parse("{building_header.replace("mass_t", "mass_kg")}1,1,1,1,1") fails csv.RecordError {
    ..,
  }
}

test "ditto marks can't swallow a story or a height" {
  text = "{tall_header.trim()},note\n1,1,1,1,1,3,\"\n2,1,1,1,1,3,\"\n"
  expect parse(text) fails csv_lines.LineBreak { line: 2 }
  expect parse_heights(text) fails csv_lines.LineBreak { line: 2 }
}

test "heights are read from the ground up" {
  expect parse_heights("{tall_header}1,1,1,1,1, 5.5\r\n\n2,1,1,1,1,3\n") == [5.5, 3.0]
}

test "a bad or missing height is refused by name, but only when heights are read" {
  text = "{tall_header}1,1,1,1,1,3\n2,1,1,1,1,{each("0", "-3", "nan", "inf", "1e999", "", "tbc")}"
  expect parse_heights(text) fails csv.RecordError { column: "height_m", line: 3, .. }
  expect parse(text).size == 2
}

test "a row or a file that has no cell for the height is refused by name" {
  text = "{each(building_header, tall_header)}1,1,1,1,1"
  expect parse_heights(text) fails csv.RecordError { column: "height_m", .. }
}

test "a story carries its own floor and all above, over its own height" {
  stories = with_p_delta(
    [plain_story(4.0, 1e3), plain_story(2.0, 1e3), plain_story(1.0, 1e3)],
    [7.0, 1.5, 4.0],
  )
  for index, expected in [9.80665, 19.6133, 2.4516625] {
    expect stories[index].p_delta_stiffness.is_near(expected, 1e-12)
  }
}

test "the lowest story that can't stand is the one that's named" {
  stories: Building = [plain_story(1.0, 100.0), plain_story(1.0, 19.0), plain_story(1.0, 9.0)]
  expect with_p_delta(stories, [1.0, 1.0, 1.0]) fails Problem.unstable(2)
  expect with_p_delta(stories, [1.0, 2.0, 1.0]) fails Problem.unstable(3)
  expect with_p_delta(stories, [1e-320, 2.0, 2.0]) fails Problem.unstable(1)
  expect with_p_delta(stories, [1.0, 2.0, 2.0]) succeeds
}

test "a stability ratio of exactly 1 is refused, however it rounds" {
  for tonnes in 1..400 {
    stiffness = F64(tonnes * 980665) / 400000.0
    expect with_p_delta([plain_story(F64(tonnes), stiffness)], [4.0]) fails Problem.unstable(1)
    expect with_p_delta([plain_story(F64(tonnes), stiffness)], [4.000000001]) succeeds
  }
}

// The file is read twice, and a study would panic if the two readings differed in length.
test "there's a height for each story, whatever filler a spreadsheet leaves in the file" {
  fillers = ["", "\n", "\r\n", " \n", ",,,,,\n", " , , , , , \n", ",,,,,3\n", "\"\",,,,,\"\"\n"]
  (start, middle, end) = (each("", "\u{feff}", "\n"), each(fillers), each(fillers))
  text = "{start}{tall_header}1,1,1,1,1,\"5\"\n{middle}2,1,1,1,1,3\n{end}"
  stories = parse(text) catch _ { return }
  expect stories.size == 2 and parse_heights(text) == [5.0, 3.0]
}
