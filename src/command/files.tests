// Reading the two files: bad ones, heights, and line breaks in cells.
import server/scenarios { CommandResult }
import ../main { sway }
import ../samples { building_header, office, tall_header, waves }

// Returns the file with one more column. The first note is its name.
fn with_notes(file: Str, notes: [Str], ending: Str = "\n") -> Text {
  var text = ""
  for index, line in file.lines() { text.add("{line},{notes[index]}{ending}") }
  text
}

fn line_break_refusal(file: Str, line: Int) -> CommandResult {
  hint = "a lone \" opens a quoted cell, so it can't be a ditto mark"
  CommandResult {
    exit_code: 2,
    stderr: "sway: {file}: a cell has a line break, on line {line} ({hint})\n",
  }
}

table Note    | cell: Str        | has_break: Bool {
  plain       | "steel"          | false
  blank       | ""               | false
  quoted      | `"a, 12"" beam"` | false
  quote_alone | `""""`           | false
  ditto       | `"`              | true
  over_lf     | "\"a\nb\""       | true
  over_crlf   | "\"a\"\"\r\n\""  | true
  over_cr     | "\"\rb\""        | true
}

test "a bad file exits with 2, and prints no results" with scenarios {
  own_files: List<(Text, Text)> = [
    ("repeated.csv", "time_s,acceleration_g\n0,0\n1,0\n1,0\n"),
    ("backward.csv", "time_s,acceleration_g\n0,0\n2,0\n1,0\n"),
    ("respelled.csv", "time_s,acceleration_g\n0,0\n0.1,0.2\n0.10,-0.2\n0.3,0\n"),
    ("swapped.csv", "time_s,acceleration_g\n0,0\n0.2,0.2\n0.1,-0.2\n0.3,0\n"),
    ("empty.csv", building_header),
    ("roof_first.csv", "{building_header}2,150,60000,330,450\n1,200,90000,700,700\n"),
  ]

  (files, message) = each(
    ("cabin.csv repeated.csv", "repeated.csv: sample 3 repeats the time 1 s"),
    ("cabin.csv backward.csv", "backward.csv: sample 3 goes back from 2 s to the time 1 s"),
    ("clinic.csv respelled.csv", "respelled.csv: sample 3 repeats the time 0.1 s"),
    ("clinic.csv swapped.csv", "swapped.csv: sample 3 goes back from 0.2 s to the time 0.1 s"),
    ("empty.csv kick.csv", "empty.csv: the building has no stories"),
    (
      "roof_first.csv tremor_in_g.csv",
      "roof_first.csv: expected story 1 but found 2: list them from the ground up, starting at 1",
    ),
    ("cabin.csv lost.csv", "lost.csv: no such file or folder"),
  )

  expect sway("{files} --limit-mm 50", own_files)
    == CommandResult { exit_code: 2, stderr: "sway: {message}\n" }
}

test "heights are ignored unless an option needs them" with scenarios {
  text = tall_header + """
    1,300,170000,3600,2400,5.5
    2,300,210000,3700,2100,
    3,300,150000,1900,1500,0
    4,200,130000,1700,1300,tbc
    """
  outcome = sway("unmeasured.csv waves.csv --limit-mm 35 --scales 0.8", [("unmeasured.csv", text)])
  expect outcome.exit_code == 1
  expect outcome.stdout == """
    Natural periods
    Mode  Period (s)
       1      0.6930
       2      0.2627
       3      0.1728
       4      0.1380

    Record: 7 samples over 1.50 s, with a peak of 0.408 g at scale 1
    Time step: at most 1.0000 ms
    Drift limit: 35.00 mm

    Scale 0.8: OVER THE LIMIT in story 1
    Story  Peak drift (mm)  Permanent drift (mm)  Yielding (kJ)  Damping (kJ)
        1            57.12                 35.55         130.79         85.00
        2            16.77                  0.00           0.00         28.56
        3            32.91                 17.80          43.12         22.91
        4             7.57                  0.00           0.00          4.29
    Absorbed 314.67 kJ of the 314.70 kJ put in.

    The limit is first exceeded at scale 0.8.
    The weakest is story 1, with a peak drift of 57.12 mm at scale 0.8.

    """
}

test "an option that needs heights refuses a missing or bad one, by name" with scenarios {
  options = each("--limit-percent 2", "--limit-mm 35 --p-delta")
  text =
    each("{building_header}1,1,100,4,1", "{tall_header}1,1,100,4,1{each("", ",", ",0", ",tbc")}")
  outcome = sway("bad.csv kick.csv {options}", [("bad.csv", text)])
  expect outcome.exit_code == 2 and outcome.stdout == ""
  expect outcome.stderr.starts_with("sway: bad.csv: ") and outcome.stderr.contains("height_m")
}

test "ditto marks in the building are refused" with scenarios {
  noted = with_notes(office, ["note", "steel", "steel", `"`, `"`])
  expect sway("noted.csv waves.csv --limit-mm 35 --scales 1", [("noted.csv", noted)])
    == line_break_refusal("noted.csv", 4)
}

test "ditto marks in the record are refused" with scenarios {
  noted = with_notes(waves, ["note", "raw", `"`, `"`, `"`, `"`, `"`, `"`])
  expect sway("office.csv noted.csv --limit-mm 35 --scales 1", [("noted.csv", noted)])
    == line_break_refusal("noted.csv", 3)
}

test "quoted cells on one line are read, and --p-delta may be repeated" with scenarios {
  noted = with_notes(office, ["note", `"steel, 12"" deep"`, `""""`, `""""`, `""`], "\r\n")
  study = "noted.csv waves.csv --limit-mm 35 --p-delta --scales 0.9 --p-delta"
  outcome = sway(study, [("noted.csv", noted)])
  expect outcome.exit_code == 1
  expect outcome.stdout == """
    Natural periods
    Mode  Period (s)
       1      0.6475
       2      0.2494
       3      0.1698
       4      0.1356

    P-delta
    Story  Stability ratio  Collapse drift (mm)
        1           0.0100              1752.06
        2           0.0107              1650.67
        3           0.0093              1498.98
        4           0.0043              3033.66

    Record: 7 samples over 1.50 s, with a peak of 0.408 g at scale 1
    Time step: at most 1.0000 ms
    Drift limit: 35.00 mm

    Scale 0.9: OVER THE LIMIT in stories 1, 3
    Story  Peak drift (mm)  Permanent drift (mm)  Yielding (kJ)  Damping (kJ)
        1            42.64                 25.40         105.61         50.15
        2            18.87                  1.27           4.65         35.12
        3            36.33                 21.88          51.67         28.74
        4             8.18                  0.00           0.00          5.50
    Absorbed 281.42 kJ of the 281.46 kJ put in.

    The limit is first exceeded at scale 0.9.
    The weakest is story 1, with a peak drift of 42.64 mm at scale 0.9.

    """
}

// The file has a header and four rows, and the notes go in its first column or its last.
test "notes never change a report, unless one has a line break and the file is refused" (
  notes: [Note; 5],
  is_in_record: Bool,
  is_first: Bool,
  has_mark: Bool,
  is_crlf: Bool,
) with scenarios {
  lines = (if is_in_record { waves } else { office }).lines()[..5]
  files = if is_in_record { "office.csv noted.csv" } else { "noted.csv waves.csv" }
  study = "{files} --limit-percent 1 --scales 1"
  without_notes = sway(study, [("noted.csv", lines.join("\n"))])

  var text = if has_mark { "\u{feff}" } else { "" }
  for index, line in lines {
    text.add(if is_first { "{notes[index].cell},{line}" } else { "{line},{notes[index].cell}" })
    text.add(if is_crlf { "\r\n" } else { "\n" })
  }

  outcome = sway(study, [("noted.csv", text)])
  if notes.find_where(note => note.has_break) is some(index) {
    expect outcome == line_break_refusal("noted.csv", index + 1)
  } else {
    expect outcome == without_notes and without_notes.stderr == ""
  }
}
