// Which scales are run, which of them is the first excess, and the exit code.
import server/scenarios
import ../main { sway }

// By energy alone, the peaks are 20 mm and 145 mm, and the second leaves 105 mm behind.
test "an excess exits with 1, and the drifts are in millimeters" with scenarios {
  outcome = sway("undamped_cabin.csv kick.csv --limit-mm 100 --scales 0.2,1 --max-step 1e-4")
  expect outcome.exit_code == 1
  expect outcome.stdout.starts_with("Natural periods\nMode  Period (s)\n   1      0.6283\n")
  rows = outcome.stdout.lines().map(line => line.words().list().join(" "))
  expect rows.has("Scale 0.2: passes") and rows.has("1 20.00 0.00 0.00 0.00")
  expect rows.has("Scale 1: OVER THE LIMIT in story 1") and rows.has("1 145.00 -105.00 42.00 0.00")
  expect rows.has("The limit is first exceeded at scale 1.")
}

test "a study that passes exits with 0, but not if a run was cut short" with scenarios {
  passed = sway("cabin.csv kick.csv --limit-mm 1000")
  expect passed.exit_code == 0 and passed.stdout.count(": passes\n") == 8

  // One iteration is too few for any step in which the story yields.
  stopped =
    sway("cabin.csv kick.csv --limit-mm 1000 --scales 0.1,1 --max-iterations 1 --max-halvings 0")
  expect stopped.exit_code == 3
  expect stopped.stdout.contains("Scale 1: UNFINISHED")
  expect stopped.stdout.ends_with("but scale 1 didn't finish.\n")
}

test "the exit code, the heading and the conclusion all turn at the given limit" with scenarios {
  (limit, code, heading, conclusion) = each(
    ("144.99", 1, "OVER THE LIMIT in story 1", "The limit is first exceeded at scale 1."),
    ("145.01", 0, "passes", "The limit isn't exceeded at any tested scale."),
  )

  outcome = sway("undamped_cabin.csv kick.csv --limit-mm {limit} --scales 1")
  expect outcome.exit_code == code
  expect ["Drift limit: {limit} mm", "Scale 1: {heading}", conclusion].all(
    line => outcome.stdout.lines().has(line)
  )
}

// The swing takes the cabin to 93 mm at scale 0.5, but only to 84 mm at 0.75.
test "an excess exits with 1 even if stronger shaking passes" with scenarios {
  outcome = sway("cabin.csv swing.csv --limit-mm 90 --scales 0.1,0.5,0.75")
  expect outcome.exit_code == 1
  expect outcome.stdout.lines().filter(line => line.starts_with("Scale"))
    == ["Scale 0.1: passes", "Scale 0.5: OVER THE LIMIT in story 1", "Scale 0.75: passes"]
  expect outcome.stdout.contains("The limit is first exceeded at scale 0.5.\n")
}

test "every scale is reported in order, and they default to quarters up to 2" with scenarios {
  (option, expected) = each(
    ("", "0.25,0.5,0.75,1,1.25,1.5,1.75,2"),
    (" --scales 1,2,3,4,5,6,7,8,9,10", "1,2,3,4,5,6,7,8,9,10"),
  )

  lines = sway("cabin.csv kick.csv --limit-mm 100{option}").stdout.lines()
  expect lines.filter_map(line => line.cut(':').0.strip_prefix("Scale ")).join(",") == expected
}

// By energy alone, the peak is 20 + 125 × scale² mm once the cabin yields, and 25 mm at scale 0.25.
test "the conclusion finds the first excess anywhere in a long study" with scenarios {
  (limit, scale) = each((20, 0.25), (40, 0.5), (100, 1.0), (350, 1.75), (500, 2.0))
  lines = sway("undamped_cabin.csv kick.csv --limit-mm {limit}").stdout.lines()
  expect lines.has("The limit is first exceeded at scale {scale}.")
}

test "the default scales are all run on a record in g" with scenarios {
  outcome = sway("clinic.csv tremor_in_g.csv --limit-mm 25")
  expect outcome.exit_code == 1
  expect outcome.stdout == """
    Natural periods
    Mode  Period (s)
       1      0.4596
       2      0.2025

    Record: 7 samples over 0.75 s, with a peak of 0.200 g at scale 1
    Time step: at most 1.0000 ms
    Drift limit: 25.00 mm

    Scale 0.25: passes
    Story  Peak drift (mm)  Permanent drift (mm)  Yielding (kJ)  Damping (kJ)
        1             3.54                  0.00           0.00          0.82
        2             2.95                  0.00           0.00          0.40
    Absorbed 1.22 kJ of the 1.22 kJ put in.

    Scale 0.5: passes
    Story  Peak drift (mm)  Permanent drift (mm)  Yielding (kJ)  Damping (kJ)
        1             7.07                  0.00           0.00          3.07
        2             5.97                  0.08           0.28          1.52
    Absorbed 4.87 kJ of the 4.87 kJ put in.

    Scale 0.75: passes
    Story  Peak drift (mm)  Permanent drift (mm)  Yielding (kJ)  Damping (kJ)
        1            11.11                  3.33           2.33          3.90
        2            10.71                  3.47           2.29          2.04
    Absorbed 10.56 kJ of the 10.56 kJ put in.

    Scale 1: passes
    Story  Peak drift (mm)  Permanent drift (mm)  Yielding (kJ)  Damping (kJ)
        1            17.01                  9.23           6.46          4.84
        2            16.01                  7.55           4.59          2.58
    Absorbed 18.48 kJ of the 18.48 kJ put in.

    Scale 1.25: passes
    Story  Peak drift (mm)  Permanent drift (mm)  Yielding (kJ)  Damping (kJ)
        1            21.77                 14.00          10.22          5.66
        2            20.33                 10.94           7.81          3.28
    Absorbed 26.97 kJ of the 26.98 kJ put in.

    Scale 1.5: OVER THE LIMIT in story 1
    Story  Peak drift (mm)  Permanent drift (mm)  Yielding (kJ)  Damping (kJ)
        1            25.18                 17.40          15.48          6.68
        2            23.18                 13.06          10.14          3.82
    Absorbed 36.12 kJ of the 36.13 kJ put in.

    Scale 1.75: OVER THE LIMIT in stories 1, 2
    Story  Peak drift (mm)  Permanent drift (mm)  Yielding (kJ)  Damping (kJ)
        1            28.26                 20.48          21.52          8.04
        2            26.21                 15.74          12.30          4.39
    Absorbed 46.24 kJ of the 46.24 kJ put in.

    Scale 2: OVER THE LIMIT in stories 1, 2
    Story  Peak drift (mm)  Permanent drift (mm)  Yielding (kJ)  Damping (kJ)
        1            30.79                 23.01          28.05          9.71
        2            28.93                 18.38          14.27          4.96
    Absorbed 56.98 kJ of the 56.99 kJ put in.

    The limit is first exceeded at scale 1.5.
    The weakest is story 1, with a peak drift of 25.18 mm at scale 1.5.

    """
}
