// Runs that stop early, and the times that they give.
import server/scenarios
import ../main { sway }

test "a collapse is timed in Unix time, in the free sway and in the record" with scenarios {
  outcome = sway("gantry.csv unix_bump.csv --limit-mm 1000 --p-delta --scales 3,6")
  expect outcome.exit_code == 1
  expect outcome.stdout == """
    Natural periods
    Mode  Period (s)
       1      1.9151
       2      0.3148

    P-delta
    Story  Stability ratio  Collapse drift (mm)
        1           0.1308              6118.30
        2           0.0131               152.96

    Record: 4 samples over 60.50 s, with a peak of 0.204 g at scale 1
    Time step: at most 1.0000 ms
    Drift limit: 1000.00 mm

    Scale 3: OVER THE LIMIT in story 2
    Story  Peak drift (mm)  Permanent drift (mm)  Yielding (kJ)  Damping (kJ)
        1           248.77                  0.00           0.00          1.18
        2           153.62             collapsed           0.09          0.17
    Absorbed 1.44 kJ of the 3.54 kJ put in.
    Stopped at 1700000060.577 s because story 2 collapsed. These figures only go that far.

    Scale 6: OVER THE LIMIT in story 2
    Story  Peak drift (mm)  Permanent drift (mm)  Yielding (kJ)  Damping (kJ)
        1           389.35                  0.00           0.00          3.87
        2           154.13             collapsed           0.09          0.24
    Absorbed 4.19 kJ of the 13.39 kJ put in.
    Stopped at 1700000060.450 s because story 2 collapsed. These figures only go that far.

    The first collapse seen is at scale 3, in story 2.
    The limit is first exceeded at scale 3.
    The weakest is story 2, which collapses at scale 3.

    """
}

test "a short --max-step doesn't skew a collapse's Unix time" with scenarios {
  study = "gantry.csv unix_bump.csv --limit-mm 1000 --p-delta --scales 3 --max-step 0.00002"
  expect sway(study).stdout.contains("Stopped at 1700000060.576 s because story 2")
}

// These are at 0.5765 s and 0.4495 s. Either millisecond would be right, and the rounding in the
// sum decides which is shown.
test "a stop that's halfway between two milliseconds is shown as the plain sum of its steps"
    with scenarios {
  study = "gantry.csv bump.csv --limit-mm 1000 --p-delta --scales 3,6 --max-step 0.0005"
  report = sway(study).stdout
  expect report.contains("Stopped at 0.576 s") and report.contains("Stopped at 0.450 s")
}
