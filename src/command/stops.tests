// Runs that stop early, and the times that they give.
import server/scenarios
import ../main { sway }

test "a collapse is timed in Unix time, in the free sway and in the record" with scenarios {
  outcome = sway("gantry.csv unix_bump.csv --limit-mm 1000 --p-delta --scales 3,6")
  expect outcome.exit_code == 1
  expect outcome.stdout == """
    Natural periods
    Mode  Period (s)
       1      1.9151
       2      0.3148

    P-delta
    Story  Stability ratio  Collapse drift (mm)
        1           0.1308              6118.30
        2           0.0131               152.96

    Record: 4 samples over 60.50 s, with a peak of 0.204 g at scale 1
    Time step: at most 1.0000 ms
    Drift limit: 1000.00 mm

    Scale 3: OVER THE LIMIT in story 2
    Story  Peak drift (mm)  Permanent drift (mm)  Yielding (kJ)  Damping (kJ)
        1           248.77                  0.00           0.00          1.18
        2           153.62             collapsed           0.09          0.17
    Absorbed 1.44 kJ of the 3.54 kJ put in.
    Stopped at 1700000060.577 s because story 2 collapsed. These figures only go that far.

    Scale 6: OVER THE LIMIT in story 2
    Story  Peak drift (mm)  Permanent drift (mm)  Yielding (kJ)  Damping (kJ)
        1           389.35                  0.00           0.00          3.87
        2           154.13             collapsed           0.09          0.24
    Absorbed 4.19 kJ of the 13.39 kJ put in.
    Stopped at 1700000060.450 s because story 2 collapsed. These figures only go that far.

    The first collapse seen is at scale 3, in story 2.
    The limit is first exceeded at scale 3.
    The weakest is story 2, which collapses at scale 3.

    """
}

test "a short --max-step doesn't skew a collapse's Unix time" with scenarios {
  study = "gantry.csv unix_bump.csv --limit-mm 1000 --p-delta --scales 3 --max-step 0.00002"
  expect sway(study).stdout.contains("Stopped at 1700000060.576 s because story 2")
}

// These are at 0.5765 s and 0.4495 s. Either millisecond would be right, and the rounding in the
// sum decides which is shown.
test "a stop that's halfway between two milliseconds is shown as the plain sum of its steps"
    with scenarios {
  study = "gantry.csv bump.csv --limit-mm 1000 --p-delta --scales 3,6 --max-step 0.0005"
  report = sway(study).stdout
  expect report.contains("Stopped at 0.576 s") and report.contains("Stopped at 0.450 s")
}

test "a run that stops unconverged, with no peak over the limit, is unfinished" with scenarios {
  study = "cabin.csv early_waves.csv --limit-mm 100 --scales 0.25,1.25"
  outcome = sway("{study} --max-iterations 1 --max-halvings 3")
  expect outcome.exit_code == 3
  expect outcome.stdout == """
    Natural periods
    Mode  Period (s)
       1      0.6283

    Record: 7 samples over 1.50 s, with a peak of 0.408 g at scale 1
    Time step: at most 1.0000 ms
    Drift limit: 100.00 mm

    Scale 0.25: passes
    Story  Peak drift (mm)  Permanent drift (mm)  Yielding (kJ)  Damping (kJ)
        1            16.81                  0.00           0.00          1.02
    Absorbed 1.02 kJ of the 1.02 kJ put in.

    Scale 1.25: UNFINISHED, so it doesn't pass
    Story  Peak drift (mm)  Permanent drift (mm)  Yielding (kJ)  Damping (kJ)
        1            39.99                  0.00           0.00          0.79
    Absorbed 0.79 kJ of the 11.66 kJ put in.
    Subdivided 3 steps.
    Stopped at -0.699 s because a step wouldn't converge. These figures only go that far.

    No verdict: the limit wasn't seen to be exceeded, but scale 1.25 didn't finish.

    """
}

test "a run that goes over the limit and then won't converge exceeds it" with scenarios {
  study = "tall_cabin.csv early_waves.csv --limit-percent 0.875 --p-delta --scales 0.25,2"
  outcome = sway("{study} --max-iterations 1 --max-halvings 0")
  expect outcome.exit_code == 1
  expect outcome.stdout == """
    Natural periods
    Mode  Period (s)
       1      0.6362

    P-delta
    Story  Stability ratio  Collapse drift (mm)
        1           0.0245              1631.55

    Record: 7 samples over 1.50 s, with a peak of 0.408 g at scale 1
    Time step: at most 1.0000 ms
    Drift limit: 0.875% of story height

    Scale 0.25: passes
    Story  Peak drift (mm)  Peak drift (%)  Permanent drift (mm)  Yielding (kJ)  Damping (kJ)
        1            17.50           0.438                  0.00           0.00          1.13
    Absorbed 1.13 kJ of the 1.13 kJ put in.

    Scale 2: OVER THE LIMIT in story 1
    Story  Peak drift (mm)  Peak drift (%)  Permanent drift (mm)  Yielding (kJ)  Damping (kJ)
        1            39.93           0.998                  0.00           0.00          1.06
    Absorbed 1.06 kJ of the 16.87 kJ put in.
    Stopped at -0.759 s because a step wouldn't converge. These figures only go that far.

    The limit is first exceeded at scale 2.
    The weakest so far is story 1, which had drifted 39.93 mm (0.998%) when that run stopped.

    """
}
