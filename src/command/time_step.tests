// Checking each run against the same run at half its step.
import server/scenarios
import ../main { sway }

test "a run that agrees with its first repeat says nothing of the time step's check"
    with scenarios {
  outcome = sway("office.csv lurch.csv --limit-mm 30 --scales 0.5,1.5")
  expect outcome.exit_code == 1
  expect outcome.stdout == """
    Natural periods
    Mode  Period (s)
       1      0.6443
       2      0.2484
       3      0.1692
       4      0.1349

    Record: 4 samples over 0.50 s, with a peak of 0.612 g at scale 1
    Time step: at most 1.0000 ms
    Drift limit: 30.00 mm

    Scale 0.5: OVER THE LIMIT in story 3
    Story  Peak drift (mm)  Permanent drift (mm)  Yielding (kJ)  Damping (kJ)
        1            19.16                  1.66           6.97         36.99
        2            18.62                  1.00           3.69         33.52
        3            37.52                 23.52          49.39         32.16
        4             9.36                  0.00           0.00          6.85
    Absorbed 169.58 kJ of the 169.60 kJ put in.

    Scale 1.5: OVER THE LIMIT in stories 1, 3
    Story  Peak drift (mm)  Permanent drift (mm)  Yielding (kJ)  Damping (kJ)
        1            59.53                 -8.24         318.42        105.67
        2            27.57                  9.33         108.17         55.80
        3            60.79                 46.79         282.76        108.07
        4            16.27                  3.20           5.43         13.52
    Absorbed 997.86 kJ of the 997.96 kJ put in.

    The limit is first exceeded at scale 0.5.
    The weakest is story 3, with a peak drift of 37.52 mm at scale 0.5.

    """
}

// The true peak is about 2.24 mm, and the starting step gives 1.90 mm.
test "the time step doesn't pass a story that's over the limit" with scenarios {
  outcome = sway("stiff.csv strikes.csv --limit-mm 2 --scales 1")
  expect outcome.exit_code == 1
  expect outcome.stdout == """
    Natural periods
    Mode  Period (s)
       1      4.4429
       2      0.0390

    Record: 10 samples over 4.09 s, with a peak of 1.020 g at scale 1
    Time step: at most 1.0000 ms
    Drift limit: 2.00 mm

    Scale 1: OVER THE LIMIT in story 2
    Story  Peak drift (mm)  Permanent drift (mm)  Yielding (kJ)  Damping (kJ)
        1             1.46                  0.00           0.00         32.91
        2             2.22                  0.00           0.00          2.21
    Absorbed 35.12 kJ of the 35.12 kJ put in.
    Run at 1/4 of the time step.

    The limit is first exceeded at scale 1.
    The weakest is story 2, with a peak drift of 2.22 mm at scale 1.

    """
}

// The true peak is about 2.08 mm, and the starting step gives 2.40 mm.
test "the time step doesn't fail a story that's within the limit" with scenarios {
  outcome = sway("stiff.csv later_strikes.csv --limit-mm 2.25 --scales 0.01,1")
  expect outcome.exit_code == 0
  expect outcome.stdout == """
    Natural periods
    Mode  Period (s)
       1      4.4429
       2      0.0390

    Record: 10 samples over 4.11 s, with a peak of 1.020 g at scale 1
    Time step: at most 1.0000 ms
    Drift limit: 2.25 mm

    Scale 0.01: passes
    Story  Peak drift (mm)  Permanent drift (mm)  Yielding (kJ)  Damping (kJ)
        1             0.01                  0.00           0.00          0.00
        2             0.02                  0.00           0.00          0.00
    Absorbed 0.00 kJ of the 0.00 kJ put in.

    Scale 1: passes
    Story  Peak drift (mm)  Permanent drift (mm)  Yielding (kJ)  Damping (kJ)
        1             0.99                  0.00           0.00         14.85
        2             2.11                  0.00           0.00          1.01
    Absorbed 15.86 kJ of the 15.86 kJ put in.
    Run at 1/4 of the time step.

    The limit isn't exceeded at any tested scale.
    The weakest is story 2, with a peak drift of 2.11 mm at scale 1.

    """
}

test "the check of the time step starts from --max-step" with scenarios {
  outcome = sway("stiff.csv strikes.csv --limit-mm 2 --scales 1 --max-step 0.0005")
  expect outcome.exit_code == 1
  expect outcome.stdout == """
    Natural periods
    Mode  Period (s)
       1      4.4429
       2      0.0390

    Record: 10 samples over 4.09 s, with a peak of 1.020 g at scale 1
    Time step: at most 0.5000 ms
    Drift limit: 2.00 mm

    Scale 1: OVER THE LIMIT in story 2
    Story  Peak drift (mm)  Permanent drift (mm)  Yielding (kJ)  Damping (kJ)
        1             1.46                  0.00           0.00         32.91
        2             2.22                  0.00           0.00          2.21
    Absorbed 35.12 kJ of the 35.12 kJ put in.
    Run at 1/2 of the time step.

    The limit is first exceeded at scale 1.
    The weakest is story 2, with a peak drift of 2.22 mm at scale 1.

    """
}

test "a run that never agrees with its repeat doesn't pass" with scenarios {
  outcome = sway("stiffer.csv sharp_strikes.csv --limit-mm 10 --scales 25")
  expect outcome.exit_code == 3
  expect outcome.stdout == """
    Natural periods
    Mode  Period (s)
       1      4.4429
       2      0.0099

    Record: 10 samples over 2.02 s, with a peak of 2.039 g at scale 1
    Time step: at most 1.0000 ms
    Drift limit: 10.00 mm

    Scale 25: UNFINISHED, so it doesn't pass
    Story  Peak drift (mm)  Permanent drift (mm)  Yielding (kJ)  Damping (kJ)
        1             3.35                  0.00           0.00        346.43
        2             7.02                  0.00           0.00          8.72
    Absorbed 355.15 kJ of the 355.15 kJ put in.
    Run at 1/16 of the time step.
    The drifts still depend on the time step, so these figures may not be final.

    No verdict: the limit wasn't seen to be exceeded, but scale 25 didn't finish.

    """
}

test "the conclusion warns of a peak from an unsettled run" with scenarios {
  outcome = sway("stiffer.csv sharp_strikes.csv --limit-mm 10 --scales 25,50")
  expect outcome.exit_code == 1
  expect outcome.stdout == """
    Natural periods
    Mode  Period (s)
       1      4.4429
       2      0.0099

    Record: 10 samples over 2.02 s, with a peak of 2.039 g at scale 1
    Time step: at most 1.0000 ms
    Drift limit: 10.00 mm

    Scale 25: UNFINISHED, so it doesn't pass
    Story  Peak drift (mm)  Permanent drift (mm)  Yielding (kJ)  Damping (kJ)
        1             3.35                  0.00           0.00        346.43
        2             7.02                  0.00           0.00          8.72
    Absorbed 355.15 kJ of the 355.15 kJ put in.
    Run at 1/16 of the time step.
    The drifts still depend on the time step, so these figures may not be final.

    Scale 50: OVER THE LIMIT in story 2
    Story  Peak drift (mm)  Permanent drift (mm)  Yielding (kJ)  Damping (kJ)
        1             6.71                  0.00           0.00       1385.71
        2            14.05                  0.00           0.00         34.89
    Absorbed 1420.60 kJ of the 1420.60 kJ put in.
    Run at 1/16 of the time step.
    The drifts still depend on the time step, so these figures may not be final.

    The limit is first exceeded at scale 50.
    It may be exceeded sooner, as scale 25 didn't finish.
    The weakest is story 2, with a peak drift of 14.05 mm at scale 50.
    That peak may not be final.

    """
}
