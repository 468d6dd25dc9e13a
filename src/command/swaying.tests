// Runs that are still swaying long after the record.
import server/scenarios
import ../main { sway }

test "the conclusion warns of a peak from a run that's still swaying" with scenarios {
  outcome = sway("barn.csv pulse.csv --limit-mm 60 --scales 1,2")
  expect outcome.exit_code == 0
  expect outcome.stdout == """
    Natural periods
    Mode  Period (s)
       1      0.4967

    Record: 3 samples over 0.25 s, with a peak of 0.204 g at scale 1
    Time step: at most 1.0000 ms
    Drift limit: 60.00 mm

    Scale 1: passes
    Story  Peak drift (mm)  Permanent drift (mm)  Yielding (kJ)  Damping (kJ)
        1            15.97                  0.00           0.00          0.00
    Absorbed 0.00 kJ of the 2.04 kJ put in.
    Still swaying long after the record, so these figures may not be final. No drift can exceed 15.97 mm from then on.

    Scale 2: passes
    Story  Peak drift (mm)  Permanent drift (mm)  Yielding (kJ)  Damping (kJ)
        1            33.02                 -8.02           3.21          0.00
    Absorbed 3.21 kJ of the 8.21 kJ put in.
    Still swaying long after the record, so these figures may not be final. No drift can exceed 33.02 mm from then on.

    The limit isn't exceeded at any tested scale.
    The weakest is story 1, with a peak drift of 33.02 mm at scale 2.
    That peak may not be final.

    """
}

test "a swaying run's reach covers a lower story that could go further than the top one"
    with scenarios {
  outcome = sway("shed.csv pulse.csv --limit-mm 30 --scales 1")
  expect outcome.exit_code == 0
  expect outcome.stdout == """
    Natural periods
    Mode  Period (s)
       1      0.6561
       2      0.1737

    Record: 3 samples over 0.25 s, with a peak of 0.204 g at scale 1
    Time step: at most 1.0000 ms
    Drift limit: 30.00 mm

    Scale 1: passes
    Story  Peak drift (mm)  Permanent drift (mm)  Yielding (kJ)  Damping (kJ)
        1            21.14                  0.00           0.00          0.00
        2             3.94                  0.00           0.00          0.00
    Absorbed 0.00 kJ of the 0.49 kJ put in.
    Still swaying long after the record, so these figures may not be final. No drift can exceed 22.08 mm from then on.

    The limit isn't exceeded at any tested scale.
    The weakest is story 1, with a peak drift of 21.14 mm at scale 1.
    That peak may not be final.

    """
}

test "a swaying run gives the largest share that any story could reach" with scenarios {
  outcome = sway("loft.csv pulse.csv --limit-percent 1 --scales 1")
  expect outcome.exit_code == 0
  expect outcome.stdout == """
    Natural periods
    Mode  Period (s)
       1      0.5321
       2      0.2142

    Record: 3 samples over 0.25 s, with a peak of 0.204 g at scale 1
    Time step: at most 1.0000 ms
    Drift limit: 1.00% of story height

    Scale 1: passes
    Story  Peak drift (mm)  Peak drift (%)  Permanent drift (mm)  Yielding (kJ)  Damping (kJ)
        1            12.09            0.24                  0.00           0.00          0.00
        2            11.07            0.44                  0.00           0.00          0.00
    Absorbed 0.00 kJ of the 0.40 kJ put in.
    Still swaying long after the record, so these figures may not be final. No drift can exceed 0.65% from then on.

    The limit isn't exceeded at any tested scale.
    The weakest is story 2, with a peak drift of 11.07 mm (0.44%) at scale 1.
    That peak may not be final.

    """
}
