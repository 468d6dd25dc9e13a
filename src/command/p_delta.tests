// Collapses, and stories that can't stand, with --p-delta.
import server/scenarios { CommandResult }
import ../main { sway }
import ../samples { tall_header }

test "with P-delta, the conclusion begins with the first collapse" with scenarios {
  outcome = sway("scaffold.csv waves.csv --limit-percent 2 --scales 0.25,1,3,4 --p-delta")
  expect outcome.exit_code == 1
  expect outcome.stdout == """
    Natural periods
    Mode  Period (s)
       1      0.8810
       2      0.3098
       3      0.2098

    P-delta
    Story  Stability ratio  Collapse drift (mm)
        1           0.0337               444.97
        2           0.0191               524.43
        3           0.0098               815.77

    Record: 7 samples over 1.50 s, with a peak of 0.408 g at scale 1
    Time step: at most 1.0000 ms
    Drift limit: 2.00% of story height

    Scale 0.25: passes
    Story  Peak drift (mm)  Peak drift (%)  Permanent drift (mm)  Yielding (kJ)  Damping (kJ)
        1            42.67            1.07                 28.63           0.17          0.10
        2             9.40            0.31                  0.00           0.00          0.03
        3             5.76            0.19                  0.00           0.00          0.01
    Absorbed 0.30 kJ of the 0.30 kJ put in.

    Scale 1: OVER THE LIMIT in story 1
    Story  Peak drift (mm)  Peak drift (%)  Permanent drift (mm)  Yielding (kJ)  Damping (kJ)
        1           131.79            3.29                 29.68           1.60          0.68
        2            34.84            1.16                 25.32           0.16          0.08
        3             9.79            0.33                  1.81           0.01          0.02
    Absorbed 2.54 kJ of the 2.54 kJ put in.

    Scale 3: OVER THE LIMIT in story 1
    Story  Peak drift (mm)  Peak drift (%)  Permanent drift (mm)  Yielding (kJ)  Damping (kJ)
        1           445.75           11.14             collapsed           2.58          3.27
        2            48.67            1.62                -39.42           0.23          0.05
        3             7.94            0.26                  0.00           0.00          0.00
    Absorbed 6.15 kJ of the 12.05 kJ put in.
    Stopped at 0.533 s because story 1 collapsed. These figures only go that far.

    Scale 4: OVER THE LIMIT in story 1
    Story  Peak drift (mm)  Peak drift (%)  Permanent drift (mm)  Yielding (kJ)  Damping (kJ)
        1           445.85           11.15             collapsed           2.59          4.17
        2            56.85            1.90                -47.76           0.28          0.10
        3             8.32            0.28                 -0.32           0.00          0.00
    Absorbed 7.13 kJ of the 20.68 kJ put in.
    Stopped at 0.450 s because story 1 collapsed. These figures only go that far.

    The first collapse seen is at scale 3, in story 1.
    The limit is first exceeded at scale 1.
    The weakest is story 1, with a peak drift of 131.79 mm (3.29%) at scale 1.

    """
}

test "a story that collapses within the limit is the weakest, though another drifts further"
    with scenarios {
  outcome = sway("gantry.csv bump.csv --limit-mm 1000 --scales 0.5,3 --p-delta")
  expect outcome.exit_code == 1
  expect outcome.stdout == """
    Natural periods
    Mode  Period (s)
       1      1.9151
       2      0.3148

    P-delta
    Story  Stability ratio  Collapse drift (mm)
        1           0.1308              6118.30
        2           0.0131               152.96

    Record: 3 samples over 0.50 s, with a peak of 0.204 g at scale 1
    Time step: at most 1.0000 ms
    Drift limit: 1000.00 mm

    Scale 0.5: passes
    Story  Peak drift (mm)  Permanent drift (mm)  Yielding (kJ)  Damping (kJ)
        1            47.63                  0.00           0.00          0.09
        2             3.90                 -1.93           0.00          0.00
    Absorbed 0.09 kJ of the 0.09 kJ put in.

    Scale 3: OVER THE LIMIT in story 2
    Story  Peak drift (mm)  Permanent drift (mm)  Yielding (kJ)  Damping (kJ)
        1           248.77                  0.00           0.00          1.18
        2           153.62             collapsed           0.09          0.17
    Absorbed 1.44 kJ of the 3.54 kJ put in.
    Stopped at 0.577 s because story 2 collapsed. These figures only go that far.

    The first collapse seen is at scale 3, in story 2.
    The limit is first exceeded at scale 3.
    The weakest is story 2, which collapses at scale 3.

    """
}

test "a run that could still collapse doesn't pass" with scenarios {
  outcome = sway("mast.csv strong_pulse.csv --limit-mm 5000 --scales 1 --p-delta")
  expect outcome.exit_code == 3
  expect outcome.stdout == """
    Natural periods
    Mode  Period (s)
       1      0.3160
       2      0.0991

    P-delta
    Story  Stability ratio  Collapse drift (mm)
        1           0.0062              8117.14
        2           0.0012              1835.49

    Record: 3 samples over 0.25 s, with a peak of 0.509 g at scale 1
    Time step: at most 0.7900 ms
    Drift limit: 5000.00 mm

    Scale 1: UNFINISHED, so it doesn't pass
    Story  Peak drift (mm)  Permanent drift (mm)  Yielding (kJ)  Damping (kJ)
        1            18.95                  0.00           0.00          0.00
        2             2.06                  0.00           0.00          0.00
    Absorbed 0.00 kJ of the 1.32 kJ put in.
    Still swaying long after the record, so these figures may not be final. It could still collapse.

    No verdict: the limit wasn't seen to be exceeded, but scale 1 didn't finish.

    """
}

test "a story that can't stand is bad input, but only with P-delta" with scenarios {
  rows = "1,300,170000,3600,2400,4\n2,300,1600,3700,2100,3\n3,200,600,1700,1300,3\n"
  own_files: List<(Text, Text)> = [("soft.csv", tall_header + rows)]
  expect sway("soft.csv waves.csv --limit-percent 2 --p-delta", own_files) == CommandResult {
    exit_code: 2,
    stderr: "sway: soft.csv: story 2 can't stand under the weight that it carries\n",
  }

  expect sway("soft.csv waves.csv --limit-percent 100 --scales 1", own_files).exit_code == 0
}
