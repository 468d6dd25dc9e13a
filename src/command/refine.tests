// Closing in on the first excess, with --refine.
import server/scenarios
import ../main { sway }

test "--refine closes in on a limit in percent" with scenarios {
  outcome = sway("hotel.csv waves.csv --limit-percent 1.05 --scales 0.5,1,1.5 --refine")
  expect outcome.exit_code == 1
  expect outcome.stdout == """
    Natural periods
    Mode  Period (s)
       1      0.6930
       2      0.2627
       3      0.1728
       4      0.1380

    Record: 7 samples over 1.50 s, with a peak of 0.408 g at scale 1
    Time step: at most 1.0000 ms
    Drift limit: 1.05% of story height

    Scale 0.5: passes
    Story  Peak drift (mm)  Peak drift (%)  Permanent drift (mm)  Yielding (kJ)  Damping (kJ)
        1            23.01            0.42                  1.83           6.60         43.75
        2            14.28            0.43                  0.00           0.00         17.57
        3            14.53            0.48                  1.86           3.54         12.16
        4             6.43            0.21                  0.00           0.00          2.58
    Absorbed 86.20 kJ of the 86.21 kJ put in.

    Scale 0.75: passes
    Story  Peak drift (mm)  Peak drift (%)  Permanent drift (mm)  Yielding (kJ)  Damping (kJ)
        1            49.65            0.90                 28.48         102.51         76.34
        2            16.43            0.50                  0.00           0.00         26.83
        3            29.16            0.97                 15.44          33.32         20.76
        4             7.42            0.25                  0.00           0.00          4.00
    Absorbed 263.76 kJ of the 263.79 kJ put in.

    Scale 0.78: passes
    Story  Peak drift (mm)  Peak drift (%)  Permanent drift (mm)  Yielding (kJ)  Damping (kJ)
        1            54.04            0.98                 32.79         118.56         81.76
        2            16.63            0.50                  0.00           0.00         28.00
        3            31.33            1.04                 16.80          39.02         22.13
        4             7.51            0.25                  0.00           0.00          4.20
    Absorbed 293.67 kJ of the 293.70 kJ put in.

    Scale 0.79: OVER THE LIMIT in story 3
    Story  Peak drift (mm)  Peak drift (%)  Permanent drift (mm)  Yielding (kJ)  Damping (kJ)
        1            55.56            1.01                 34.16         124.62         83.37
        2            16.70            0.51                  0.00           0.00         28.28
        3            32.11            1.07                 17.29          41.05         22.52
        4             7.54            0.25                  0.00           0.00          4.25
    Absorbed 304.08 kJ of the 304.11 kJ put in.

    Scale 0.81: OVER THE LIMIT in stories 1, 3
    Story  Peak drift (mm)  Peak drift (%)  Permanent drift (mm)  Yielding (kJ)  Damping (kJ)
        1            58.62            1.07                 36.90         136.78         86.57
        2            16.83            0.51                  0.00           0.00         28.80
        3            33.47            1.12                 18.08          45.36         23.26
        4             7.58            0.25                  0.00           0.00          4.33
    Absorbed 325.10 kJ of the 325.13 kJ put in.

    Scale 0.87: OVER THE LIMIT in stories 1, 3
    Story  Peak drift (mm)  Peak drift (%)  Permanent drift (mm)  Yielding (kJ)  Damping (kJ)
        1            67.81            1.23                 45.11         173.39         96.26
        2            17.19            0.52                  0.00           0.00         30.13
        3            36.02            1.20                 19.04          60.20         25.39
        4             7.59            0.25                  0.00           0.00          4.54
    Absorbed 389.90 kJ of the 389.94 kJ put in.

    Scale 1: OVER THE LIMIT in stories 1, 3
    Story  Peak drift (mm)  Peak drift (%)  Permanent drift (mm)  Yielding (kJ)  Damping (kJ)
        1            80.63            1.47                 55.63         262.96        116.64
        2            17.76            0.54                  0.14           0.52         31.98
        3            41.76            1.39                 21.60          93.92         30.20
        4             7.90            0.26                  0.00           0.00          4.88
    Absorbed 541.11 kJ of the 541.16 kJ put in.

    Scale 1.5: OVER THE LIMIT in stories 1, 3
    Story  Peak drift (mm)  Peak drift (%)  Permanent drift (mm)  Yielding (kJ)  Damping (kJ)
        1           130.58            2.37                 99.21         704.04        269.39
        2            23.26            0.70                  5.64          20.87         38.86
        3            85.78            2.86                 54.60         253.71         68.72
        4             9.52            0.32                  0.00           0.00          6.80
    Absorbed 1362.40 kJ of the 1362.53 kJ put in.

    The limit is first exceeded at scale 0.79.
    The building passes at scale 0.78.
    The weakest is story 3, with a peak drift of 32.11 mm (1.07%) at scale 0.79.

    """
}

test "--refine closes in on a collapse" with scenarios {
  outcome = sway("gantry.csv bump.csv --limit-mm 1000 --scales 0.5,3 --p-delta --refine")
  expect outcome.exit_code == 1
  expect outcome.stdout == """
    Natural periods
    Mode  Period (s)
       1      1.9151
       2      0.3148

    P-delta
    Story  Stability ratio  Collapse drift (mm)
        1           0.1308              6118.30
        2           0.0131               152.96

    Record: 3 samples over 0.50 s, with a peak of 0.204 g at scale 1
    Time step: at most 1.0000 ms
    Drift limit: 1000.00 mm

    Scale 0.5: passes
    Story  Peak drift (mm)  Permanent drift (mm)  Yielding (kJ)  Damping (kJ)
        1            47.63                  0.00           0.00          0.09
        2             3.90                 -1.93           0.00          0.00
    Absorbed 0.09 kJ of the 0.09 kJ put in.

    Scale 0.81: passes
    Story  Peak drift (mm)  Permanent drift (mm)  Yielding (kJ)  Damping (kJ)
        1            73.65                  0.00           0.00          0.20
        2            58.88                -57.64           0.03          0.01
    Absorbed 0.24 kJ of the 0.25 kJ put in.

    Scale 0.96: passes
    Story  Peak drift (mm)  Permanent drift (mm)  Yielding (kJ)  Damping (kJ)
        1            86.07                  0.00           0.00          0.27
        2           102.85               -102.19           0.06          0.03
    Absorbed 0.36 kJ of the 0.36 kJ put in.

    Scale 1.04: passes
    Story  Peak drift (mm)  Permanent drift (mm)  Yielding (kJ)  Damping (kJ)
        1            92.68                  0.00           0.00          0.31
        2           136.74               -136.53           0.08          0.04
    Absorbed 0.43 kJ of the 0.43 kJ put in.

    Scale 1.05: passes
    Story  Peak drift (mm)  Permanent drift (mm)  Yielding (kJ)  Damping (kJ)
        1            93.50                  0.00           0.00          0.31
        2           145.49               -145.39           0.09          0.04
    Absorbed 0.44 kJ of the 0.44 kJ put in.

    Scale 1.06: OVER THE LIMIT in story 2
    Story  Peak drift (mm)  Permanent drift (mm)  Yielding (kJ)  Damping (kJ)
        1            94.33                  0.00           0.00          0.32
        2           152.96             collapsed           0.09          0.05
    Absorbed 0.45 kJ of the 0.45 kJ put in.
    Stopped at 3.052 s because story 2 collapsed. These figures only go that far.

    Scale 1.08: OVER THE LIMIT in story 2
    Story  Peak drift (mm)  Permanent drift (mm)  Yielding (kJ)  Damping (kJ)
        1            95.97                  0.00           0.00          0.33
        2           152.97             collapsed           0.09          0.05
    Absorbed 0.47 kJ of the 0.47 kJ put in.
    Stopped at 2.608 s because story 2 collapsed. These figures only go that far.

    Scale 1.12: OVER THE LIMIT in story 2
    Story  Peak drift (mm)  Permanent drift (mm)  Yielding (kJ)  Damping (kJ)
        1            99.27                  0.00           0.00          0.30
        2           153.01             collapsed           0.09          0.06
    Absorbed 0.45 kJ of the 0.50 kJ put in.
    Stopped at 1.187 s because story 2 collapsed. These figures only go that far.

    Scale 1.75: OVER THE LIMIT in story 2
    Story  Peak drift (mm)  Permanent drift (mm)  Yielding (kJ)  Damping (kJ)
        1           151.00                  0.00           0.00          0.43
        2           153.27             collapsed           0.09          0.11
    Absorbed 0.63 kJ of the 1.23 kJ put in.
    Stopped at 0.749 s because story 2 collapsed. These figures only go that far.

    Scale 3: OVER THE LIMIT in story 2
    Story  Peak drift (mm)  Permanent drift (mm)  Yielding (kJ)  Damping (kJ)
        1           248.77                  0.00           0.00          1.18
        2           153.62             collapsed           0.09          0.17
    Absorbed 1.44 kJ of the 3.54 kJ put in.
    Stopped at 0.577 s because story 2 collapsed. These figures only go that far.

    The first collapse seen is at scale 1.06, in story 2.
    The limit is first exceeded at scale 1.06.
    The building passes at scale 1.05.
    The weakest is story 2, which collapses at scale 1.06.

    """
}

test "--refine starts from 0 if the first scale exceeds the limit" with scenarios {
  outcome = sway("kiosk.csv bump.csv --limit-mm 2 --scales 0.5,1 --refine")
  expect outcome.exit_code == 1
  expect outcome.stdout == """
    Natural periods
    Mode  Period (s)
       1      0.3142

    Record: 3 samples over 0.50 s, with a peak of 0.204 g at scale 1
    Time step: at most 0.7854 ms
    Drift limit: 2.00 mm

    Scale 0.25: passes
    Story  Peak drift (mm)  Permanent drift (mm)  Yielding (kJ)  Damping (kJ)
        1             1.45                  0.00           0.00          0.00
    Absorbed 0.00 kJ of the 0.00 kJ put in.

    Scale 0.31: passes
    Story  Peak drift (mm)  Permanent drift (mm)  Yielding (kJ)  Damping (kJ)
        1             1.80                  0.00           0.00          0.00
    Absorbed 0.00 kJ of the 0.00 kJ put in.

    Scale 0.34: passes
    Story  Peak drift (mm)  Permanent drift (mm)  Yielding (kJ)  Damping (kJ)
        1             1.98                  0.00           0.00          0.00
    Absorbed 0.00 kJ of the 0.00 kJ put in.

    Scale 0.35: OVER THE LIMIT in story 1
    Story  Peak drift (mm)  Permanent drift (mm)  Yielding (kJ)  Damping (kJ)
        1             2.03                  0.00           0.00          0.00
    Absorbed 0.00 kJ of the 0.00 kJ put in.

    Scale 0.37: OVER THE LIMIT in story 1
    Story  Peak drift (mm)  Permanent drift (mm)  Yielding (kJ)  Damping (kJ)
        1             2.15                  0.00           0.00          0.00
    Absorbed 0.00 kJ of the 0.00 kJ put in.

    Scale 0.5: OVER THE LIMIT in story 1
    Story  Peak drift (mm)  Permanent drift (mm)  Yielding (kJ)  Damping (kJ)
        1             2.90                  0.00           0.00          0.00
    Absorbed 0.00 kJ of the 0.00 kJ put in.

    Scale 1: OVER THE LIMIT in story 1
    Story  Peak drift (mm)  Permanent drift (mm)  Yielding (kJ)  Damping (kJ)
        1             5.81                  0.00           0.00          0.02
    Absorbed 0.02 kJ of the 0.02 kJ put in.

    The limit is first exceeded at scale 0.35.
    The building passes at scale 0.34.
    The weakest is story 1, with a peak drift of 2.03 mm at scale 0.35.

    """
}

test "--refine goes down to 0.01 if every run exceeds the limit" with scenarios {
  outcome = sway("kiosk.csv bump.csv --limit-mm 0.05 --scales 0.04 --refine")
  expect outcome.exit_code == 1
  expect outcome.stdout == """
    Natural periods
    Mode  Period (s)
       1      0.3142

    Record: 3 samples over 0.50 s, with a peak of 0.204 g at scale 1
    Time step: at most 0.7854 ms
    Drift limit: 0.05 mm

    Scale 0.01: OVER THE LIMIT in story 1
    Story  Peak drift (mm)  Permanent drift (mm)  Yielding (kJ)  Damping (kJ)
        1             0.06                  0.00           0.00          0.00
    Absorbed 0.00 kJ of the 0.00 kJ put in.

    Scale 0.02: OVER THE LIMIT in story 1
    Story  Peak drift (mm)  Permanent drift (mm)  Yielding (kJ)  Damping (kJ)
        1             0.12                  0.00           0.00          0.00
    Absorbed 0.00 kJ of the 0.00 kJ put in.

    Scale 0.04: OVER THE LIMIT in story 1
    Story  Peak drift (mm)  Permanent drift (mm)  Yielding (kJ)  Damping (kJ)
        1             0.23                  0.00           0.00          0.00
    Absorbed 0.00 kJ of the 0.00 kJ put in.

    The limit is first exceeded at scale 0.01.
    The weakest is story 1, with a peak drift of 0.06 mm at scale 0.01.

    """
}

test "--refine changes nothing if no given scale exceeds the limit" with scenarios {
  outcome = sway("kiosk.csv bump.csv --limit-mm 8 --scales 0.5,1 --refine")
  expect outcome.exit_code == 0
  expect outcome.stdout == """
    Natural periods
    Mode  Period (s)
       1      0.3142

    Record: 3 samples over 0.50 s, with a peak of 0.204 g at scale 1
    Time step: at most 0.7854 ms
    Drift limit: 8.00 mm

    Scale 0.5: passes
    Story  Peak drift (mm)  Permanent drift (mm)  Yielding (kJ)  Damping (kJ)
        1             2.90                  0.00           0.00          0.00
    Absorbed 0.00 kJ of the 0.00 kJ put in.

    Scale 1: passes
    Story  Peak drift (mm)  Permanent drift (mm)  Yielding (kJ)  Damping (kJ)
        1             5.81                  0.00           0.00          0.02
    Absorbed 0.02 kJ of the 0.02 kJ put in.

    The limit isn't exceeded at any tested scale.
    The weakest is story 1, with a peak drift of 5.81 mm at scale 1.

    """

  unfinished = "cabin.csv kick.csv --limit-mm 1000 --max-iterations 1 --max-halvings 0"
  expect sway("{unfinished} --refine") == sway(unfinished)
}

test "--refine gives the bottom of a gap that has no hundredth inside" with scenarios {
  outcome = sway("kiosk.csv bump.csv --limit-mm 2 --scales 0.341,0.349 --refine")
  expect outcome.exit_code == 1
  expect outcome.stdout == """
    Natural periods
    Mode  Period (s)
       1      0.3142

    Record: 3 samples over 0.50 s, with a peak of 0.204 g at scale 1
    Time step: at most 0.7854 ms
    Drift limit: 2.00 mm

    Scale 0.341: passes
    Story  Peak drift (mm)  Permanent drift (mm)  Yielding (kJ)  Damping (kJ)
        1             1.98                  0.00           0.00          0.00
    Absorbed 0.00 kJ of the 0.00 kJ put in.

    Scale 0.349: OVER THE LIMIT in story 1
    Story  Peak drift (mm)  Permanent drift (mm)  Yielding (kJ)  Damping (kJ)
        1             2.03                  0.00           0.00          0.00
    Absorbed 0.00 kJ of the 0.00 kJ put in.

    The limit is first exceeded at scale 0.349.
    The building passes at scale 0.341.
    The weakest is story 1, with a peak drift of 2.03 mm at scale 0.349.

    """
}

// At scale 1 the shed peaks at 21.14 mm, but is left with the energy to reach 22.08 mm.
test "--refine doesn't say that the building passes at a scale that didn't finish" with scenarios {
  outcome = sway("shed.csv pulse.csv --limit-mm 21.2 --scales 0.9,1.1 --refine")
  expect outcome.exit_code == 1
  expect outcome.stdout.ends_with("""

    The limit is first exceeded at scale 1.01.
    It may be exceeded sooner, as scale 1 didn't finish.
    The weakest is story 1, with a peak drift of 21.36 mm at scale 1.01.
    That peak may not be final.

    """)
}

test "a refined report is that of the same scales given by hand, but for one line" with scenarios {
  (study, given) = each(
    ("cabin.csv swing.csv --limit-mm 90", "0.1,0.5,0.75"),
    ("tall_cabin.csv waves.csv --limit-percent 2 --p-delta --max-step 0.0005", "0.125,7"),
    ("stiff.csv strikes.csv --limit-mm 2", "0.85,1"),
  )

  refined = sway("{study} --scales {given} --refine")
  lines = refined.stdout.lines()
  scales = lines.filter_map(line => line.cut(':').0.strip_prefix("Scale "))
  by_hand = sway("{study} --scales {scales.join(",")}")
  expect scales.size > given.split(',').count() and refined.exit_code == by_hand.exit_code
  expect lines.filter(line => not line.starts_with("The building passes")) == by_hand.stdout.lines()
}

test "a scale above 1000 is bad input, but only with --refine" with scenarios {
  limit = each("8", "1e9")
  study = "kiosk.csv bump.csv --limit-mm {limit}"
  for scales in ["1,1001", "1000.001", "1e300"] {
    outcome = sway("{study} --scales {scales} --refine")
    expect outcome.exit_code == 2 and outcome.stdout == "" and outcome.stderr.contains("--refine")
  }

  expect sway("{study} --scales 1,1001").stdout.contains("Scale 1001: ")
  expect sway("{study} --scales 1,1000 --refine").stdout.contains("Scale 1000: ")
}

test "--refine searches on above runs that didn't finish, and names them" with scenarios {
  outcome = sway("shed.csv pulse.csv --limit-mm 21.2 --scales 0.94,1.02 --refine")
  expect outcome.exit_code == 1
  expect outcome.stdout == """
    Natural periods
    Mode  Period (s)
       1      0.6561
       2      0.1737

    Record: 3 samples over 0.25 s, with a peak of 0.204 g at scale 1
    Time step: at most 1.0000 ms
    Drift limit: 21.20 mm

    Scale 0.94: passes
    Story  Peak drift (mm)  Permanent drift (mm)  Yielding (kJ)  Damping (kJ)
        1            19.88                  0.00           0.00          0.00
        2             3.70                  0.00           0.00          0.00
    Absorbed 0.00 kJ of the 0.43 kJ put in.
    Still swaying long after the record, so these figures may not be final. No drift can exceed 20.75 mm from then on.

    Scale 0.98: UNFINISHED, so it doesn't pass
    Story  Peak drift (mm)  Permanent drift (mm)  Yielding (kJ)  Damping (kJ)
        1            20.72                  0.00           0.00          0.00
        2             3.86                  0.00           0.00          0.00
    Absorbed 0.00 kJ of the 0.47 kJ put in.
    Still swaying long after the record, so these figures may not be final. No drift can exceed 21.64 mm from then on.

    Scale 1: UNFINISHED, so it doesn't pass
    Story  Peak drift (mm)  Permanent drift (mm)  Yielding (kJ)  Damping (kJ)
        1            21.14                  0.00           0.00          0.00
        2             3.94                  0.00           0.00          0.00
    Absorbed 0.00 kJ of the 0.49 kJ put in.
    Still swaying long after the record, so these figures may not be final. No drift can exceed 22.08 mm from then on.

    Scale 1.01: OVER THE LIMIT in story 1
    Story  Peak drift (mm)  Permanent drift (mm)  Yielding (kJ)  Damping (kJ)
        1            21.36                  0.00           0.00          0.00
        2             3.97                  0.00           0.00          0.00
    Absorbed 0.00 kJ of the 0.50 kJ put in.
    Still swaying long after the record, so these figures may not be final. No drift can exceed 22.30 mm from then on.

    Scale 1.02: OVER THE LIMIT in story 1
    Story  Peak drift (mm)  Permanent drift (mm)  Yielding (kJ)  Damping (kJ)
        1            21.57                  0.00           0.00          0.00
        2             4.01                  0.00           0.00          0.00
    Absorbed 0.00 kJ of the 0.51 kJ put in.
    Still swaying long after the record, so these figures may not be final. No drift can exceed 22.52 mm from then on.

    The limit is first exceeded at scale 1.01.
    It may be exceeded sooner, as scales 0.98, 1 didn't finish.
    The weakest is story 1, with a peak drift of 21.36 mm at scale 1.01.
    That peak may not be final.

    """
}
