// The two kinds of limit, and the decimals that the report gives them.
import server/scenarios
import ../main { sway }

type Digit = Int where 0 <= it <= 9

// Returns how many decimals each figure has, in the first line that has this phrase.
fn decimals_in(report: Str, phrase: Str) -> List<Int> {
  line = report.lines().first_where(line => line.contains(phrase)) else panic("no such line")
  line.words()
    .filter_map(word => word.trim_chars(ascii_set("(%).")).cut('.').1.map(digits => digits.size))
}

test "a limit in percent judges and ranks each story by its own height" with scenarios {
  outcome = sway("hotel.csv waves.csv --limit-percent 1.05 --scales 0.5,0.8,1.2")
  expect outcome.exit_code == 1
  expect outcome.stdout == """
    Natural periods
    Mode  Period (s)
       1      0.6930
       2      0.2627
       3      0.1728
       4      0.1380

    Record: 7 samples over 1.50 s, with a peak of 0.408 g at scale 1
    Time step: at most 1.0000 ms
    Drift limit: 1.05% of story height

    Scale 0.5: passes
    Story  Peak drift (mm)  Peak drift (%)  Permanent drift (mm)  Yielding (kJ)  Damping (kJ)
        1            23.01            0.42                  1.83           6.60         43.75
        2            14.28            0.43                  0.00           0.00         17.57
        3            14.53            0.48                  1.86           3.54         12.16
        4             6.43            0.21                  0.00           0.00          2.58
    Absorbed 86.20 kJ of the 86.21 kJ put in.

    Scale 0.8: OVER THE LIMIT in story 3
    Story  Peak drift (mm)  Peak drift (%)  Permanent drift (mm)  Yielding (kJ)  Damping (kJ)
        1            57.12            1.04                 35.55         130.79         85.00
        2            16.77            0.51                  0.00           0.00         28.56
        3            32.91            1.10                 17.80          43.12         22.91
        4             7.57            0.25                  0.00           0.00          4.29
    Absorbed 314.67 kJ of the 314.70 kJ put in.

    Scale 1.2: OVER THE LIMIT in stories 1, 3
    Story  Peak drift (mm)  Peak drift (%)  Permanent drift (mm)  Yielding (kJ)  Damping (kJ)
        1           100.91            1.83                 72.55         427.70        163.38
        2            19.04            0.58                  1.42           5.27         34.66
        3            57.16            1.91                 32.23         153.40         41.74
        4             8.52            0.28                  0.00           0.00          5.56
    Absorbed 831.71 kJ of the 831.80 kJ put in.

    The limit is first exceeded at scale 0.8.
    The weakest is story 3, with a peak drift of 32.91 mm (1.10%) at scale 0.8.

    """
}

test "a limit of three decimals in percent is shown with them, and so are the shares"
    with scenarios {
  outcome = sway("office.csv waves.csv --limit-percent 0.333 --scales 0.43,0.432")
  expect outcome.exit_code == 1
  expect outcome.stdout == """
    Natural periods
    Mode  Period (s)
       1      0.6443
       2      0.2484
       3      0.1692
       4      0.1349

    Record: 7 samples over 1.50 s, with a peak of 0.408 g at scale 1
    Time step: at most 1.0000 ms
    Drift limit: 0.333% of story height

    Scale 0.43: passes
    Story  Peak drift (mm)  Peak drift (%)  Permanent drift (mm)  Yielding (kJ)  Damping (kJ)
        1            12.83           0.285                  0.00           0.00         13.63
        2            11.64           0.332                  0.00           0.00         11.24
        3            10.89           0.311                  0.00           0.00          7.98
        4             5.24           0.150                  0.00           0.00          1.73
    Absorbed 34.58 kJ of the 34.59 kJ put in.

    Scale 0.432: OVER THE LIMIT in story 2
    Story  Peak drift (mm)  Peak drift (%)  Permanent drift (mm)  Yielding (kJ)  Damping (kJ)
        1            12.89           0.286                  0.00           0.00         13.76
        2            11.69           0.334                  0.00           0.00         11.35
        3            10.94           0.313                  0.00           0.00          8.05
        4             5.26           0.150                  0.00           0.00          1.75
    Absorbed 34.90 kJ of the 34.91 kJ put in.

    The limit is first exceeded at scale 0.432.
    The weakest is story 2, with a peak drift of 11.69 mm (0.334%) at scale 0.432.

    """
}

test "a limit of three decimals in millimeters is shown with them, as are peaks and the reach"
    with scenarios {
  outcome = sway("shed.csv pulse.csv --limit-mm 31.5450 --scales 1")
  expect outcome.exit_code == 0
  expect outcome.stdout == """
    Natural periods
    Mode  Period (s)
       1      0.6561
       2      0.1737

    Record: 3 samples over 0.25 s, with a peak of 0.204 g at scale 1
    Time step: at most 1.0000 ms
    Drift limit: 31.545 mm

    Scale 1: passes
    Story  Peak drift (mm)  Permanent drift (mm)  Yielding (kJ)  Damping (kJ)
        1           21.144                  0.00           0.00          0.00
        2            3.935                  0.00           0.00          0.00
    Absorbed 0.00 kJ of the 0.49 kJ put in.
    Still swaying long after the record, so these figures may not be final. No drift can exceed 22.079 mm from then on.

    The limit isn't exceeded at any tested scale.
    The weakest is story 1, with a peak drift of 21.144 mm at scale 1.
    That peak may not be final.

    """
}

test "a limit has the fewest decimals from two to six that give it, or is rounded to six"
    with scenarios {
  (given, shown) = each(
    ("30", "30.00"),
    ("0.001", "0.001"),
    ("1.25e-3", "0.00125"),
    ("0.000001", "0.000001"),
    ("0.3333336", "0.333334"),
    ("0.3300001", "0.330000"),
    ("9.9999999", "10.000000"),
    ("30.000000000000004", "30.000000"),
    ("1e-9", "0.000000"),
    ("1e21", "1000000000000000000000.00"),
  )

  (option, unit) = each(("--limit-mm", " mm"), ("--limit-percent", "% of story height"))
  outcome = sway("tall_cabin.csv kick.csv {option} {given} --scales 1")
  expect outcome.stdout.lines().has("Drift limit: {shown}{unit}")
}

// The booth is still swaying at the first scale, and over any of these limits at the second.
test "any limit is shown as typed, and just the figures judged against it have its decimals" (
  whole: u8,
  digits: [Digit; 6],
  in_percent: Bool,
) with scenarios {
  if whole == 0 and digits.sum() == 0 { return }
  places = max(2, 1 + (digits.find_last_where(digit => digit > 0) else 0))
  texts = digits.map(digit => "{digit}")
  (option, unit) = if in_percent { ("percent", "% of story height") } else { ("mm", " mm") }
  peak: List<Int> = if in_percent { [2, places] } else { [places] }
  limit = "--limit-{option} {whole}.{texts.join("")}"
  report = sway("booth.csv bump.csv {limit} --scales 1,100").stdout
  expect report.lines().has("Drift limit: {whole}.{texts[..places].join("")}{unit}")
  expect decimals_in(report, "    1  ") == peak + [2, 2, 2]
  expect decimals_in(report, "Absorbed") == [2, 2]
  expect decimals_in(report, "No drift can exceed") == [places]
  expect decimals_in(report, "The weakest") == peak
}

test "a limit of seven decimals is shown with six, and so are the shares" with scenarios {
  outcome = sway("clinic.csv tremor_in_g.csv --limit-percent 0.3333333 --scales 0.5,1")
  expect outcome.exit_code == 1
  expect outcome.stdout == """
    Natural periods
    Mode  Period (s)
       1      0.4596
       2      0.2025

    Record: 7 samples over 0.75 s, with a peak of 0.200 g at scale 1
    Time step: at most 1.0000 ms
    Drift limit: 0.333333% of story height

    Scale 0.5: passes
    Story  Peak drift (mm)  Peak drift (%)  Permanent drift (mm)  Yielding (kJ)  Damping (kJ)
        1             7.07        0.157111                  0.00           0.00          3.07
        2             5.97        0.198979                  0.08           0.28          1.52
    Absorbed 4.87 kJ of the 4.87 kJ put in.

    Scale 1: OVER THE LIMIT in stories 1, 2
    Story  Peak drift (mm)  Peak drift (%)  Permanent drift (mm)  Yielding (kJ)  Damping (kJ)
        1            17.01        0.378027                  9.23           6.46          4.84
        2            16.01        0.533800                  7.55           4.59          2.58
    Absorbed 18.48 kJ of the 18.48 kJ put in.

    The limit is first exceeded at scale 1.
    The weakest is story 2, with a peak drift of 16.01 mm (0.533800%) at scale 1.

    """
}
