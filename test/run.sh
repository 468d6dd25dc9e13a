#!/bin/sh
# Runs README.md's examples through the built program, $PROGRAM, in an empty folder.
set -eu
examples="$(dirname "$0")/../examples"

expect_exit() {
  expected=$1
  shift
  code=0
  "$PROGRAM" "$examples/office.csv" "$examples/quake.csv" "$@" || code=$?
  [ "$code" = "$expected" ] || { echo "$*: exited with $code, not $expected" >&2; exit 1; }
}

expect_exit 1 --limit-mm 30 --scales 0.5,1,1.5 > out
head -n 10 out > beginning
diff - beginning <<'END'
Natural periods
Mode  Period (s)
   1      0.6443
   2      0.2484
   3      0.1692
   4      0.1349

Record: 401 samples over 10.00 s, with a peak of 0.400 g at scale 1
Time step: at most 1.0000 ms
Drift limit: 30.00 mm
END

tail -n 10 out > ending
diff - ending <<'END'
Scale 1.5: OVER THE LIMIT in stories 1, 3
Story  Peak drift (mm)  Permanent drift (mm)  Yielding (kJ)  Damping (kJ)
    1            40.00                 20.35         268.32        161.79
    2            20.14                  2.21          20.31        114.31
    3            83.63                 57.93         293.51        128.13
    4            12.51                  0.00           0.00         35.90
Absorbed 1022.27 kJ of the 1022.37 kJ put in.

The limit is first exceeded at scale 1.
The weakest is story 3, with a peak drift of 36.19 mm at scale 1.
END

expect_exit 1 --limit-mm 30 --refine > out
scales=$(sed -n 's/^Scale \([^:]*\):.*/\1/p' out | paste -sd , -)
[ "$scales" = 0.25,0.5,0.75,0.87,0.9,0.91,0.93,1,1.25,1.5,1.75,2 ]
tail -n 3 out > ending
diff - ending <<'END'
The limit is first exceeded at scale 0.91.
The building passes at scale 0.9.
The weakest is story 3, with a peak drift of 30.00 mm at scale 0.91.
END

# The widest gap that --refine allows closes in on the same scale.
expect_exit 1 --limit-mm 30 --scales 1000 --refine > out
tail -n 3 out | diff ending -

expect_exit 1 --limit-percent 2 --p-delta --scales 1,1.5,20 > out
tail -n 12 out > ending
diff - ending <<'END'
Scale 20: OVER THE LIMIT in stories 1, 2, 3
Story  Peak drift (mm)  Peak drift (%)  Permanent drift (mm)  Yielding (kJ)  Damping (kJ)
    1           932.72           20.73                340.32       27407.07      32347.33
    2          1651.02           47.17             collapsed       12399.77      10548.68
    3           556.50           15.90                403.01        7100.64       4839.19
    4            40.09            1.15                 16.53         233.95        192.46
Absorbed 95069.08 kJ of the 96354.55 kJ put in.
Stopped at 6.700 s because story 2 collapsed. These figures only go that far.

The first collapse seen is at scale 20, in story 2.
The limit is first exceeded at scale 1.5.
The weakest is story 3, with a peak drift of 103.95 mm (2.97%) at scale 1.5.
END

expect_exit 1 --limit-percent 2 --scales 1,1.5 > out
grep -qx 'The weakest is story 3, with a peak drift of 83.63 mm (2.39%) at scale 1.5.' out

expect_exit 0 --limit-mm 30 --scales 0.5 > out

# A pass that nobody could read mustn't look like one.
if [ -w /dev/full ]; then expect_exit 4 --limit-mm 30 --scales 0.5 > /dev/full 2> err; fi
