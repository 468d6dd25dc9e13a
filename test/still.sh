#!/bin/sh
# Follows a shock with an aftershock an hour later, and times the still ground between the two.
set -eu
examples="$(dirname "$0")/../examples"

# The first shock ends on the acceleration $1. Prints the processor's seconds, which are steadier
# than the clock's while other scripts run.
time_study() (
  cat > record.csv <<END
time_s,acceleration_m/s2
0,0
0.25,3
0.5,0
0.75,-4
1,0
1.25,1
1.5,$1
3600,0
3600.25,3
3600.5,0
3600.75,-4
3601,0
3601.25,1
3601.5,0
END
  code=0
  "$PROGRAM" "$examples/office.csv" record.csv --limit-mm 60 --scales 0.9 > "$2" || code=$?
  [ "$code" = 1 ]
  times > spent
  awk -F '[ms]' 'NR == 2 { print 60 * $1 + $2 }' spent
)

still=$(time_study 0 still.out)
nearly=$(time_study 1e-9 nearly.out)
diff still.out nearly.out
diff - still.out <<'END'
Natural periods
Mode  Period (s)
   1      0.6443
   2      0.2484
   3      0.1692
   4      0.1349

Record: 14 samples over 3601.50 s, with a peak of 0.408 g at scale 1
Time step: at most 1.0000 ms
Drift limit: 60.00 mm

Scale 0.9: OVER THE LIMIT in story 1
Story  Peak drift (mm)  Permanent drift (mm)  Yielding (kJ)  Damping (kJ)
    1            64.27                 46.77         196.43         97.06
    2            19.82                  2.20           8.15         68.72
    3            55.80                 40.81          99.03         56.01
    4             8.21                  0.00           0.00         10.89
Absorbed 536.28 kJ of the 536.34 kJ put in.

The limit is first exceeded at scale 0.9.
The weakest is story 1, with a peak drift of 64.27 mm at scale 0.9.
END

# They should take about as long. The factor of 3 allows for a busy machine.
echo "still ground took $still s, and nearly still ground $nearly s"
awk "BEGIN { exit !($still <= 3 * $nearly) }"
