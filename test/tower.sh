#!/bin/sh
# Shakes a tower of 100 stories for five minutes. Story 40 is a tenth as strong as the rest.
set -eu

awk 'BEGIN {
  print "story,mass_t,stiffness_kN/m,strength_kN,damping_kNs/m,height_m"
  for (i = 1; i <= 100; i++) print i ",500,2e6," (i == 40 ? 6000 : 60000) ",50000,4"
}' > tower.csv

awk 'BEGIN {
  print "time_s,acceleration_g"
  for (i = 0; i < 60000; i++) printf "%.3f,%.5f\n", i * 0.005, 0.1 * sin(i * 0.015) * sin(i * 0.0018)
}' > long.csv

code=0
"$PROGRAM" tower.csv long.csv --limit-mm 15 --scales 0.1,1 > out || code=$?
[ "$code" = 1 ]
grep -qx 'Scale 0.1: passes' out
grep -qx 'Scale 1: OVER THE LIMIT in story 40' out
grep -q '^The weakest is story 40,' out

code=0
"$PROGRAM" tower.csv long.csv --limit-percent 1 --p-delta --scales 0.1,1 > out || code=$?
[ "$code" = 1 ]
grep -qx 'Scale 0.1: passes' out
grep -qx 'The weakest is story 40, which collapses at scale 1.' out
