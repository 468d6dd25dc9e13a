# Notes

## Rules that must always hold
1. Whatever the limit, a run only passes if it finished, no story collapsed or still could, and its
   peaks agreed with those of the same run at half its step.
2. A step that won't converge is subdivided or ends the run. It's never accepted or skipped.
3. Every story that collapsed or is over its own limit is listed exactly once, and no other is.
4. The strength that's reported is the first tested one that exceeds the limit.
5. A record with a repeated or backward time is refused.
6. No story or sample is silently lost, and no option's value is silently replaced by another.
7. No story's frame carries more than its strength, and a story that has yielded stays bent.
8. The periods and drifts are those of the building that was entered, and all the energy that the
   ground and the weight put in is accounted for.
9. The conclusion never quotes a peak from an unsettled or still swaying run without its warning.
10. The figure in `No drift can exceed` covers every story.
11. A scale that `--refine` adds is reported just as it would be if it had been given in `--scales`.
12. The report states the limit that was given, to as many as six decimals.

## Other rules

### Input
- Masses, stiffnesses, strengths, scales and the limit must be above zero. Damping may be zero.
- An LF, a CR LF or a lone CR in a cell is a line break. Lines are counted by their LFs, from 1.
- If several stories have a stability ratio of 1 or more, the lowest is named. A ratio within 1e-12
  of 1 counts as 1, since rounding can take an exact 1 just below it.
- A building whose periods are out of a float's range is refused.

### Steps and times
- The ground's acceleration is linear between samples, and zero after the last. No baseline
  correction is made.
- Ground that's exactly still takes no longer to follow than ground that's nearly still.
- The starting time step is 1/40 of the shortest period, kept between 1/4000 and 1/400 of the
  longest. It's never over 1 ms, and never spans a sample.
- A repeat cuts the steps that were planned, in the record and in the free sway. It subdivides those
  that won't converge for itself, with the whole of `--max-halvings`, and `Subdivided` counts only
  those.
- Whatever stops a run, its time is on the record's own clock, and is right to the millisecond
  that's shown. One that's halfway between two may be shown as either. From about 1e12 s on, a float
  can't hold even the record's own times that closely.
- Rounding in a record's times can add a step to an interval. So the same record from another start
  may have its steps end in other places, and stop up to a step sooner or later.

### Judging a run
- A drift counts in either direction, and one that's exactly at the limit is within it. It's judged
  before it's rounded, so one that prints as the limit may be over it.
- A permanent drift has a sign, which is positive in the record's positive direction.
- A run that stops early exceeds the limit if it went over it before it stopped. A repeat that stops
  is judged by its own peaks, even if the coarser run went over the limit.
- A collapse is timed at the end of its step, which may be a subdivided one. Every story that's then
  beyond its collapse drift, and not exactly at it, has collapsed, and sentences name the lowest.
  The others give the permanent drift of their slip so far. If that step also overflowed, the run is
  reported as a collapse.

### The conclusion
- Every scale is run, even after one exceeds the limit. If a run that's weaker than the first excess
  didn't finish, the conclusion says that the limit may be exceeded sooner.
- The weakest story is the one that drifts furthest at the first scale that exceeds the limit, or in
  any run if they all pass. That needn't be the one with the least strength. With `--limit-percent`,
  drifts are ranked as shares of height. A tie goes to the lowest story, and then to the lowest
  scale. If the first run to exceed the limit collapsed, it's the lowest story that did. If runs are
  unfinished and none exceeds the limit, no story is named.

### Refining
- `--refine` runs the middle multiple of 0.01 that's strictly inside its gap, or the lower of two.
  That becomes the top if it exceeds the limit, and otherwise the bottom, even if it's unfinished,
  until none is inside. The conclusion gives the final bottom straight after the top, if its run
  passed.
- `--refine` refuses a scale that's too large even if nothing would have been searched.
