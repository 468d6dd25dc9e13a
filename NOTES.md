# Notes

## Open questions about the spec
None.

## Rules that must always hold
1. An unfinished run never counts as passing.
2. A step that won't converge is subdivided or ends the run. It's never accepted or skipped.
3. Every story that collapsed or is over its own limit is listed exactly once, and no other is.
4. The strength that's reported is the first tested one that exceeds the limit.
5. A record with a repeated or backward time is refused.
6. No story's frame carries more than its strength, and a story that has yielded stays bent.
7. The periods and drifts are those of the building that was entered, and all the energy that the
   ground and the weight put in is accounted for.
8. No run passes unless its peaks agreed with those of the same run at half its step.
9. The conclusion never quotes a peak from an unsettled or still swaying run without its warning.
10. A run in which a story collapsed, or still could, never passes, whatever the limit.
11. Without `--limit-percent` and `--p-delta`, a study's report owes nothing to heights or weight.
12. A scale that `--refine` adds is reported just as it would be if it had been given in `--scales`.
13. The figure in `No drift can exceed` covers every story.
14. No story or sample is silently lost, and no option's value is silently replaced by another.
15. The report states the limit that was given, to as many as six decimals.

## Other rules
- The drift limit is either one length for every story, or one share of each story's own height.
- A story is elastic-perfectly-plastic, and its damping is the coefficient of a viscous damper.
- The weakest story is the one that drifts furthest at the first strength of shaking that exceeds
  the limit. That needn't be the one with the least strength. With `--limit-percent`, drifts are
  ranked as shares of height. If that run collapsed, it's the lowest story that did.
- A run that's still swaying when time runs out, and isn't unsettled, passes if the energy that's
  left couldn't take any story past its own limit, or collapse one.
- A drift counts in either direction, and one that's exactly at the limit is within it. It's
  judged before it's rounded, so one that prints as the limit may be over it.
  One that's exactly at the collapse drift hasn't collapsed.
- A permanent drift has a sign, which is positive in the record's positive direction.
- Every scale is run, even after one exceeds the limit. They default to 0.25 to 2, in quarters.
- A run that went over the limit before it stopped counts as exceeding it. If a weaker run didn't
  finish, the conclusion says that the limit may be exceeded sooner.
- If every run passes, the weakest story is the one with the largest drift in any run. A tie goes
  to the lowest story, and then to the lowest scale. If runs are unfinished and none exceeds the
  limit, no story is named.
- The ground's acceleration is linear between samples, and zero after the last. No baseline
  correction is made.
- Ground that's exactly still takes no longer to follow than ground that's nearly still.
- The starting time step is 1/40 of the shortest period, kept between 1/4000 and 1/400 of the
  longest. It's never over 1 ms, and never spans a sample. `--max-step` can only shorten it.
- A repeat cuts the steps that were planned, in the record and in the free sway. It subdivides those
  that won't converge for itself, with the whole of `--max-halvings`, and `Subdivided` counts only
  those.
- A repeat that stops early is judged by its own peaks, even if the coarser run went over the limit.
- Input that would need over ten billion steps in one run at the starting step, or whose periods are
  out of a float's range, is refused.
- Masses, stiffnesses, strengths, scales and the limit must be above zero. Damping may be zero.
  Columns with other names are ignored, and so is `height_m` unless an option needs it.
- An LF, a CR LF or a lone CR in a cell is a line break. Lines are counted by their LFs, from 1.
- With `--p-delta`, the lowest story whose stability ratio is 1 or more is named as bad input. A
  ratio within 1e-12 of 1 counts as 1, since rounding can take an exact 1 just below it.
- A collapse is timed at the end of its step, which may be a subdivided one. Every story that's
  beyond its collapse drift then has collapsed, and sentences name the lowest. If that step also
  overflowed, the run is reported as a collapse.
- Whatever stops a run, its time is on the record's own clock, and is right to the millisecond
  that's shown. One that's halfway between two may be shown as either. From about 1e12 s on, a float
  can't hold even the record's own times that closely.
- Rounding in a record's times can add a step to an interval. So the same record from another start
  may have its steps end in other places, and stop up to a step sooner or later.
- The other stories of a collapsed run give the permanent drift of their slip so far.
- `--refine` searches one gap, from the first given scale that exceeds the limit down to the scale
  before it, or 0. It runs the middle multiple of 0.01 that's strictly inside, or the lower of two.
  That becomes the top if it exceeds the limit, and otherwise the bottom, until none is inside.
- With `--refine`, the conclusion gives the final bottom straight after the top, if its run passed.
  An unfinished run becomes the bottom too, and the line about passing is then left out.
- With `--refine`, any scale above 1000 is bad input, even if nothing would have been searched.
