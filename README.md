# sway

This command shakes a model of a building with an earthquake record, harder and harder, and finds
its weakest story. It's for a structural engineer's early design studies.

You give it each floor's mass, each story's stiffness, strength and damping, and a limit on drift,
which is how far one floor moves sideways from the floor below. It runs the record at several
scales, and lets stories yield and stay bent. It reports the natural periods, each story's drifts
and absorbed energy, and the first tested scale that exceeds the limit.

## Running a study
Build the command, and give it a building, a record and a limit:

    stet build
    tmp/main examples/office.csv examples/quake.csv --limit-mm 30 --scales 0.5,1,1.5

That prints the natural periods and a table for each scale, and ends:

    Scale 1.5: OVER THE LIMIT in stories 1, 3
    Story  Peak drift (mm)  Permanent drift (mm)  Yielding (kJ)  Damping (kJ)
        1            40.00                 20.35         268.32        161.79
        2            20.14                  2.21          20.31        114.31
        3            83.63                 57.93         293.51        128.13
        4            12.51                  0.00           0.00         35.90
    Absorbed 1022.27 kJ of the 1022.37 kJ put in.

    The limit is first exceeded at scale 1.
    The weakest is story 3, with a peak drift of 36.19 mm at scale 1.

`--limit-mm` sets the same limit for every story. `--scales` lists increasing factors on the record,
and they default to 0.25 to 2, in quarters. `--help` lists all of the options. One that takes a
value is bad input if it's given twice, even with the same value, but `--p-delta` and `--refine` may
be repeated.

### Exit codes
| Code | What it means |
|-|-|
| 0 | Every run passes. |
| 1 | The limit is exceeded, or a story collapses. |
| 2 | The input is bad. |
| 3 | No excess or collapse was seen, but a run didn't finish. |
| 4 | The output was lost. |

### Input files
Both files are CSV, and the column names give the units.

- **The building** has the columns `story,mass_t,stiffness_kN/m,strength_kN,damping_kNs/m`, and a
  row for each story, from 1 at the ground. The mass is that of the floor on top of the story. The
  damping is a viscous coefficient: for a ratio ζ in a first mode of period T, use
  ζ × T × stiffness / π. `--limit-percent` and `--p-delta` also need a column `height_m`. Without
  those options, heights and weight play no part in a study.
- **The record** has the column `time_s`, and either `acceleration_g` or `acceleration_m/s2`. The
  times must increase, but needn't be evenly spaced. The record in examples/ is synthetic.

**No cell may hold a line break,** in either file and in any column, the header included. A note
that runs over two lines can't be told from ditto marks (`"`), which would swallow the rows between
them. Such a file is refused, with the line on which the cell begins. Quoted cells on one line are
fine.

Columns with other names are ignored. But **a repeated column name, text that isn't UTF-8 or a short
row gets a file refused,** even in a column that's ignored.

## Closing in on the scale
`--refine` closes in on the scale that exceeds the limit, to within 0.01.

    tmp/main examples/office.csv examples/quake.csv --limit-mm 30 --refine

Of the default scales, 0.75 passes and 1 doesn't. So that adds runs at 0.87, 0.93, 0.9 and 0.91,
reports them among the others in order of scale, and ends:

    The limit is first exceeded at scale 0.91.
    The building passes at scale 0.9.
    The weakest is story 3, with a peak drift of 30.00 mm at scale 0.91.

**It only searches that one gap,** between the first given scale that exceeds the limit and the one
before it, or 0. Stronger shaking doesn't always mean more drift, so a weaker scale that wasn't run
may exceed the limit too. The line about passing is left out if the gap still starts at 0, or if the
run at its bottom didn't finish. The added runs, 17 at most, are made one after another, and no
scale may be above 1000.

## Limits in percent, and collapse
`--limit-percent` takes the place of `--limit-mm`, and limits each story to a share of its own
height. `--p-delta` works with either. It adds the P-delta effect, in which the weight on a leaning
story pushes it further, and may collapse it.

    tmp/main examples/office.csv examples/quake.csv --limit-percent 2 --p-delta --scales 1,1.5,20

That adds a table of each story's stability ratio and collapse drift, and ends:

    Scale 20: OVER THE LIMIT in stories 1, 2, 3
    Story  Peak drift (mm)  Peak drift (%)  Permanent drift (mm)  Yielding (kJ)  Damping (kJ)
        1           932.72           20.73                340.32       27407.07      32347.33
        2          1651.02           47.17             collapsed       12399.77      10548.68
        3           556.50           15.90                403.01        7100.64       4839.19
        4            40.09            1.15                 16.53         233.95        192.46
    Absorbed 95069.08 kJ of the 96354.55 kJ put in.
    Stopped at 6.700 s because story 2 collapsed. These figures only go that far.

    The first collapse seen is at scale 20, in story 2.
    The limit is first exceeded at scale 1.5.
    The weakest is story 3, with a peak drift of 103.95 mm (2.97%) at scale 1.5.

Without `--p-delta`, that peak is 83.63 mm (2.39%). **A collapse is only an estimate,** since
stories still neither harden nor lose strength. A real story would be likely to fail long before it
had drifted as far as these.

Either kind of limit is shown with the fewest decimals, from two to six, that give it exactly, or
else rounded to six. The figures that are judged against it get as many. Those are the peak drifts
in the limit's own unit, and the figure in `No drift can exceed`. So `--limit-percent 0.333` tells
0.332% from 0.334%.

## How it works
Each story is an elastic-perfectly-plastic spring beside a damper. There's no hardening or loss of
strength, and without `--p-delta` nothing can collapse.

Each run starts from rest, and uses Newmark's average acceleration method with Newton's iteration.
A step that won't converge is halved, up to 12 times over, and then ends the run. After the record,
the building sways freely until its drifts can no longer change. One with little damping may still
be swaying after 200 periods, or half an hour if that's sooner. That run passes only if the energy
that's left couldn't take any story past its limit or collapse it, and is otherwise unfinished.

**Nothing limits the work of subdividing,** so `--max-iterations 1` with a large `--max-halvings`
can take very long.

A run that would take over ten billion steps at the starting step is refused before it starts. A
drift or an input energy that overflows stops its run.

On a long stretch of still ground, a velocity or a force that has died away to 1e-100 of its story's
peak is set to zero. That's too little to show, and smaller numbers can slow a processor badly.

### P-delta
A story of height h carries W, the weight of its own floor and all above, with g = 9.80665 m/s². At
a drift d it resists with W × d / h less force, and the periods use its stiffness less W / h.

- **Its stability ratio** is W / (stiffness × h). A ratio of 1 or more is bad input.
- **Its permanent drift** is where it would stand at rest: its net slip / (1 − stability ratio).
- **It collapses** when a step ends with its drift beyond strength × h / W, either way. That stops
  the run, and the story is over the limit however large that is. Like any run that stops early, it
  isn't checked at a shorter step.
- **The energy put in** includes the weight's work, W × d² / (2h) at the drift that the run ends
  with.
- **A story that already leans** takes less energy to yield or topple. If the energy that's left in
  a swaying run could topple one, the report says `It could still collapse.`

### Checking the time step
Each run is repeated with every step cut in half. The two agree if, in every story, their peak
drifts differ by no more than 1% of the finer run's peak plus 0.01 mm, and then the coarser one is
reported. Otherwise the finer one takes its place, and is checked in the same way. All of a scale's
figures come from the one run that's reported, and a repeat says so: `Run at 1/4 of the time step.`

If 1/8 and 1/16 of the step still disagree, the run at 1/16 is reported as unsettled: `The drifts
still depend on the time step`. It exceeds the limit if one of its peaks does, and is otherwise
unfinished. A run or a repeat that stops early is reported as stopped, and isn't repeated further.
If the conclusion takes the weakest story from a run that's unsettled or still swaying, it ends with
`That peak may not be final.`

The check starts from the step on the `Time step:` line, which `--max-step` can shorten but not
lengthen. A scale takes about three times the work of one run if it agrees at once, and about 31
times if it goes on to 1/16.

The check leaves two doubts, and a shorter `--max-step` helps with both.

- **Two steps can agree by chance,** most of all for a stiff story with little damping. One with a
  period of 39 ms, under a soft one and struck twice 4.004 s apart, agrees at once with a peak
  that's 10% low.
- **A drift within about 1% of the limit is still a close call.** The limit plays no part in the
  check, so two runs that agree can be on either side of it.

## What's proved
The proofs cover how runs are stepped, checked and judged, for every input. They don't cover reading
the input, the physics or the layout of the report. Those are only tested, and these rules depend on
them.

### Stepping
- A run has every story, in order, with the mass, stiffness, strength and damping that were read.
  With `--p-delta`, each also carries the weight of its own floor and all above, and has a stability
  ratio below 1.
- Samples are accepted as a record just when there are at least two, and their times increase.
- The starting step is worked out from the periods by the rule in NOTES.md.
- A finished run has followed each interval of the record once, in order and at its own scale, in
  equal steps along the line between the two samples. A repeat at 1/n of the step takes n times as
  many.
- A step counts only if it converged or both of its halves were taken. Otherwise it ends the run.
- A story's spring never carries more than its strength, and a step only changes how bent a story is
  if its spring is at that strength. No step lowers a story's peak, or leaves it below the story's
  drift.
- No step counts as converged if it leaves a story beyond its collapse drift, either way. A run that
  ends in a collapse has a story whose peak is beyond that drift.

### Checking
- A run is at rest only if the energy that's left can't yield any story or take one past its peak.
  If it's still swaying, it's judged by all the energy that's left.
- A run only counts as at rest or still swaying, and so can only pass, if the same run at half its
  step ran to its end with peaks that agree.
- A scale's figures all come from one run, and only one at 1/16 of the step can be unsettled.

### Judging
- A run passes just when no story has collapsed or peaked over its own limit, and the building is
  either at rest, or swaying with too little energy to take any story past its limit or topple it.
  So a run that's unsettled or that stopped early never passes, whatever the limit.
- A run's list has each story that collapsed or is over its own limit exactly once, and no other.
- The scales increase, and no run before the one that's picked as the first excess exceeds the
  limit.
- Within a run, the story that's picked as drifting furthest did so, and is the lowest in a tie, as
  long as every drift is a number. A limit in percent ranks drifts as shares of height. The story
  that's picked as collapsed is the lowest that did.
- For a given energy, the figure in `No drift can exceed` covers every story before it's rounded,
  unless it isn't a number. It gives way to `It could still collapse` just when that energy could
  topple a story.
- A conclusion that takes the weakest story from an unsettled or still swaying run ends with `That
  peak may not be final.`
- Once the input is accepted and the report is written, the exit code is 1 if any scale that was
  asked for collapses or exceeds the limit, 0 if they all pass, and otherwise 3.

### Refining
- `--refine` keeps every given run, keeps the runs in order of scale, and adds none unless one
  exceeds the limit. Each added run is the one that its scale would have had if given.
- When the search ends, no multiple of 0.01 is left between the first excess and the scale before
  it.
- `The building passes` is only said of a run that passed.

## What's only tested
**Reading the input** is only tested. That covers the options and the files, their units, accepting
valid ones, refusing line breaks and repeated options, and which story is named for a stability
ratio of 1 or more. The check for line breaks is compared with the CSV parser on every text of up to
seven commas, quotes, letters, LFs, CRs and byte order marks.

**The physics** is only tested, and so are all of the numbers. That covers the periods, the motion,
and the formulas for the energy that's left in a swaying building, for how far that could take a
story, and for whether it could topple one. Periods are compared with closed forms. Drifts and
energies are compared with hand calculations, a balance of energy and of forces, and an independent
explicit integrator (to 0.5%, on damped buildings and short records). For unevenly spaced records,
that takes a short step or a further 0.005 mm. With P-delta, 60 fixed studies are compared with that
integrator, including which stories collapse and when. The numbers haven't been compared with other
software or a real record.

**Some of the stepping** is only tested:

- The record is cut into steps that are no longer than the starting step.
- The test for convergence is right, and steps converge even if stories are rigid.
- A step's halves make up the whole step, in order, and halving stops at its limit.
- A story's bend and peak are kept from each step to the next.
- The check of the time step ends at the first run to agree or to stop.
- A collapse, or any other stop, is given the right time.
- Still ground is no slower to follow than nearly still ground.

**Writing the report** is only tested, beyond what the proved rules say of its sentences:

- It shows every run, and puts the right figures and sentences in the right places, with the right
  decimals.
- The figure in `No drift can exceed` is worked out from the energy that the run had left, and is no
  larger than it need be.
- The conclusion names the right run, and the right one of its stories, and only warns of a peak
  from an unsettled or still swaying run. It's compared with a plain model, on every study of three
  runs and two stories that can be made from four drifts and five endings. With collapses and limits
  in percent, it's every study of two runs.

**The search that `--refine` makes** is only tested. That covers which scales it tries, that it
ends, and when the line about passing appears and which scale it names. The scales are compared with
a plain search in whole numbers, and every multiple of 0.01 below 1000 with the number that
`--scales` would read.
