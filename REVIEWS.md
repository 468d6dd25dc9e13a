# Reviews

## 2027-01-07, at 8d33ad8: no bug found

### What was tried
- **The numbers.** 1,200 random studies of 1 to 10 stories, with and without damping and P-delta,
  were compared with a separate explicit integrator. Every collapse matched, and nothing passed that
  shouldn't have. Peaks were within 2% plus 0.02 mm, but for one undamped 0.74 mm against 0.69 mm.
- **Extreme stories.** About 400 studies had rigid, massless or locked stories. Every step converged.
- **`--refine`.** In 300 random studies, it ran the scales that a search in exact fractions does, and
  reported each as `--scales` does. The 23 given cases match.
- **Input.** Byte order marks, CRLF, stray quotes, look-alike and repeated columns, thousands
  separators, a file twice over, swapped files, links, pipes, odd numbers, times that repeat or go
  back, and stability ratios at 1 and just below. Each was read rightly, or refused with a message.
  A record that's cut short between two lines is taken as a shorter one, as the `Record:` line shows.
- **Size.** With `--refine`, a million samples took 2 s, and 160 lightly damped stories 41 s.

### Gaps for the owner to decide
The program does as README.md and NOTES.md say in each of these, but they could hurt a user.
Buildings are given as rows of `story,mass_t,stiffness_kN/m,strength_kN,damping_kNs/m,height_m`,
and the record is examples/quake.csv unless another is given.

1. **A weaker scale than the one that passes can fail, and only README.md warns of it.** With
   `1,100,52200,190,90,3` and `--limit-mm 55 --p-delta --refine`, the report says `The limit is first
   exceeded at scale 1.53. The building passes at scale 1.52.` But `--scales 1.15` exceeds the limit,
   at 56.78 mm. With `1,100,22300,150,60,3` and `--limit-mm 400 --p-delta`, every default scale up to
   2 passes and the exit code is 0, though it collapses at 1.8. The separate integrator agrees on
   both. Should the conclusion say that scales between the tested ones may fail?
2. **Two time steps that agree by chance can pass a building that fails.** Take the stories
   `1,1000,26000000,200000,300,3` and `2,10,20,100,20,6`, and a record of 0, 5, −10, 5 and 0 m/s² at
   intervals of 0.02 s, from 0 s and again from 4.004 s. `--limit-percent 0.035 --scales 1` passes
   with no warning, at 0.99 mm in story 1. With `--max-step 0.00002` it's over the limit, at 1.10 mm.
   The energy is further out, at 11.30 kJ against 23.76 kJ, and the check never compares energies or
   permanent drifts. Is one check of the peaks still enough?
3. **`--refine` heads for a close call, and doesn't say so.** On the example, `--limit-mm 30.005
   --refine` says `The building passes at scale 0.91.` With `--max-step 0.0005`, which is the step
   that checked that run, 0.91 exceeds the limit. Should a pass within 1% of the limit be flagged?
4. **Nothing limits the work of subdividing.** On the example, `--limit-mm 30 --scales 1
   --max-iterations 1 --max-halvings 28` printed nothing in 100 s, where 26 halvings stop as
   unfinished in 0.1 s. That isn't counted as a bug, since those options turn iteration off and ask
   for such steps. Should subdivided steps count towards a limit?

The other named gaps did no harm. A collapse isn't checked at a shorter step, but a tenth of the step
only moved the example's from scale 15.690 to 15.691. An unfinished bottom of `--refine`'s gap wasn't
called a pass. No run or repeat failed to converge with the default options.

## 2027-01-07, at 7eedac0: two bugs, neither of which changes a verdict

### Bugs, worst first
1. **A long stretch of still ground takes minutes, where seconds would do.** This record has a shock
   and an aftershock two hours later, in 802 samples:

       { cat examples/quake.csv
         awk -F, 'NR > 1 { printf "%.3f,%s\n", $1 + 7200, $2 }' examples/quake.csv; } > tmp/two.csv
       tmp/main examples/office.csv tmp/two.csv --limit-mm 30 --refine

   - **Right:** about 16 s, on four Intel cores. That's what it takes if the sample at 10 s is `1e-9`
     in place of `0.0000`, which needs as many steps and gives the same report, byte for byte.
   - **Seen:** 253 s, with nothing printed meanwhile. Without `--refine` it's 87 s against 6 s.
     Three stories of `100,400000,1500,1400,3`, with the shocks an hour apart, take 64 s against 5 s.
     On the example, a gap of ten minutes isn't slowed.
2. **The time of a collapse is wrong if the record's times are large, as Unix times are.** This
   record is the example's, after a minute of still ground:

       awk -F, 'NR == 1 { print; print "1700000000,0"; next }
         { printf "%.3f,%s\n", $1 + 1700000060, $2 }' examples/quake.csv > tmp/unix.csv
       tmp/main examples/office.csv tmp/unix.csv --limit-mm 30 --p-delta --scales 20

   - **Right:** `Stopped at 1700000066.700 s`. NOTES.md times a collapse at the end of its step, and
     the same record counted from 0 gives 66.700 s at each of the steps below.
   - **Seen:** `1700000066.695`, which is five steps early. A shorter step makes it worse:
     `--max-step 0.0001` gives `1700000066.638`, and `--max-step 0.00002` gives `1700000066.794`.

### What else was tried
- **The figures besides the peaks.** 1,500 random studies of 1 to 6 stories were compared with a
  separate eigenvalue solver and integrator. They had records cut off in mid-shake, square pulses,
  samples as close as 0.1 µs, and up to twice critical damping. Every period matched. In runs that
  came to rest, permanent drifts and each story's energies were within about 3%, and in those still
  swaying, so was the promise of `No drift can exceed`. The energy put in couldn't be compared in a
  swaying run with P-delta, since it depends on the drift that the run ends with.
- **Collapses.** All 253 of those that collapsed did so in the integrator too. The times were within
  0.04 s, but for one undamped building that fell at 433 s against 382 s. In 400 more buildings at
  28 scales each, no collapse went away with `--max-step 0.0001`.
- **Changes that shouldn't matter.** In 100 studies, mirroring the record, giving it in m/s², and
  making every mass and force 1,000 times larger left the drifts the same but for their sign.
- **Edges.** The periods of 300 stories match the closed form. Negative times, a record of zeros,
  numbers such as `-.1234E-02`, blank rows and columns, scales from 5e-324 to 1e308, misspelt
  options, and a report to a full or closed output were each handled rightly, or refused.

### Gaps for the owner to decide
1. **Ditto marks can remove the top story, and pass a building that fails.** Give examples/office.csv
   a column `note`, holding `steel`, `steel`, `"` and `"`. As CSV, the two marks quote all that's
   between them, so story 4 becomes part of story 3's note. `--limit-mm 35 --scales 1` then passes
   three stories, where the four drift 36.19 mm. Should a cell with a line break be refused?
2. **An option that's given twice keeps only its last value.** On the example, `--limit-mm 30
   --scales 1 --scales 0.5` never runs scale 1, which fails, and exits with 0. Should it be refused?
3. **Columns that are ignored can still get a file refused.** That happens if two have the same
   name, if one isn't UTF-8, or if a row leaves off `height_m` when no option needs it. Each exits
   with 2 and a message. Should they be let through?
4. **The limit is shown rounded.** `--limit-percent 0.125` is judged as given, but the report says
   `Drift limit: 0.13% of story height`. Should it be shown in full?
