# Reviews

## 2027-01-07, at 8d33ad8: no bug found

### What was tried
- **The numbers.** 1,200 random studies of 1 to 10 stories, with and without damping and P-delta,
  were compared with a separate explicit integrator. Every collapse matched, and nothing passed that
  shouldn't have. Peaks were within 2% plus 0.02 mm, but for one undamped 0.74 mm against 0.69 mm.
- **Extreme stories.** About 400 studies had rigid, massless or locked stories. Every step converged.
- **`--refine`.** In 300 random studies, it ran the scales that a search in exact fractions does, and
  reported each as `--scales` does. The 23 given cases match.
- **Input.** Byte order marks, CRLF, stray quotes, look-alike and repeated columns, thousands
  separators, a file twice over, swapped files, links, pipes, odd numbers, times that repeat or go
  back, and stability ratios at 1 and just below. Each was read rightly, or refused with a message.
  A record that's cut short between two lines is taken as a shorter one, as the `Record:` line shows.
- **Size.** With `--refine`, a million samples took 2 s, and 160 lightly damped stories 41 s.

### Gaps for the owner to decide
The program does as README.md and NOTES.md say in each of these, but they could hurt a user.
Buildings are given as rows of `story,mass_t,stiffness_kN/m,strength_kN,damping_kNs/m,height_m`,
and the record is examples/quake.csv unless another is given.

1. **A weaker scale than the one that passes can fail, and only README.md warns of it.** With
   `1,100,52200,190,90,3` and `--limit-mm 55 --p-delta --refine`, the report says `The limit is first
   exceeded at scale 1.53. The building passes at scale 1.52.` But `--scales 1.15` exceeds the limit,
   at 56.78 mm. With `1,100,22300,150,60,3` and `--limit-mm 400 --p-delta`, every default scale up to
   2 passes and the exit code is 0, though it collapses at 1.8. The separate integrator agrees on
   both. Should the conclusion say that scales between the tested ones may fail?
2. **Two time steps that agree by chance can pass a building that fails.** Take the stories
   `1,1000,26000000,200000,300,3` and `2,10,20,100,20,6`, and a record of 0, 5, −10, 5 and 0 m/s² at
   intervals of 0.02 s, from 0 s and again from 4.004 s. `--limit-percent 0.035 --scales 1` passes
   with no warning, at 0.99 mm in story 1. With `--max-step 0.00002` it's over the limit, at 1.10 mm.
   The energy is further out, at 11.30 kJ against 23.76 kJ, and the check never compares energies or
   permanent drifts. Is one check of the peaks still enough?
3. **`--refine` heads for a close call, and doesn't say so.** On the example, `--limit-mm 30.005
   --refine` says `The building passes at scale 0.91.` With `--max-step 0.0005`, which is the step
   that checked that run, 0.91 exceeds the limit. Should a pass within 1% of the limit be flagged?
4. **Nothing limits the work of subdividing.** On the example, `--limit-mm 30 --scales 1
   --max-iterations 1 --max-halvings 28` printed nothing in 100 s, where 26 halvings stop as
   unfinished in 0.1 s. That isn't counted as a bug, since those options turn iteration off and ask
   for such steps. Should subdivided steps count towards a limit?

The other named gaps did no harm. A collapse isn't checked at a shorter step, but a tenth of the step
only moved the example's from scale 15.690 to 15.691. An unfinished bottom of `--refine`'s gap wasn't
called a pass. No run or repeat failed to converge with the default options.
