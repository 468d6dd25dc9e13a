# Notes

## Open questions about the spec
- **Is the drift limit a length or a share of the story's height?** The spec has no heights, so it's
  one length for every story.
- **How does a story yield?** The spec gives only a stiffness and a strength, so it's
  elastic-perfectly-plastic, with no hardening, no loss of strength and no P-delta effect.
- **Is a story's damping a coefficient or a ratio?** It's the coefficient of a viscous damper, since
  a ratio belongs to a mode and not to a story.
- **Which story is the weakest?** The one that drifts furthest at the first strength of shaking that
  exceeds the limit. That needn't be the one with the least strength.

## Rules that must always hold
1. An unfinished run never counts as passing.
2. A step that won't converge is subdivided or ends the run. It's never accepted or skipped.
3. Every story over the limit is listed exactly once, and no other story is.
4. The strength that's reported is the first tested one that exceeds the limit.
5. A record with a repeated or backward time is refused.
6. No story's frame carries more than its strength, and a story that has yielded stays bent.
7. The periods and drifts are those of the building that was entered, and all the energy that the
   ground puts in is accounted for.
