# Notes

## Open questions
- **Is a tolerance relative or in percentage points?** It's taken as relative: 5% on a black that
  is 0.02% of the recipe allows 0.019% to 0.021%. In points, a trace could be left out altogether.
- **Does a balance's own error count against the tolerance?** No. A reading is taken as exact, so a
  plan may ask for a single step. A printer who doesn't trust that should list a coarser step.
- **How exact is the batch size?** The spec gives it no tolerance. A batch is never short, and a
  plan may go up to 5% over unless `--max` says otherwise.
- **What if a recipe has no clear base?** Then it gets no premix, since the base would be an
  ingredient that the recipe doesn't allow.

## Rules that must always hold
1. Every weight that I'm asked for is a whole number of steps, on a balance that can hold it.
2. If I follow the sheet, every ingredient ends within its tolerance, counting the color and the
   base that come in through premixes.
3. I'm never asked to take ink out.
4. I'm never asked for more of a premix than is in its cup.
5. I end with at least the batch that I asked for, and no more than my maximum.
