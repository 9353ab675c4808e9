# Notes

## Open questions about the spec
- **Are the figures in the buyer's own table rounded too?** SPEC.md only calls the label's figures
  rounded, so a plain number in the table is exact. Where she is unsure she writes a range, such as
  `58..64`. A table that's surer than it should be can make a true claim look impossible.
- **Does an interval include its ends?** Yes: `30.9` allows both 30.85 and 30.95, `<0.5` allows 0.5,
  neighbors in the list may tie, and a listed ingredient may be 0%. The label doesn't say how ties
  were rounded, and a range needs a recipe at its very end. This errs toward "possible".
- **Is the number in a claim rounded?** In `hazelnuts 13%` it is, and stands for 12.5% to 13.5%. In
  `hazelnuts at least 13%` it's an exact threshold.
- **What's the verdict when no recipe fits the label at all?** There is none. Every claim would be
  both certain and impossible, and the fault may be the table's. The lines that clash are shown.

## Rules that must always hold
1. Each end of a range comes with a recipe that totals exactly one whole and fits the label.
2. No recipe that fits the label lies outside a range, even as it's printed.
3. A rounded figure always stands for its whole interval.
4. A claim is called impossible only when no fitting recipe satisfies it, certain only when they all
   do, and possible only when one does and another doesn't.
5. The label lines that are shown as responsible are enough, by themselves, to force the answer.
6. Input that's missing or can't be read is refused, and never guessed at or taken as zero.
