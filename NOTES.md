# Notes

## Rules that must always hold
1. Each end of a range comes with a recipe. Every recipe shown totals exactly one whole and fits the
   whole label, with one weight for each heading and one amount of each nutrient.
2. No recipe that fits the label lies outside a range, even as it's printed.
3. A rounded figure always stands for its whole interval, with a tolerance or without. So a real recipe
   fits any label that it and its real serving weights round to.
4. A claim is called impossible only when no fitting recipe satisfies it, certain only when they all
   do, and possible only when one does and another doesn't.
5. The label lines that a report cites are enough, by themselves, to force the answer, and their
   intervals are the very ones that it was worked out from.
6. Input that's missing or can't be read is refused, and never guessed at or taken as zero. So a
   percentage on a compound's opening line, with `%` or `％`, is either used or refused.
7. No gram is lost or counted twice: in every range, recipe and claim, a compound is exactly its
   parts, and a total is exactly its places.
8. Only `--tolerance` widens a figure, and only a nutrition figure that's printed as one number.
9. Invisible characters, and the shape of an apostrophe, never change a range or a verdict.

## Other rules
- A plain number in the table is exact. Only the label's figures are rounded.
- An interval includes its ends: `30.9` allows both 30.85 and 30.95, `<0.5` allows 0.5, neighbors in
  the list may tie, and a listed ingredient may be 0%.
- A claim's threshold is exact, as in `hazelnuts at least 13%`, and its figure after a colon is rounded.
- A label that no recipe fits gets no verdict. The lines that clash are shown.
- Apart from `%`, units and nutrients are only names. So `salt: 1.0 g` and `salt: 70 mg` needn't
  clash, nor need more saturates than fat, `Cal` matches `cal`, and `% DV` is scaled to its serving.
- Neither water that's lost in cooking nor a minor ingredient that's out of order is allowed for.
- Any run of spaces, tabs or no-break spaces counts as one space, in every input.
- Invisible characters are dropped from refusals too, but not from a file's name or `--tolerance`.
- Names of ingredients, nutrients and units match whatever their case. Units are never converted, so
  `salt: 70 mg` needs a column `salt (mg)`.
- A label's lines end with LF or CR LF. Any other kind of line break inside a line is refused.
- A number has a decimal point and no comma, at most 6 decimal places, and is at most 1,000,000,000.
- A figure that's given `to the nearest` step has to be a multiple of that step.
- The weight in `Nutrition per 15 g:` has to be in grams. `100 g to the nearest 1` isn't a plain 100 g,
  so it's rounded. `100..100 g` is exactly 100 g, so a figure in `%` may stand under it.
- Every plain ingredient needs exactly one row in the table, under its bare name.
  Cells that the label doesn't need may be blank or hold notes, and their columns may share a heading.
  Every row needs as many cells as there are headings.
- Only a column that's headed just `salt (g)`, in any case, may go up to 250. `sea salt (g)` stops at 100,
  and `fat (%)` and `fat (grams)` have no limit of their own.
- Ranges in the table are independent: an ingredient may be at its most for fat and its least for
  energy at once. But a food has only one amount of each nutrient, so two figures for the same column,
  such as per 100 g and per serving, clash unless their intervals overlap once they're scaled.
- An ingredient's place in the order is reported as its own line, compared with the one before it in
  its own list. A compound's order and percentage are cited by its opening line.
- One name may be a compound in one list and plain in another. Its total has both.
- Each place of a name may be anywhere in the table's range, whatever its other places are.
- `of the food` and `of the compound` are in lower case, like `to the nearest`.
- Only the marks that README.md names are looked for in a compound's name. So `chocolate 30٪ (` and
  `milk powder，chocolate (`, with a full-width comma, are each accepted as one name.
- A colon directly before an opening `(` isn't part of the name, so `oils: (` is `oils (`.
- Where several sets of lines would force an answer, one is shown, and it may not be the shortest.
  A range's end that needs no line, such as 0%, is set by "none".
- A claim's rounded figure needs its colon, as on the label, since a name may end with a number.
- A name may have a plus sign in it. A claim whose names can be read in two ways is refused, as
  `a + b` is if the label lists `a`, `b` and `a + b`.
- A report says a claim back by what it means, so `at most 100%` comes back as `at least 0%`.
- A claim is judged against the whole label, so one that repeats the label's percentage of the food,
  for a name with one place, is certain. To test that percentage, leave it off the label and give it as
  the claim.
- A claim's percentage is always of the food, and is refused if it has either of a part's endings.
- A claim can't name one place, so `hazelnuts in paste`, or `hazelnuts (total)`, is refused as not listed.
- A name may read like a full name or a total. `tuna in sauce` is accepted even beside a compound
  `sauce` with `tuna` in it. They're kept apart, but their rows are named alike.
- A tolerance is measured from the printed number, and isn't added to the rounding. It never narrows
  a figure, so `0 g` is still 0 to 0.5 g.
- With a tolerance, an end that comes from the rounding is rounded outward to six places too, so
  `0.000000 g` is 0 to 0.000001 g.
- A tolerance may take a nutrition figure past 100% or its serving's weight, as rounding may.
- A tolerance may have leading zeros, like any number, and `010%` is said back as `10%`.
