# Notes

## Rules that must always hold
1. Each end of a range comes with a recipe. Every recipe shown totals exactly one whole and fits the
   whole label, with one weight for each heading and one amount of each nutrient.
2. No recipe that fits the label lies outside a range, even as it's printed.
3. A rounded figure always stands for its whole interval, with a tolerance or without. So a real recipe
   fits any label that it and its real serving weights round to.
4. A claim is called impossible only when no fitting recipe satisfies it, certain only when they all
   do, and possible only when one does and another doesn't.
5. The label lines that a report cites are enough, by themselves, to force the answer, and their
   intervals are the very ones that it was worked out from.
6. Input that's missing or can't be read is refused, and never guessed at or taken as zero. So a
   percentage on a compound's opening line, with `%` or `％`, is either used or refused.
7. No gram is lost or counted twice: in every range, recipe and claim, a compound is exactly its
   parts, and a total is exactly its places.
8. Only `--tolerance` widens a figure, and only a nutrition figure that's printed as one number.
9. Invisible characters, and the shape of an apostrophe, never change a range or a verdict.

## Other rules

Text and numbers:
- Any run of spaces, tabs or no-break spaces counts as one space, and indentation means nothing.
- The invisible characters are Unicode's default ignorable code points, and they don't separate words.
  Names are printed as typed but without them, in refusals too. They aren't dropped from a file's name
  or from `--tolerance`.
- A label's lines end with LF or CR LF. Any other kind of line break inside a line is refused.
- On a label, `to the nearest`, `of the food` and `of the compound` are in lower case. Headings and
  `in varying proportions` may be in any case.
- A number has no sign or comma, has at most 6 decimal places, and is at most 1,000,000,000.
- A figure that's given `to the nearest` step has to be a multiple of that step.
- An ingredient's percentage stops at 100%. Rounding or a tolerance may take a nutrition figure past
  100%, or past its serving's weight.

Headings and tolerances:
- A heading's weight has to be in grams, and is refused if it could be zero, as `<15 g` could.
  `100 g to the nearest 1` is rounded. `100..100 g` is exactly 100 g, so a figure in `%` may stand under it.
- With a tolerance, both ends are rounded outward to six places, even one that comes from the rounding.
  So with 10%, `0.123457 g` is 0.111111 to 0.135803 g, and `0.000000 g` is 0 to 0.000001 g.
- `--tolerance` is given at most once, with no space before its `%`. The report starts by saying it back,
  without any leading zeros.

Compounds:
- `emulsifier (lecithin)` is a plain name. A colon directly before an opening `(` isn't part of the name,
  so `oils: (` is `oils (`.
- A compound's name is refused for its marks even if they belong there, as in `70% dark chocolate (` or
  `oils, vegetable (`. A plain name that has a row may have them, as in `milk 2%` or `lye, solid`.
- `of the compound` means the one directly around the part. Outside compounds, and in a claim, a
  percentage with either of a part's endings is refused.
- A compound that's empty, or is still open at the next heading or the label's end, is refused with the
  number of its opening line, the innermost if several are open.
- A closing line with nothing open is refused, and so is any other line in the list that starts with `)`.
- A part can't be named like any compound around it. Otherwise, one name may be a compound in one list
  and plain in another, and its total has both.

The table:
- A plain ingredient's row is under its bare name, and a compound never takes anything from a row of its own.
- Every row needs as many cells as there are headings. Rows and columns that the label doesn't need may
  be repeated.
- The limit on grams covers every number in a needed cell, so `<150` is refused. Only a column that's
  headed just `salt (g)` gets 250, so `sea salt (g)` stops at 100. `fat (%)` and `fat (grams)` have no limit
  of their own.

Claims:
- A claim's rounded figure needs its colon, as on the label, since a name may end with a number.
- A name may have a plus sign in it. A claim is refused if it gives a name twice, or if its names can be
  read in two ways, as `a + b` can if the label lists `a`, `b` and `a + b`.
- A claim can't name one place, so `hazelnuts in paste`, or `hazelnuts (total)`, is refused as not listed.

The report:
- A claim is said back by what it means, so `at most 100%` comes back as `at least 0%`. Its names are
  bare, or like `hazelnuts (total)` for one with several places.
- Rows, recipes and cited order lines use full names, such as `sugar in praline in filling`. The rows are
  in the label's order. The totals follow, ordered and spelled as their names first appear.
- A recipe lists only plain ingredients, with a line for each place.
- An ingredient's place in the order is cited by its own line, against the one before it in its own list.
  A compound's order and percentage are cited by its opening line. What's inside what is never cited.
- A cited figure comes with its weight, as in `3.45 to 3.55 g of fat per 13.5 to 14.5 g`. A part's percentage
  is cited as `7.5 to 8.5% of the food is hazelnuts in paste`, or `39.5 to 40.5% of paste is hazelnuts`.
- Where several sets of lines would force an answer, one is shown, and it may not be the shortest.
  A range's end that needs no line, such as 0%, is set by "none".
