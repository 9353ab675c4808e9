# What the Label Gives Away

`giveaway` works out the lowest and highest share of each ingredient that a food's label allows. It
judges a supplier's claim as certain, possible or impossible, and shows the label lines responsible.
All its arithmetic is exact.

    stet release -o out/giveaway
    out/giveaway examples/spread.txt examples/nutrients.csv --claim "hazelnuts at least 15%"

```
IMPOSSIBLE: at least 15% hazelnuts
  The label allows from just over 5.59% to just under 13.45%. See recipes 5 and 6.
  The claim is ruled out by:
    line 6: no more skimmed milk powder than hazelnuts
    line 7: no more cocoa powder than skimmed milk powder
    line 12: 31.5 to 32.5 g of fat per 100 g
    line 13: 13.35 to 13.45 g of saturates per 100 g

Possible shares, rounded outward:
  Ingredient           Lowest  Recipe  Set by lines     Highest  Recipe  Set by lines
  sugar                53.09%       1  6, 8, 12, 14-15   55.93%       2  7, 14-16
  palm oil             22.91%       3  6-8, 13-14        27.57%       4  11, 13-14, 16
  hazelnuts             5.59%       5  6-7, 15           13.45%       6  12-14, 16
  skimmed milk powder   4.33%       7  7, 16              7.50%       8  16
  cocoa powder          0.60%       9  11-15              6.26%      10  6-7, 11, 13-14
  lecithin              0.00%      11  none               5.82%       3  6-8, 13-14

Recipe 1:
  sugar                53.09%  397337/748400
  palm oil             24.10%  180383/748400
  hazelnuts             7.24%   54200/748400
  skimmed milk powder   7.24%   54200/748400
  cocoa powder          4.16%   31140/748400
  lecithin              4.16%   31140/748400
```

The other recipes follow. In each, the fractions are exact and total one, and the percentages beside
them are rounded for reading. Ranges are rounded outward.

The exit code is 0 for an answer, whatever the verdicts, 1 if no recipe fits the label (the lines that
clash are shown), 2 for a mistake in the input, and 3 if the output couldn't be written.

## What to enter

**The label** lists the ingredients, heaviest first and one on a line, and then the nutrition figures.
A line that starts with `#` is a comment, unless a digit from 0 to 9 comes directly after it, as in
`#2 corn`. Such a line is read, or refused, like any other.

```
Ingredients:
  sugar
  palm oil
  hazelnuts: 13%
  skimmed milk powder

Nutrition per 100 g:
  energy: 2330 kJ to the nearest 10
  fat: 33 g
  salt: <0.1 g
```

| Figure | Stands for |
|-|-|
| `33 g` | 32.5 to 33.5 g, since a figure is rounded to its last written digit |
| `33.0 g` | 32.95 to 33.05 g |
| `2330 kJ to the nearest 10` | 2325 to 2335 kJ |
| `<0.1 g` | 0 to 0.1 g |
| `30..36 g` | 30 to 36 g, if you want to set a figure's interval yourself |

An ingredient's percentage is read in the same way. Figures may be per serving, as in
`Nutrition per 15 g:`, and a label may have several such sections.

**A point is always a decimal point,** so `1.200 mg` is 1.2 mg, with no warning. If your label means
twelve hundred, type `1200 mg`. The same goes for the table.

A serving's weight is read like any figure, so `14 g` is 13.5 to 14.5 g, and `13..16 g` and
`30 g to the nearest 5` work too. For an exact weight, write `14..14 g`. A plain `100 g`, or `100.0 g`,
is exact. A weight that could be zero, such as `<15 g`, is refused. A recipe fits only if each heading
has one weight of its own that suits all its figures at once, and the food has one amount of each
nutrient across all the headings. A figure that a report cites brings its weight's interval with it, as
in `3.45 to 3.55 g of fat per 13.5 to 14.5 g`.

A nutrition figure in `%` is refused under any weight but exactly 100 g, since it could be a share or
a daily value. Give it per 100 g, or as a weight.

**The table** is a CSV file like [examples/nutrients.csv](examples/nutrients.csv), whose numbers are
only illustrations. It has a row for each plain ingredient, with its name first, and a column such as
`fat (g)` for what 100 g of it holds. A plain number there is exact, so write a range such as `58..64`
wherever an ingredient varies: a verdict is only as good as the table.

In a column whose unit is `g`, a cell with any number over 100, such as `608`, `90..110` or `<150`, is
refused with exit code 2, its line's number, the ingredient and the nutrient. For `salt (g)` the limit
is 250, since labels count salt as 2.5 times sodium. A number exactly at the limit is accepted. Other
units, and cells that the label doesn't need, have no such check. A row isn't added up, and a slip
that stays within the limit, such as `6.08` for `60.8`, goes unnoticed.

**A claim** is given by `--claim` or `-c`, as often as you like.

| Claim | Means |
|-|-|
| `hazelnuts at least 13%` | 13% or more. There's also `at most`, `more than` and `less than` |
| `hazelnuts: 13%` | a rounded figure, so 12.5% to 13.5% |
| `sugar + palm oil more than 75%` | the two together |

**Names** match whatever their case and spacing, and `'`, `‘` and `’` are the same in them. They're
printed as typed. Names that differ in any other way, such as `lecithin` and `emulsifier: lecithin`,
aren't totalled, and nothing warns of that. The same goes for a look-alike such as `´` or `ʼ`.

**Invisible characters** make no difference. The label, the table and the claims are read as if they had
none of Unicode's default ignorable code points, such as a zero-width space, a soft hyphen or a
direction mark, and you get the very report that you'd get without them. So a zero-width space doesn't
separate two words, and names are printed without any joiners.

A food is taken to be a plain mix, by weight. Water lost in cooking isn't allowed for, and nor are
minor ingredients that a label lists out of order. Either can make a true claim look impossible, so
take care with cooked foods.

## A tolerance for nutrition figures

Makers print averages, and your table isn't theirs, so a real food's label may get "No recipe fits".
With `--tolerance 10%`, each nutrition figure stands for 10% either side of its printed number, under
every heading and in every unit.

| Figure | With `--tolerance 10%`, stands for |
|-|-|
| `24 g` | 21.6 to 26.4 g |
| `2000 kJ to the nearest 10` | 1800 to 2200 kJ |
| `0.123457 g` | 0.111111 to 0.135803 g, since ends are rounded outward to six decimal places |
| `0.1 g` | 0.05 to 0.15 g, since a figure keeps its rounding where that's wider than the tolerance |
| `<23 g` or `17..30 g` | just what's written |

Ingredients' percentages, serving weights, the table and claims get no tolerance. Ranges, recipes,
verdicts and clashes all use the new intervals, and cited lines give them.

    out/giveaway examples/spread.txt examples/nutrients.csv --tolerance 5% --claim "hazelnuts at least 20%"

```
Nutrition figures are allowed a tolerance of 5%.

IMPOSSIBLE: at least 20% hazelnuts
  The label allows from just over 5.37% to just under 18.16%. See recipes 5 and 6.
  The claim is ruled out by:
    line 5: no more hazelnuts than palm oil
    line 12: 30.4 to 33.6 g of fat per 100 g
    line 13: 12.73 to 14.07 g of saturates per 100 g
```

The value is a whole number from 1 to 100, directly followed by `%`. Anything else, or the option
given twice, is refused with exit code 2.

## Compound ingredients

This is [examples/compounds.txt](examples/compounds.txt):

```
Ingredients:
  sugar
  vegetable oils (
    palm oil
    rapeseed oil
  ) in varying proportions
  hazelnut paste: 20% (
    sugar
    hazelnuts: 40% of the compound
  )
  skimmed milk powder
  hazelnuts

Nutrition per 100 g:
  fat: 33 g
  saturates: 6.6 g
  sugars: 59 g
  protein: 4.8 g
```

    out/giveaway examples/compounds.txt examples/nutrients.csv --claim "hazelnuts at least 18%"

```
IMPOSSIBLE: at least 18% hazelnuts (total)
  The label allows from just over 7.70% to just under 15.99%. See recipes 14 and 15.
  The claim is ruled out by:
    line 7: 19.5 to 20.5% hazelnut paste
    line 9: no more hazelnuts in hazelnut paste than sugar in hazelnut paste
    line 12: no more hazelnuts than skimmed milk powder
    line 18: 4.75 to 4.85 g of protein per 100 g

Possible shares, rounded outward:
  Ingredient                      Lowest  Recipe  Set by lines         Highest  Recipe  Set by lines
  sugar                           39.89%       1  7, 9, 17-18           43.97%       2  7, 9, 12, 17-18
  vegetable oils                  22.19%       3  7, 9, 12, 15, 18      28.99%       4  7, 9, 15, 18
  palm oil in vegetable oils       8.79%       5  7, 9, 15-17           11.37%       6  15-18
  rapeseed oil in vegetable oils  10.83%       3  7, 9, 12, 15-16, 18   20.19%       5  7, 9, 15-17
  hazelnut paste                  19.50%       7  7                     20.50%       8  7
  sugar in hazelnut paste         11.60%       7  7, 9                  12.41%       8  7, 9
  hazelnuts in hazelnut paste      7.70%       9  7, 9                   8.31%      10  7, 9
  skimmed milk powder              6.58%      11  7, 9, 12, 18          11.10%      12  7, 9, 18
  hazelnuts                        0.00%      13  none                   7.86%       9  7, 9, 12, 18
  sugar (total)                   52.23%      12  7, 9, 17-18           55.62%      11  7, 9, 12, 17-18
  hazelnuts (total)                7.70%      14  7, 9                  15.99%      15  7, 9, 12, 18
```

**On the label,** an ingredient's line that ends with `(` opens a compound. Its parts follow, until a
line `)`, and may be compounds themselves. Indentation means nothing, and `emulsifier (lecithin)` is a
plain name.
- A compound weighs exactly what its parts do, and takes its place in the order as a whole. Its parts
  are in descending order among themselves only. Closing with `) in varying proportions`, in capitals
  or not, lifts the order among that compound's direct parts.
- A part's percentage ends with `of the food` or `of the compound`, meaning the one directly around
  it. Every form of figure works, as in `40% to the nearest 5 of the food`. Outside compounds, a
  percentage has no such ending.
- Parts whose percentages can't all be true, such as 70% and 60% of the compound, hold their compound
  to 0%, since any percentage is true of one that weighs nothing. They clash only if another line
  needs some of it.
- A name may appear in several lists, once in each. Only plain ingredients need a row in the table,
  and a compound never takes nutrients from a row of its own.

**In a claim,** a name, plain or compound, means its total over all its places, as a share of the whole
food. Where names overlap, as in `hazelnut paste + hazelnuts`, each gram counts once. Giving the same
name twice is refused.

**In the report,** rows, recipes and cited order lines use full names, such as
`sugar in praline in filling`.
- Every compound and plain ingredient has a row, in the label's order, with its share of the whole
  food. Then each name with several places has a row such as `hazelnuts (total)`, in order of first
  appearance and spelled as it first appears. A total has its own exact ends, recipes and lines, which
  may be narrower than its places' ranges added up.
- A claim's names are said back bare, or as `hazelnuts (total)` for a name with several places.
- Recipes list only plain ingredients, with a line for each place, so their fractions total one.
- A part's percentage is cited as `7.5 to 8.5% of the food is hazelnuts in paste`, or as
  `39.5 to 40.5% of paste is hazelnuts`. What's inside what is taken as given, and never cited.

**These are refused,** with exit code 2 and the line's number:
- A part's percentage with neither ending, since labels use both meanings.
- A compound that's empty, or is still open at the next heading or the label's end. The number is that
  of its opening line, the innermost if several are open.
- A closing line with nothing open, or any other line in the list that starts with `)`.
- A name's second appearance in one list, or a part named like any compound around it.
- A compound whose name has `%` or `％`, as in `chocolate 30% (` or `chocolate: min. 30% (`. That
  includes `70% dark chocolate (` and `chocolate 70%: 30% (`, since the label can't say what's meant.
  Write the share as `chocolate: 30% (`, or leave the sign out of the name. A share that has neither
  sign, as in `chocolate 30 percent (`, is taken for part of the name. A plain ingredient with a row
  in the table may be called `milk 2%`.
- A compound whose name has `,` or `;`, or round brackets that don't pair up, since that's how a missed
  line break looks: `milk powder, chocolate (` or `paste (hazelnuts (`. That includes
  `oils, vegetable (`. Put one ingredient on a line, and leave such marks out of the name.
  `glaze (dark) (` is accepted, and so is a plain `lye, solid` that has a row. **A missed line break that
  leaves none of those marks goes unnoticed,** so `milk powder chocolate (` loses the milk powder.

## What's proved, checked and tested

**Proved,** for any input that's accepted. A *place* is one appearance of a name on the label.

Text:
- Invisible characters, and no others, are dropped from the label and each claim before they're read.

Figures:
- Without a tolerance, a figure stands for just the amounts that "What to enter" gives. So does a
  heading's weight, except that a plain 100 g is exact. An ingredient's percentage stops at 100%.
- With a tolerance, each end of a nutrition figure is as far out as the tolerance or the rounding
  reaches, whichever is further, rounded outward to six places. So no amount that rounds to the figure
  is lost. Figures with `<` or `..`, ingredients' percentages, weights and the table aren't widened.
- A tolerance is accepted just if it's a whole number from 1 to 100 and then `%`.
- No heading's weight can be zero, and a nutrition figure whose unit is just `%` is per exactly 100 g.

The label:
- Each line's ingredient or nutrition figure is used, under that line's number, and nothing is made up.
  So is every percentage that's found. Finding a plain ingredient's is only tested, but one that's
  missed becomes part of the name, which needs a row in the table.
- If a compound's opening line has `%` or `％`, the compound is held to a percentage from that line,
  and its name has neither sign.
- No compound's name has `,` or `;`, or round brackets that don't pair up.
- What an ingredient holds comes from the one row and the one column of the table with the right names.
  In a column of grams it's at most 100, or 250 for `salt (g)`.
- Figures share a serving's weight just if they're under the same heading.
- An ingredient is inside just the compounds that are open at its line. It weighs no more than the one
  before it in its own list, unless that list closes `in varying proportions`.
- The solver is given exactly what the label's order, percentages, weights and figures say.
- A recipe fits only if any two figures for one nutrient overlap, once they're scaled to the same
  weight. Figures in different units, such as g and mg, aren't compared.
- A real recipe fits any label whose intervals hold its real percentages, serving weights and amounts,
  if the order and the table are true of it.

Claims and recipes:
- A claim covers every place of the names that it gives, and counts each gram once. A claim whose names
  could be read in two ways is refused.
- "At least", "at most", "more than" and "less than" mean what they say, even for a share that's
  exactly at the threshold.
- Every recipe totals exactly one whole, and has no negative share. A compound weighs exactly what its
  parts add up to, and a total what its places add up to.

The report, apart from its layout:
- It's for the files, claims and tolerance that were given, and starts with the tolerance if there's
  one. With exit code 0 or 1, the output wasn't cut short.
- Each place and each total has a row with its own range, which rounding never narrows.
- Each claim has its own verdict and lines, and each recipe number leads to the right exact fractions.
- A cited figure, weight or percentage is the very interval that the answers were worked out from.

**Checked on every run.** The solver itself isn't proved. Each of its answers has to pass an exact
check, or else the command stops with exit code 101 and no report. It's proved that passing means:
- Each end of a range has a recipe that fits the label, with one weight for each heading, and no
  fitting recipe goes beyond it.
- No fitting recipe satisfies an impossible claim, and every one satisfies a certain claim. A possible
  claim has one fitting recipe that satisfies it, and one that doesn't.
- The lines that are given for an end, a verdict or a clash are enough by themselves to force it.
- A clash is reported, with exit code 1, just when no recipe fits.

It stops in the same way if the report would refer to a recipe that it doesn't print.

**Only tested:**
- That well-formed input is accepted, and what a refusal says.
- That these are refused: a second `--tolerance`, an empty compound, and a name's second appearance in
  one list.
- Which names count as the same, and that extra or unusual spaces make no difference.
- That invisible characters make no difference to the table, or to the report as a whole.
- That an unusual line break can't hide a line of the label.
- That one amount of a nutrient suits all its figures at once. The proofs compare them two at a time.
- That reading the CSV file keeps all its rows and headings.
- The report's wording, including how it says back a line, a claim, a full name or `(total)`.
- That an interval, a weight or a tolerance is written out with the right digits, and so are the
  rounded percentages in a recipe.
- The report's layout: that it loses nothing, lines up its columns and writes line numbers as `6-8, 13`.
- That no line can be left out of those that are shown for a certain or impossible claim, or a clash.
- That the solver finishes and passes its check. With 30 ingredients and 8 nutrients it takes about a
  tenth of a second, and with 100 and 15, from 4 to 25 seconds. Giving every nutrient both per 100 g
  and per serving doubles that, and each further rounded heading costs more: 10 ingredients with the
  same 8 nutrients take 2 seconds under 10 headings, and half a minute under 20. Compounds cost more
  too. With about one for every two plain ingredients, 30 of those and 8 nutrients take a second, 60
  and 15 take 11 seconds, and 100 and 15 take 3 minutes.

[test/real_size.py](test/real_size.py) runs the built command on labels that are drawn from known
recipes, some with wrong figures, and aims claims at the ends of their ranges. It reads each report
back, and checks it with a second solver that shares no code with the command.
[test/compounds.py](test/compounds.py) does the same for labels with compounds, and
[test/tolerances.py](test/tolerances.py) with a tolerance.
