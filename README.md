# What the Label Gives Away

Could a cheap hazelnut spread really hold as many nuts as its supplier says? You give `giveaway` the
food's label and your own table of what each ingredient holds. It works out, exactly, the lowest and
highest share of each ingredient that the label allows. It judges the supplier's claim as certain,
possible or impossible, and shows the lines of the label that are responsible.

## An example

This is the label, [examples/spread.txt](examples/spread.txt):

```
# The cheaper hazelnut spread
Ingredients:
  sugar
  palm oil
  hazelnuts
  skimmed milk powder
  cocoa powder
  lecithin

Nutrition per 100 g:
  energy: 2290 kJ to the nearest 10
  fat: 32 g
  saturates: 13.4 g
  sugars: 58 g
  protein: 4.3 g
  salt: 0.07 g
```

This is the table, [examples/nutrients.csv](examples/nutrients.csv). Its numbers are only illustrations.

```
ingredient,energy (kJ),fat (g),saturates (g),sugars (g),protein (g),salt (g)
sugar,1700,0,0,100,0,0
palm oil,3700,100,47..51,0,0,0
rapeseed oil,3700,100,6..8,0,0,0
hazelnuts,2600..2800,58..64,4..5,4..5,14..16,0
skimmed milk powder,1480..1540,0.5..1,0.3..0.6,50..53,34..36,1..1.4
cocoa powder,1250..1350,10..12,6..7,<1,21..24,<0.1
lecithin,3100..3400,90..100,12..16,<4,0,0
```

Build the command, and give it both files and a claim:

    stet release -o out/giveaway
    out/giveaway examples/spread.txt examples/nutrients.csv --claim "hazelnuts at least 15%"

**The verdict** comes first. A claim is CERTAIN if every recipe that fits the label satisfies it,
IMPOSSIBLE if none does, and POSSIBLE if some do and some don't. Here, four lines are enough to rule the
claim out. Comments and blank lines are counted, so line 12 is `fat: 32 g`.

```
IMPOSSIBLE: at least 15% hazelnuts
  The label allows from just over 5.59% to just under 13.45%. See recipes 5 and 6.
  The claim is ruled out by:
    line 6: no more skimmed milk powder than hazelnuts
    line 7: no more cocoa powder than skimmed milk powder
    line 12: 31.5 to 32.5 g of fat per 100 g
    line 13: 13.35 to 13.45 g of saturates per 100 g
```

**The ranges** come next. Each end gives the number of a recipe that reaches it, and the lines that stop
it from going further. Hazelnuts can't go above 13.45%, because of lines 12 to 14 and 16.

```
Possible shares, rounded outward:
  Ingredient           Lowest  Recipe  Set by lines     Highest  Recipe  Set by lines
  sugar                53.09%       1  6, 8, 12, 14-15   55.93%       2  7, 14-16
  palm oil             22.91%       3  6-8, 13-14        27.57%       4  11, 13-14, 16
  hazelnuts             5.59%       5  6-7, 15           13.45%       6  12-14, 16
  skimmed milk powder   4.33%       7  7, 16              7.50%       8  16
  cocoa powder          0.60%       9  11-15              6.26%      10  6-7, 11, 13-14
  lecithin              0.00%      11  none               5.82%       3  6-8, 13-14
```

**The recipes** come last. Of the eleven, this is the one with the most hazelnuts. It fits the whole
label, though it needn't be the maker's. Its fractions are exact and total one, and the percentages are
rounded for reading.

```
Recipe 6:
  sugar                54.46%  331720381/609102900
  palm oil             24.35%  148301249/609102900
  hazelnuts            13.44%   81869365/609102900
  skimmed milk powder   4.40%   26823460/609102900
  cocoa powder          3.35%   20388445/609102900
  lecithin              0.00%          0/609102900
```

The exit code is 0 for an answer, whatever the verdict. It's 1 if no recipe fits the label, and you're
then shown the lines that clash, with no verdict. It's 2 if the input is refused, with a message that
says where and why, and 3 if the output couldn't be written.

## What to enter

### The label

List the ingredients, heaviest first and one on a line. One may have a percentage, as in
`hazelnuts: 13%`. Then give the nutrition figures, under as many headings as you need, such as
`Nutrition per 100 g:` and `Nutrition per 15 g:`. A line that starts with `#` is a comment, unless a digit
from 0 to 9 comes directly after it, as in `#2 corn`.

| Figure | Stands for |
|-|-|
| `33 g` | 32.5 to 33.5 g, since it was rounded to its last digit |
| `33.0 g` | 32.95 to 33.05 g |
| `2330 kJ to the nearest 10` | 2325 to 2335 kJ |
| `<0.1 g` | 0 to 0.1 g |
| `30..36 g` | 30 to 36 g |

Percentages and a heading's weight are read in the same way, except that a plain `100 g` or `100.0 g` in
a heading is exact. For another exact weight, write `15..15 g`. A nutrition figure in `%` is refused under
any weight but exactly 100 g, since it could be a daily value.

### Compound ingredients

A line that ends with `(` opens a compound. Its parts follow, heaviest first, until a line `)`, and may be
compounds themselves. These lines are from [examples/compounds.txt](examples/compounds.txt):

```
  vegetable oils (
    palm oil
    rapeseed oil
  ) in varying proportions
  hazelnut paste: 20% (
    sugar
    hazelnuts: 40% of the compound
  )
```

- A compound takes its place in the order as a whole. `) in varying proportions` lifts the order among
  its direct parts.
- A part's percentage has to end with `of the food` or `of the compound`.
- A name may appear once in each list. The report has a row for each place, such as
  `sugar in hazelnut paste`, and one such as `sugar (total)`. All are shares of the whole food.
- A compound's name can't have `%`, `％`, `,`, `;` or round brackets that don't pair up, since that's
  how a missed colon or line break looks.

### The table

The table is a CSV file. It has one row for each ingredient that isn't a compound, with its name first.
For each nutrient on the label, it has a column in the same unit, such as `fat (g)`, which says what 100 g
of the ingredient holds. A cell is an exact number, or a range such as `58..64` or `<1`. In a column of
grams it can be at most 100, or 250 for `salt (g)`, since labels count salt as 2.5 times sodium. Cells that
the label doesn't need may be blank or hold notes.

Names and units match whatever their case and spacing, and `'`, `‘` and `’` count as the same. Invisible
characters, such as a zero-width space, are dropped from the label, the table and the claims.

### Claims

Give `--claim` or `-c` as often as you like. A name means its total over the whole label, as a share of
the food.

| Claim | Means |
|-|-|
| `hazelnuts at least 13%` | 13% or more, with no rounding. There's also `at most`, `more than` and `less than` |
| `hazelnuts: 13%` | a rounded figure, so 12.5% to 13.5% |
| `sugar + palm oil more than 75%` | the two together |

### A tolerance

Makers print averages, and your table isn't theirs, so an honest label may get "No recipe fits". With
`--tolerance 10%`, each nutrition figure stands for 10% either side of its printed number, so `24 g` is
21.6 to 26.4 g. You can give a whole number from `1%` to `100%`. A figure keeps its rounding where that's
wider, and one with `<` or `..` stays as it's written. Nothing else is widened.

## When not to trust a verdict

The command warns of none of these.

**The food may not be what the command assumes.**
- It's taken to be a plain mix, by weight. Water that's lost in cooking, or a minor ingredient that's
  listed out of order, can make a true claim look impossible.
- A verdict is only as good as the table. A plain `60` there is exact, so write a range if the ingredient
  varies or your source was rounded.
- The table's ranges are independent. A recipe may need nuts with the most fat and the least energy at
  once, or different nuts in two places, so a possible claim may still be far-fetched.
- Units and nutrients are only names. `fat: 3 g` needn't clash with `fat: 25000 mg` or `saturates: 9 g`,
  and `Cal` matches `cal`.
- Only a bare `%` is refused per serving. `% DV` or `% w/w` is scaled like any unit, so `12% w/w` per
  50 g is taken as 24 per 100 g.

**The verdict may say less than it seems to.**
- A claim that repeats the label's percentage for an ingredient that's listed once is certain, on the
  strength of that line alone. To test the percentage, leave it off the label and give it as the claim.
- An interval includes its ends. `hazelnuts: <5%` leaves `hazelnuts at least 5%` possible, neighbors in
  the list may tie, and a listed ingredient may be 0%.
- Parts that can't all be true, such as 70% and 60% of the compound, or 60% for its second part, hold
  the compound and all that must weigh less to 0%. They clash only if another line needs some of those.

**A slip in typing may go unnoticed.**
- A point is always a decimal point, so `1.200 mg` is 1.2 mg. For twelve hundred, type `1200 mg`.
- The table's rows aren't added up, so `6.08` passes for `60.8`.
- `# 2 corn`, with a space, is a comment. So is `## Nutrition per 15 g:`, and its figures then fall under
  the heading before it.
- Only the marks named above are looked for in a compound's name. `chocolate 30 percent (` loses its
  percentage, and `milk powder chocolate (` loses the milk powder. So would `٪` or a full-width comma.
- Names that are only alike aren't totalled, such as `lecithin` and `emulsifier: lecithin`, `baker's` and
  `baker´s`, or the Turkish `FINDIK` and `fındık`.
- A plain name may read like a full name. Beside a compound `sauce` with `tuna` in it, a plain
  `tuna in sauce` gives a second row of that name, and a claim on it means only the plain one.

**A long label prints nothing until it's done.** 30 ingredients with 8 nutrients take a tenth of a second,
and 100 with 15 take up to 25 seconds, or 3 minutes with 50 compounds. Giving the figures per serving too
doubles the time, and each further rounded heading costs more.

## What's proved, checked and tested

**These are proved,** for any input that's accepted:
- Invisible characters, and no others, are dropped from the label and the claims.
- Each figure, weight and tolerance means what this page says. A widened end is rounded outward to six
  places. No weight can be zero, and a nutrition figure in `%` is per exactly 100 g.
- Every ingredient and figure, and every percentage that's found, is used under its own line's number,
  heading and compounds. Nothing is made up, and the solver is given exactly what they and the order say.
- A compound's name has none of the forbidden marks, and a percent sign on its line gives it a percentage.
- Each content comes from the table's one matching row and column, and keeps to the limit on grams.
- A real recipe fits any label and table that are true of it. In one that fits, any two figures for the
  same nutrient and unit overlap, once they're scaled to one weight.
- A recipe totals exactly one, with no negative share. A compound is exactly its parts, and a total its
  places.
- A claim's names have just one reading, which covers all their places and counts each gram once. Its
  comparison means what it says, even at the threshold.
- The report is for the files, claims and tolerance that you gave, and with exit code 0 or 1 it's
  complete. Before it's laid out, each place, total and claim has its own answer, lines and recipes.
  Rounding never narrows a range, and a cited interval is the one that was used.

**These are checked on every run,** since the solver isn't proved. The checks are proved, and if one fails,
the command stops with exit code 101 and no report.
- Each end of a range has a recipe that fits, with one weight for each heading, and none goes beyond it.
- Each verdict is right, and a clash is reported just when no recipe fits.
- The cited lines are enough by themselves to force the answer, and each cited recipe is printed.

**These are only tested:**
- Good input is accepted, and a refusal has the right words and line. An empty compound, a name that's
  twice in one list, an unusual line break and a second `--tolerance` are refused.
- A plain ingredient's percentage is found, and all the table's rows and headings are read.
- The right names match. Spacing makes no difference, and nor do invisible characters to the table or to
  the report as a whole.
- One amount of a nutrient suits all its figures at once, and not just two at a time.
- The report's wording, layout and list of line numbers are right, as are the digits of an interval, a
  weight, a tolerance and a recipe's percentages.
- No cited line could be left out of a certain or impossible verdict, or a clash.
- The solver finishes and passes its checks.

`stet prove --thorough` proves the claims, and `stet test --thorough --scripts` runs the tests. Those of the
whole command are in [src/end_to_end](src/end_to_end), by subject. The scripts in [test](test) draw labels
from known recipes, and check the reports with a second solver that shares no code with the command.
[NOTES.md](NOTES.md) has the finer rules.
