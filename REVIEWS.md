# Reviews

Each review is of the commit that it names. Since then, all three bugs have been mended, and so have two
gaps: a table with more than 100 g in 100 g, and the shape of an apostrophe. The owner has chosen to leave
the other gaps as they are.

## 2027-01-08, of ab41bf3

### Bug: a compound's percentage that can't be read is dropped, with no warning

With the table `ingredient`, `sugar`, `cocoa` (three lines), and `--claim "chocolate at least 25%"`:

```
Ingredients:
  sugar
  chocolate 30% (
    cocoa
  )
  filling: 10% (
    chocolate (
      cocoa
    )
  )
```

- **Right answer:** refuse line 3 with exit code 2, or else read it as `chocolate: 30% (`, which gives
  CERTAIN, from 39% to 41%. Rule 6 in NOTES.md says that input that can't be read is refused, and rule 7
  that a true claim is never called impossible. A plain `hazelnuts 20%` or `hazelnuts: >20%` is refused.
- **What it did:** exit code 0, and `IMPOSSIBLE: at least 25% chocolate`, "from 9.50% to 10.50%". The
  report has a compound called `chocolate 30%`, which isn't held to 30% or counted as chocolate.
  `chocolate: min. 30% (`, which has its colon, gives the same.
- **It needs no repeated name.** In examples/compounds.txt, write line 7 as `hazelnut paste 20% (`, as
  jars print it. `hazelnuts at least 16%` goes from IMPOSSIBLE to POSSIBLE, `hazelnuts at least 7%` from
  CERTAIN to POSSIBLE, and recipe 2 has about 8% paste.
- **Also dropped:** `paste (20%) (`, `paste: >20% (`, `paste: ≥20% (`, `paste: at least 20% (`,
  `paste: .5% (`, and a part's `paste 20% of the compound (`.

### Known gaps that could hurt a buyer, for the owner to decide

README.md or NOTES.md names each of these. In the examples, hazelnuts are 60% fat and sugar has none.

- **A tolerance never narrows a figure,** which is the open question in NOTES.md. With `--tolerance 1%`,
  `fat: 24 g` is 23.5 to 24.5 g, where the ticket's words give 23.76 to 24.24 g. So
  `hazelnuts at least 40.5%` is POSSIBLE and not IMPOSSIBLE. This is the safer way, and follows SPEC.md.
- **A part that's out of order can empty the label.** `sugar`, `paste (`, `oil`,
  `hazelnuts: 60% of the compound`, `)`, `cocoa` gives exit code 0 and 100% sugar, and calls
  `hazelnuts at least 1%` IMPOSSIBLE. The 0% rule is settled, but nothing warns of a likely slip.
- **Only a bare `%` is refused per serving.** With a column `fat (% w/w)`, `fat: 12% w/w` per 50 g is
  doubled, so `hazelnuts at least 35%` is CERTAIN for a food that has 20%.
- **Units are only names.** `fat: 3 g` and `fat: 25000 mg` needn't clash, and `Cal` is read against `cal`.
- **Cooking, and minor ingredients out of order.** A mix with 20% hazelnuts that loses a tenth of its
  weight has `fat: 13.3 g`, and `hazelnuts at most 20%` is IMPOSSIBLE. So is `hazelnuts at least 1.8%`
  if they're listed after `salt: 1%`.
- **A claim that repeats the label's percentage is CERTAIN,** on the strength of that line alone.
- **Long labels are slow, and print nothing meanwhile.** A pizza with 81 plain ingredients, 11 compounds
  and 9 nutrients took 20 s per 100 g, 37 s with a serving too, and 59 s with two.

### What else was tried, and found right

- About 8,600 newly drawn labels against the second solver in test/, with and without compounds and a
  tolerance. Half had tables full of ties. About 1,500 clashed.
- Odd and extreme figures, weights, claims and `--tolerance` values, and names in other scripts or with
  control characters.
- Files with a byte-order mark, CR or CR LF, stray quotes, another encoding, or their content twice.
  Files that were swapped, linked or piped, and a report given back as the label.
- 200 ingredients, compounds 300 deep, and a table of 500,000 rows: under 4 s in all.
- The pizza with a clash, with no nutrition, with a tolerance of 100%, and with all its compounds in
  varying proportions.

## 2027-01-08, a second review, of 908c9e1

The bug above is still there. The two below need no slip in a percentage.

### Bug: an ingredient that's left on a compound's opening line vanishes, with no warning

A jar prints `skimmed milk powder, chocolate (sugar, cocoa powder)`, and the buyer misses one line break.
With examples/nutrients.csv, `-c "hazelnuts at least 13%"` and `-c "hazelnuts at most 10%"`:

```
Ingredients:
  sugar
  palm oil
  hazelnuts
  skimmed milk powder, chocolate (
    sugar
    cocoa powder
  )
Nutrition per 100 g:
  fat: 31 g
  protein: 5.1 g
```

The figures are those of 51% sugar, 25% palm oil, 10% hazelnuts, 9% milk powder and 5% chocolate, which
is 3 parts sugar to 2 of cocoa.

- **Right answer:** refuse line 5 with exit code 2, as a plain `sugar, palm oil` is refused. README.md asks
  for one ingredient on a line, and rule 6 in NOTES.md says that input is never guessed at or taken as
  zero. With the line break, both claims are POSSIBLE, from 7.89% to 19.93%.
- **What it did:** exit code 0, with the false claim CERTAIN and the true one IMPOSSIBLE, "from just over
  18.03% to just under 19.43%". No recipe has any milk powder. The only sign is a compound called
  `skimmed milk powder, chocolate`.
- **With more figures it can give a false clash.** Add `sugars: 59 g`, or join lines 2 and 3 of
  examples/compounds.txt as `sugar, vegetable oils (`, and "No recipe fits".
- **Also accepted:** a semicolon for the comma, and `paste (hazelnuts, fats (` with one closing line, which
  loses the hazelnuts. A real name may have a comma, though, as in `oils, vegetable (`.

### Bug: an invisible character in a compound's name leaves it out of its total

Put a zero-width space, U+200B, before `chocolate` on line 2, as text that's pasted from a web page may have.
With the table `ingredient`, `sugar`, `cocoa` (three lines), and `-c "chocolate at least 50%"`:

```
Ingredients:
  chocolate: 60% (
    cocoa
  )
  filling (
    sugar
    chocolate (
      cocoa
    )
  )
```

- **Right answer:** CERTAIN, from 59.50% to 80.25%, as it is without that character. Or else exit code 2,
  which a plain ingredient with an invisible mark gets. Rule 7 says that a true claim is never impossible.
- **What it did:** exit code 0, and `IMPOSSIBLE: at least 50% chocolate`, "from 0.00% to 20.25%". On screen,
  the claim is ruled out by `line 2: 59.5 to 60.5% chocolate`.
- **The same verdict** comes with a soft hyphen, U+200E, U+2060 or U+FEFF. It needs a name with several places.

### More gaps that could hurt a buyer, for the owner to decide

Each follows from a rule in README.md or NOTES.md, and none gets a warning. Unless it says otherwise, the
label lists sugar and then hazelnuts, which are 60% fat.

- **The table may hold the impossible.** With `608` typed for `60.8` g of fat in 100 g of hazelnuts,
  `fat: 12 g` makes `hazelnuts at least 15%` IMPOSSIBLE for a food that has 20%.
- **A plain number in the table is exact.** With `60` copied from a rounded source, `fat: 7.9 g` makes
  `hazelnuts at most 13%` IMPOSSIBLE, though 13% of nuts with 60.4 g gives that figure.
- **A name that reads like a full name takes the claim.** With `sauce: 90% (`, `tuna`, `oil`, `)` and
  `tuna in sauce`, the claim `tuna in sauce at least 40%` is IMPOSSIBLE, above a row of that name that
  starts at 44.75%.
- **Names that are nearly alike aren't totalled.** A claim on `lecithin` leaves out `emulsifier: lecithin`.
  `baker's` and `baker’s` differ too, and so do the Turkish `FINDIK` and `fındık`.
- **`#` can still hide a line.** `# 2 corn` before hazelnuts gives 100% hazelnuts. Figures under
  `## Nutrition per 15 g:` are read as per the heading before it.
- **A point is always a decimal point.** `sodium: 1.200 mg`, which is 1200 mg on many European labels, is 1.2 mg.
- **An interval includes its ends.** `hazelnuts: <5%` leaves `hazelnuts at least 5%` POSSIBLE, and
  `hazelnuts more than 0%` is only POSSIBLE, though they're listed.

### What else was tried, and found right

- About 6,000 drawn labels, compared with themselves. Without `--tolerance`, the plain build, the release
  and b15d6ee, from before the option, print the same bytes. Wrapping the list in one compound, or giving
  the nutrition twice, changes no range or verdict. A larger tolerance never narrows a range.
- About 1,900 labels against the second solver, with cells from 0.000001 to 100,000,000 in one table, and
  up to six headings.
- The lines for about 286,000 ends of ranges. An end that needs none always says "none". About 200 cite a
  spare line, which NOTES.md allows.
- About 4,300 one-character slips in examples/compounds.txt. Those that changed the answer made another
  valid figure, or were the dropped percentage or the vanishing ingredient above.
- Claims with `not`, two comparisons or a line break, arguments that aren't UTF-8, a spreadsheet's odd cells,
  and output that's closed or cut short, which gives exit code 3.
- Many nutrients or claims, with figures per 100 g and per serving. 25 ingredients, 15 nutrients and
  80 claims took 5 s, and 40 ingredients with 35 nutrients took 16 s.
