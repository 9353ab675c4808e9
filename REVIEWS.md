# Reviews

## 2027-01-08, of ab41bf3

### Bug: a compound's percentage that can't be read is dropped, with no warning

With the table `ingredient`, `sugar`, `cocoa` (three lines), and `--claim "chocolate at least 25%"`:

```
Ingredients:
  sugar
  chocolate 30% (
    cocoa
  )
  filling: 10% (
    chocolate (
      cocoa
    )
  )
```

- **Right answer:** refuse line 3 with exit code 2, or else read it as `chocolate: 30% (`, which gives
  CERTAIN, from 39% to 41%. Rule 6 in NOTES.md says that input that can't be read is refused, and rule 7
  that a true claim is never called impossible. A plain `hazelnuts 20%` or `hazelnuts: >20%` is refused.
- **What it did:** exit code 0, and `IMPOSSIBLE: at least 25% chocolate`, "from 9.50% to 10.50%". The
  report has a compound called `chocolate 30%`, which isn't held to 30% or counted as chocolate.
  `chocolate: min. 30% (`, which has its colon, gives the same.
- **It needs no repeated name.** In examples/compounds.txt, write line 7 as `hazelnut paste 20% (`, as
  jars print it. `hazelnuts at least 16%` goes from IMPOSSIBLE to POSSIBLE, `hazelnuts at least 7%` from
  CERTAIN to POSSIBLE, and recipe 2 has about 8% paste.
- **Also dropped:** `paste (20%) (`, `paste: >20% (`, `paste: ≥20% (`, `paste: at least 20% (`,
  `paste: .5% (`, and a part's `paste 20% of the compound (`.

### Known gaps that could hurt a buyer, for the owner to decide

README.md or NOTES.md names each of these. In the examples, hazelnuts are 60% fat and sugar has none.

- **A tolerance never narrows a figure,** which is the open question in NOTES.md. With `--tolerance 1%`,
  `fat: 24 g` is 23.5 to 24.5 g, where the ticket's words give 23.76 to 24.24 g. So
  `hazelnuts at least 40.5%` is POSSIBLE and not IMPOSSIBLE. This is the safer way, and follows SPEC.md.
- **A part that's out of order can empty the label.** `sugar`, `paste (`, `oil`,
  `hazelnuts: 60% of the compound`, `)`, `cocoa` gives exit code 0 and 100% sugar, and calls
  `hazelnuts at least 1%` IMPOSSIBLE. The 0% rule is settled, but nothing warns of a likely slip.
- **Only a bare `%` is refused per serving.** With a column `fat (% w/w)`, `fat: 12% w/w` per 50 g is
  doubled, so `hazelnuts at least 35%` is CERTAIN for a food that has 20%.
- **Units are only names.** `fat: 3 g` and `fat: 25000 mg` needn't clash, and `Cal` is read against `cal`.
- **Cooking, and minor ingredients out of order.** A mix with 20% hazelnuts that loses a tenth of its
  weight has `fat: 13.3 g`, and `hazelnuts at most 20%` is IMPOSSIBLE. So is `hazelnuts at least 1.8%`
  if they're listed after `salt: 1%`.
- **A claim that repeats the label's percentage is CERTAIN,** on the strength of that line alone.
- **Long labels are slow, and print nothing meanwhile.** A pizza with 81 plain ingredients, 11 compounds
  and 9 nutrients took 20 s per 100 g, 37 s with a serving too, and 59 s with two.

### What else was tried, and found right

- About 8,600 newly drawn labels against the second solver in test/, with and without compounds and a
  tolerance. Half had tables full of ties. About 1,500 clashed.
- Odd and extreme figures, weights, claims and `--tolerance` values, and names in other scripts or with
  control characters.
- Files with a byte-order mark, CR or CR LF, stray quotes, another encoding, or their content twice.
  Files that were swapped, linked or piped, and a report given back as the label.
- 200 ingredients, compounds 300 deep, and a table of 500,000 rows: under 4 s in all.
- The pizza with a clash, with no nutrition, with a tolerance of 100%, and with all its compounds in
  varying proportions.
