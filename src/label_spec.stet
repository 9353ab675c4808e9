// What the lines of a label file mean, for the claims on its reader. `typed` is the file's lines,
// trimmed, single-spaced and without invisible characters.
part of label_files

spec fn is_comment(line: [u8]) -> Bool { line is ['#', ..] and line is not ['#', '0'..='9', ..] }
spec fn is_skipped(line: [u8]) -> Bool { line.size == 0 or is_comment(line) }
spec fn is_heading(line: [u8]) -> Bool { not is_skipped(line) and line[line.size - 1] == ':' }
spec fn is_entry(line: [u8]) -> Bool { not is_skipped(line) and not is_heading(line) }

// The position of the heading that line `at` stands under, or -1.
spec fn heading_above(typed: [Text], at: Int) -> Int {
  claim -1 <= result < typed.size and result < max(at, 0)

  if not (0 < at <= typed.size) { return -1 }
  if is_heading(typed[at - 1]) { at - 1 } else { heading_above(typed, at - 1) }
}

spec fn headings_above(typed: [Text], at: Int) -> Int {
  claim result >= 0 and (result == 0) == (heading_above(typed, at) < 0)
  claim (result == 1) == is_under_first_heading(typed, at)

  if not (0 < at <= typed.size) { return 0 }
  headings_above(typed, at - 1) + if is_heading(typed[at - 1]) { 1 } else { 0 }
}

// The entries under the first heading are the ingredients.
spec fn is_under_first_heading(typed: [Text], at: Int) -> Bool {
  heading = heading_above(typed, at)
  heading >= 0 and heading_above(typed, heading) < 0
}

spec fn is_in_list(typed: [Text], at: Int) -> Bool {
  0 <= at < typed.size and is_entry(typed[at]) and is_under_first_heading(typed, at)
}

spec fn closes(line: [u8]) -> Bool { line is [')', ..] }

// How many ingredients, plain or compound, are listed above line `at`.
spec fn listed_above(typed: [Text], at: Int) -> Int {
  claim result >= 0

  if not (0 < at <= typed.size) { return 0 }
  is_listed = is_in_list(typed, at - 1) and not closes(typed[at - 1])
  listed_above(typed, at - 1) + if is_listed { 1 } else { 0 }
}

// The positions of the compounds that are opened above line `at` and not closed, outermost first.
spec fn open_above(typed: [Text], at: Int) -> [Int] {
  if not (0 < at <= typed.size) { return [] }
  open = open_above(typed, at - 1)
  if not is_in_list(typed, at - 1) { return open }
  if closes(typed[at - 1]) { return open[..max(open.size - 1, 0)] }
  if opens(typed[at - 1]) { open + [listed_above(typed, at - 1)] } else { open }
}

spec fn is_weight_in(grams: Interval, heading: Str) -> Bool {
  opaque
  heading.strip_suffix(":") is some(words)
    and name_key(words).strip_prefix("nutrition per ") is some(figure)
    and figures.read_measure(figure) returns measure
    and measure.unit == "g"
    and every weight: Amount {
      (grams.low <= weight <= grams.high) == figures.weight_stands_for(figure, weight)
    }
}

// Whether `said` is all that line `at` says, and no more.
spec fn is_reading(
  said: Statement,
  typed: [Text],
  at: Int,
  listed: Ingredients,
  nutrients: NutrientTable,
  tolerance: Tolerance?,
) -> Bool {
  if not (0 <= at < typed.size and is_entry(typed[at])) { return said is :nothing }
  if is_under_first_heading(typed, at) {
    if closes(typed[at]) {
      innermost = open_above(typed, at).last() else return false
      if typed[at] == ")" { return said is :nothing }
      return name_key(typed[at]) == ") in varying proportions"
        and said is :in_varying_proportions(compound)
        and compound == innermost
    }

    return said is :listing(position, share)
      and position == listed_above(typed, at)
      and position < listed.places.size
      and listed.places[position].around == open_above(typed, at)
      and states_ingredient(
        listed.places[position],
        listed.plain.has(position),
        share,
        typed[at],
        nutrients,
      )
  }

  heading = heading_above(typed, at)
  heading >= 0
    and said is :figure(meaning, nutrient)
    and is_weight_in(nutrient.serving.grams, typed[heading])
    and nutrient.serving.heading == headings_above(typed, at) - 2
    and states_nutrient(meaning, nutrient, typed[at], listed, nutrients, tolerance)
}

// No ingredient or rule is lost, made up or given the wrong line's number, and no compound is left
// open.
spec fn is_label_of(
  label: Label,
  typed: [Text],
  nutrients: NutrientTable,
  tolerance: Tolerance?,
) -> Bool {
  label.ingredients.places.size == listed_above(typed, typed.size)
    and open_above(typed, typed.size).size == 0
    and any said: List<Statement> {
      said.size == typed.size
        and (every at in 0..typed.size {
          is_reading(said[at], typed, at, label.ingredients, nutrients, tolerance)
        })
        and statements.are_lines_of(label.lines, said, label.ingredients)
    }
}
