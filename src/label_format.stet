// What the lines of a label file mean, for the claims on its reader. `typed` is the file's lines,
// trimmed and single-spaced.
part of label_files

spec fn is_comment(line: [u8]) -> Bool { line is ['#', ..] and line is not ['#', '0'..='9', ..] }
spec fn is_skipped(line: [u8]) -> Bool { line.size == 0 or is_comment(line) }
spec fn is_heading(line: [u8]) -> Bool { not is_skipped(line) and line[line.size - 1] == ':' }
spec fn is_entry(line: [u8]) -> Bool { not is_skipped(line) and not is_heading(line) }

// The position of the heading that line `at` stands under, or -1.
spec fn heading_above(typed: [Text], at: Int) -> Int {
  claim -1 <= result < typed.size and result < max(at, 0)

  if not (0 < at <= typed.size) { return -1 }
  if is_heading(typed[at - 1]) { at - 1 } else { heading_above(typed, at - 1) }
}

spec fn headings_above(typed: [Text], at: Int) -> Int {
  claim result >= 0 and (result == 0) == (heading_above(typed, at) < 0)
  claim (result == 1) == is_under_first_heading(typed, at)

  if not (0 < at <= typed.size) { return 0 }
  headings_above(typed, at - 1) + if is_heading(typed[at - 1]) { 1 } else { 0 }
}

// The entries under the first heading are the ingredients.
spec fn is_under_first_heading(typed: [Text], at: Int) -> Bool {
  heading = heading_above(typed, at)
  heading >= 0 and heading_above(typed, heading) < 0
}

// How many ingredients are listed above line `at`.
spec fn listed_above(typed: [Text], at: Int) -> Int {
  claim result >= 0

  if not (0 < at <= typed.size) { return 0 }
  is_listed = is_entry(typed[at - 1]) and is_under_first_heading(typed, at - 1)
  listed_above(typed, at - 1) + if is_listed { 1 } else { 0 }
}

spec fn is_weight_in(grams: Interval, heading: Str) -> Bool {
  opaque
  heading.strip_suffix(":") is some(words)
    and name_key(words).strip_prefix("nutrition per ") is some(figure)
    and figures.read_measure(figure) returns measure
    and measure.unit == "g"
    and every weight: Amount {
      (grams.low <= weight <= grams.high) == figures.weight_stands_for(figure, weight)
    }
}

// An ingredient's line names it, keeps it to the one before it, and gives any percentage its rule.
spec fn states_ingredient(said: [Line], text: Str, position: Int, name: Str) -> Bool {
  opaque
  (written, share) = split_share(text)
  orders = min(position, 1)
  position >= 0
    and name == written
    and said.size == orders + (if share is none { 0 } else { 1 })
    and (position == 0
      or (said[0].rule is :order([earlier], [later])
        and earlier == position - 1
        and later == position))
    and if share is some(figure) {
      said[orders].rule is :share([only], percent)
        and only == position
        and figures.read_percent(figure) returns read
        and read == percent
    } else {
      true
    }
}

// A nutrient's line has its own figure and column, and a content for each ingredient, in order.
// A percentage is only ever taken as so much in a hundred.
spec fn states_nutrient(
  nutrient: Nutrient,
  text: Str,
  ingredients: [Text],
  nutrients: NutrientTable,
) -> Bool {
  opaque
  text.cut_last(':') is (name, some(figure))
    and figures.read_measure(figure) returns measure
    and nutrient.figure == measure.interval
    and (measure.unit != "%"
      or (nutrient.serving.grams.low == 100 and nutrient.serving.grams.high == 100))
    and nutrients.is_column(nutrient.column, name.trim(), measure.unit)
    and nutrient.contents.size == ingredients.size
    and every at, ingredient in ingredients {
      nutrients.gives(ingredient, nutrient.column, nutrient.contents[at])
    }
}

// Whether `said` is all that line `at` says, and no more.
spec fn is_reading(
  said: [Line],
  typed: [Text],
  at: Int,
  ingredients: [Text],
  nutrients: NutrientTable,
) -> Bool {
  if not (0 <= at < typed.size and is_entry(typed[at])) { return said.size == 0 }
  if is_under_first_heading(typed, at) {
    position = listed_above(typed, at)
    return position < ingredients.size
      and nutrients.has_one_row(ingredients[position])
      and states_ingredient(said, typed[at], position, ingredients[position])
  }

  heading = heading_above(typed, at)
  heading >= 0
    and said is [only]
    and only.rule is :nutrient(nutrient)
    and is_weight_in(nutrient.serving.grams, typed[heading])
    and nutrient.serving.heading == headings_above(typed, at) - 2
    and states_nutrient(nutrient, typed[at], ingredients, nutrients)
}

spec fn numbered(lines: [Line], number: Int) -> [Line] {
  lines.filter(line => line.number == number)
}

// No ingredient or rule is lost, made up or given the wrong line's number.
spec fn is_label_of(label: Label, typed: [Text], nutrients: NutrientTable) -> Bool {
  label.ingredients.count() == listed_above(typed, typed.size)
    and (every line in label.lines { 1 <= line.number <= typed.size })
    and every at in 0..typed.size {
      is_reading(
        numbered(label.lines, at + 1),
        typed,
        at,
        label.ingredients.plain_names(),
        nutrients,
      )
    }
}
