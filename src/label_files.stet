// Reads a label as the buyer types it in. README.md describes the format.
import unicode
import ./figures { Amount, Interval }
import ./ingredients { Ingredients }
import ./inputs { Mistake, name_key, single_spaced }
import ./labels { Label, Line, Nutrient }
import ./nutrient_tables { NutrientTable }
import ./servings { Serving }

part label_format

type Section = start | ingredients | nutrition(Serving)

type Draft { section: Section = :start, ingredients: List<Text> = [] }

// Whether the draft has taken in just the lines above `at`.
spec fn Draft.is_at(self, typed: [Text], at: Int) -> Bool {
  @ingredients.size == listed_above(typed, at) and match @section {
    :start => heading_above(typed, at) < 0 and @ingredients.is_empty()
    :ingredients => is_under_first_heading(typed, at)
    :nutrition(serving) => heading_above(typed, at) >= 0
      and not is_under_first_heading(typed, at)
      and is_weight_in(serving.grams, typed[heading_above(typed, at)])
      and serving.heading == headings_above(typed, at) - 2
  }
}

fn mistake_on(number: Size, message: Str) -> Mistake {
  Mistake { place: :label_line(number), message }
}

fn Draft.begin_section(edit self, number: Size, heading: Str) {
  if heading == "ingredients" {
    if @section != :start {
      fail mistake_on(number, "a label has only one list of ingredients")
    }

    @section = :ingredients
    return
  }

  weight = heading.strip_prefix("nutrition per ")
    else fail mistake_on(number, `expected "Ingredients:" or "Nutrition per 100 g:"`)
  if @ingredients.is_empty() {
    fail mistake_on(number, "the ingredients have to come first")
  }

  position = if @section is :nutrition(previous) { previous.heading + 1 } else { 0 }
  @section = :nutrition(Serving { heading: position, grams: figures.read_weight(weight) })
}

// Splits off a declared percentage. A name may have a colon of its own, as in "emulsifier:
// lecithin".
fn split_share(text: Str) -> (Str, Str?) {
  // No part of the line is dropped.
  claim match result {
    (name, none) => name == text
    (name, some(share)) => text.cut_last(':') is (before, some(after))
      and name == before.trim()
      and share == after.trim()
  }

  (name, some(rest)) = text.cut_last(':') else return (text, none)
  share = rest.trim()
  if share.get(0) is some('0'..='9' | '<') { (name.trim(), share) } else { (text, none) }
}

fn Draft.add_ingredient(
  edit self,
  number: Size,
  text: Str,
  nutrients: NutrientTable,
) -> List<Line> {
  claim if succeeds {
    position = (old @ingredients).size
    @ingredients.size == position + 1
      and @ingredients[..position] == old @ingredients
      and nutrients.has_one_row(@ingredients[position])
      and states_ingredient(result, text, position, @ingredients[position])
      and every line in result { line.number == number }
  }

  (name, share) = split_share(text)
  if name.is_blank() { fail mistake_on(number, "the ingredient has no name") }
  if @ingredients.any(earlier => name_key(earlier) == name_key(name)) {
    fail mistake_on(number, "\"{name}\" is already listed")
  }

  nutrients.check_has(name)
  position = @ingredients.size
  var said = List<Line>()
  if @ingredients.last() is some(previous) {
    meaning = "no more {name} than {previous}"
    said.push(Line { number, meaning, rule: :order([position - 1], [position]) })
  }

  if share is some(figure) {
    percent = figures.read_percent(figure)
    said.push(Line { number, meaning: "{percent}% {name}", rule: :share([position], percent) })
  }

  @ingredients.push(name)
  said
}

fn Draft.read_nutrient(
  self,
  number: Size,
  text: Str,
  serving: Serving,
  nutrients: NutrientTable,
) -> Line {
  claim if succeeds {
    result.number == number
      and result.rule is :nutrient(nutrient)
      and nutrient.serving == serving
      and states_nutrient(nutrient, text, @ingredients, nutrients)
  }

  (before, some(figure)) = text.cut_last(':')
    else fail mistake_on(number, `expected a nutrient and its figure, such as "fat: 30.9 g"`)
  name = before.trim()
  measure = figures.read_measure(figure)
  if measure.unit.is_empty() {
    fail mistake_on(number, "the figure needs a unit, such as g")
  }

  if measure.unit == "%" and serving.grams != (Interval { low: 100, high: 100 }) {
    fail mistake_on(
      number,
      "this could be a share or a daily value, so give it per 100 g or as a weight",
    )
  }

  column = nutrients.column(name, measure.unit)
  contents = nutrients.contents(@ingredients, column, name)
  Line {
    number,
    meaning: "{measure.interval} {measure.unit} of {name} per {serving}",
    rule: :nutrient(Nutrient { column, contents, serving, figure: measure.interval }),
  }
}

// Returns what line `at` says.
fn Draft.add_line(edit self, typed: [Text], at: Size, nutrients: NutrientTable) -> List<Line> {
  require at < typed.size
  proved require @is_at(typed, at)
  claim if succeeds { @is_at(typed, at + 1) }
  claim if succeeds { is_reading(result, typed, at, @ingredients, nutrients) }
  claim if succeeds {
    every line in result { line.number == at + 1 }
  }

  // The ingredients are complete before the first nutrient is looked up.
  claim if succeeds { (old @ingredients).is_prefix_of(@ingredients) }
  claim if succeeds and (old @section) is :nutrition(_) {
    @section is :nutrition(_) and @ingredients == old @ingredients
  }

  claim if succeeds and is_entry(typed[at]) {
    @section is :nutrition(_) or is_under_first_heading(typed, at)
  }

  text = typed[at]
  number = at + 1
  if text.is_empty() { return [] }
  if text.starts_with("#") and text.get(1) is not some('0'..='9') { return [] }
  if text.strip_suffix(":") is some(heading) {
    @begin_section(number, name_key(heading))
    return []
  }

  match @section {
    :start => fail mistake_on(number, `expected "Ingredients:", and then one on each line`)
    :ingredients => @add_ingredient(number, text, nutrients)
    :nutrition(serving) => [@read_nutrient(number, text, serving, nutrients)]
  }
}

// An editor may show these as line breaks, and a comment would then hide the line after it.
fn refuse_stray_breaks(text: Str) {
  for at, line in text.lines() {
    for char in unicode.trim(line).chars {
      stray = match char {
        '\r' => "a carriage return inside the line"
        '\u{b}' | '\u{c}' | '\u{85}' | '\u{2028}' | '\u{2029}' =>
          "an unusual line break inside the line, so type it again"
        else => continue
      }

      fail mistake_on(at + 1, "there's {stray}")
    }
  }
}

fn single_spaced_lines(text: Str) -> List<Text> {
  claim result.size == text.lines().size
  claim every at, line in text.lines() { result[at] == single_spaced(line) }

  text.lines().map(line => single_spaced(line))
}

pub fn read_label(text: Str, nutrients: NutrientTable) -> Label {
  claim if succeeds { is_label_of(result, single_spaced_lines(text), nutrients) }

  refuse_stray_breaks(text)
  typed = single_spaced_lines(text)
  var draft = Draft {}, lines = List<Line>()
  for at in 0..typed.size {
    invariant draft.is_at(typed, at)
    invariant every line in lines { 1 <= line.number <= at }
    invariant every done in 0..at {
      is_reading(numbered(lines, done + 1), typed, done, draft.ingredients, nutrients)
    }

    invariant draft.section is :nutrition(_) or every done in 0..at {
      not is_entry(typed[done]) or is_under_first_heading(typed, done)
    }

    said = draft.add_line(typed, at, nutrients) catch figures.Problem(problem) {
      fail mistake_on(at + 1, problem.message)
    }

    prove numbered(lines + said, at + 1) == said
    prove every done in 0..at {
      numbered(lines + said, done + 1) == numbered(lines, done + 1)
    }

    lines.append(said)
  }

  if draft.ingredients.is_empty() {
    fail Mistake { place: :label, message: "there are no ingredients" }
  }

  Label { ingredients: Ingredients.flat(draft.ingredients), lines }
}
