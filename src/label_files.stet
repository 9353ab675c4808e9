// Reads a label as the buyer types it in. README.md describes the format.
import unicode
import ./figures { Amount }
import ./inputs { Mistake, name_key }
import ./labels { Label, Line, Nutrient }
import ./nutrient_tables { NutrientTable }

type Section = start | ingredients | nutrition(grams: Amount)

type Draft { section: Section = :start, ingredients: List<Text> = [], lines: List<Line> = [] }

fn mistake_on(number: Size, message: Str) -> Mistake {
  Mistake { place: :label_line(number), message }
}

fn Draft.begin_section(edit self, number: Size, heading: Str) {
  if heading == "ingredients" {
    if @section != :start {
      fail mistake_on(number, "a label has only one list of ingredients")
    }

    @section = :ingredients
    return
  }

  serving = heading.strip_prefix("nutrition per ")
    else fail mistake_on(number, `expected "Ingredients:" or "Nutrition per 100 g:"`)
  if @ingredients.is_empty() {
    fail mistake_on(number, "the ingredients have to come first")
  }

  (weight, unit) = figures.split_unit(serving)
  grams = figures.read_number(weight)
  if unit != "g" or grams == 0 {
    fail mistake_on(number, "nutrition has to be per some weight in grams, such as 100 g")
  }

  @section = :nutrition(grams)
}

// Splits off a declared percentage. A name may have a colon of its own, as in "emulsifier:
// lecithin".
fn split_share(text: Str) -> (Str, Str?) {
  (name, some(rest)) = text.cut_last(':') else return (text, none)
  share = rest.trim()
  if share.get(0) is some('0'..='9' | '<') { (name.trim(), share) } else { (text, none) }
}

fn Draft.add_ingredient(edit self, number: Size, text: Str, nutrients: NutrientTable) {
  (name, share) = split_share(text)
  if name.is_blank() { fail mistake_on(number, "the ingredient has no name") }
  if @ingredients.any(earlier => name_key(earlier) == name_key(name)) {
    fail mistake_on(number, "\"{name}\" is already listed")
  }

  nutrients.check_has(name)
  position = @ingredients.size
  if @ingredients.last() is some(previous) {
    meaning = "no more {name} than {previous}"
    @lines.push(Line { number, meaning, rule: :order(position - 1, position) })
  }

  if share is some(figure) {
    percent = figures.read_percent(figure)
    @lines.push(Line { number, meaning: "{percent}% {name}", rule: :share([position], percent) })
  }

  @ingredients.push(name)
}

fn Draft.add_nutrient(edit self, number: Size, text: Str, grams: Amount, nutrients: NutrientTable) {
  (before, some(figure)) = text.cut_last(':')
    else fail mistake_on(number, `expected a nutrient and its figure, such as "fat: 30.9 g"`)
  name = before.trim()
  measure = figures.read_measure(figure)
  if measure.unit.is_empty() {
    fail mistake_on(number, "the figure needs a unit, such as g")
  }

  column = nutrients.column(name, measure.unit)
  contents = nutrients.contents(@ingredients, column, name)
  @lines.push(Line {
    number,
    meaning: "{measure.interval} {measure.unit} of {name} per {figures.shortest(grams)} g",
    rule: :nutrient(Nutrient { column, contents, grams, figure: measure.interval }),
  })
}

fn Draft.add_line(edit self, number: Size, text: Str, nutrients: NutrientTable) {
  // An editor may show this as a line break, and a comment would then hide the line after it.
  if text.has('\r') {
    fail mistake_on(number, "there's a carriage return inside the line")
  }

  if text.is_empty() or text.starts_with("#") { return }
  if text.strip_suffix(":") is some(heading) { return @begin_section(number, name_key(heading)) }
  match @section {
    :start => fail mistake_on(number, `expected "Ingredients:", and then one on each line`)
    :ingredients => @add_ingredient(number, text, nutrients)
    :nutrition(grams) => @add_nutrient(number, text, grams, nutrients)
  }
}

pub fn read_label(text: Str, nutrients: NutrientTable) -> Label {
  var draft = Draft {}
  for index, line in text.trim_prefix("\u{feff}").lines() {
    number = index + 1
    draft.add_line(number, unicode.trim(line), nutrients) catch figures.Problem(problem) {
      fail mistake_on(number, problem.message)
    }
  }

  if draft.ingredients.is_empty() {
    fail Mistake { place: :label, message: "there are no ingredients" }
  }

  Label { ingredients: draft.ingredients, lines: draft.lines }
}
