// Reads one nutrient's line, such as "fat: 30.9 g", and looks the nutrient up in the table.
import ./figures { Interval }
import ./ingredients { Ingredients }
import ./inputs { Unreadable }
import ./labels { Nutrient }
import ./nutrient_tables { NutrientTable }
import ./servings { Serving }
import ./statements { Statement }
import ./tolerances { Tolerance }

// A nutrient's line has its own figure and column, and a content for each plain ingredient.
// A percentage is only ever taken as so much in a hundred. `meaning`, which a report cites, has the
// very figure and weight that the rule does.
pub spec fn states_nutrient(
  meaning: Str,
  nutrient: Nutrient,
  text: Str,
  listed: Ingredients,
  nutrients: NutrientTable,
  tolerance: Tolerance?,
) -> Bool {
  opaque
  text.cut_last(':') is (name, some(figure))
    and figures.read_measure(figure) returns measure
    and tolerances.is_allowed(nutrient.figure, measure.interval, figure, tolerance)
    and meaning == "{nutrient.figure} {measure.unit} of {name.trim()} per {nutrient.serving}"
    and (measure.unit != "%"
      or (nutrient.serving.grams.low == 100 and nutrient.serving.grams.high == 100))
    and nutrients.is_column(nutrient.column, name.trim(), measure.unit)
    and nutrient.contents.size == listed.plain_count()
    and every at, ingredient in listed.plain_names() {
      nutrients.gives(ingredient, nutrient.column, nutrient.contents[at])
    }
}

// `serving` is that of the heading above the line, and `listed` has all the label's ingredients.
pub fn read(
  text: Str,
  serving: Serving,
  listed: Ingredients,
  nutrients: NutrientTable,
  tolerance: Tolerance?,
) -> Statement {
  claim if succeeds {
    result is :figure(meaning, nutrient)
      and nutrient.serving == serving
      and states_nutrient(meaning, nutrient, text, listed, nutrients, tolerance)
  }

  (before, some(figure)) = text.cut_last(':')
    else fail Unreadable { message: `expected a nutrient and its figure, such as "fat: 30.9 g"` }
  name = before.trim()
  measure = tolerances.read_figure(figure, tolerance)
  if measure.unit.is_empty() {
    fail Unreadable { message: "the figure needs a unit, such as g" }
  }

  if measure.unit == "%" and serving.grams != (Interval { low: 100, high: 100 }) {
    fail Unreadable {
      message: "this could be a share or a daily value, so give it per 100 g or as a weight",
    }
  }

  column = nutrients.column(name, measure.unit)
  contents = nutrients.contents(listed.plain_names(), column, name)
  :figure("{measure.interval} {measure.unit} of {name} per {serving}", Nutrient {
    column,
    contents,
    serving,
    figure: measure.interval,
  })
}
