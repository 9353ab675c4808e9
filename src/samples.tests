// What the modules' tests share: small labels, a slow, plain account of which recipes fit them,
// and helpers for recipes, numbers and characters.
import big { Integer }
import unicode
import ./figures { Amount, Interval, Number }
import ./ingredients { Ingredients, Place }
import ./labels { Label, Line, Nutrient, Rule }
import ./recipes { Recipe }
import ./servings { Serving }

type Grams = Int where 0 <= it <= 60
type Spread = Int where 0 <= it <= 4

// 100 g of an ingredient holds from `least` to `least + spread` grams.
pub data Content { least: Grams, spread: Spread }

// The label prints `figure`, which stands for everything within 5 g of it.
pub data Fact { contents: [Content; 3], figure: Grams }

// A food of three ingredients, whose second may be declared to the nearest 10%.
pub data Sample { facts: List<Fact>, declared: Grams? } where facts.size <= 3

pub fn amount(whole: Int) -> Amount { Number.units(whole * figures.scale) }

pub fn exactly(grams: Amount) -> Serving {
  Serving { heading: 0, grams: Interval { low: grams, high: grams } }
}

fn around(figure: Int) -> Interval {
  Interval { low: amount(max(figure - 5, 0)), high: amount(figure + 5) }
}

// Sugar, filling (praline (nuts, sugar), oil), NUTS
pub fn praline_bar() -> Ingredients {
  var bar = Ingredients.new()
  bar.add(Place { name: "Sugar", around: [] }, :plain)
  bar.add(Place { name: "filling", around: [] }, :compound)
  bar.add(Place { name: "praline", around: [1] }, :compound)
  bar.add(Place { name: "nuts", around: [1, 2] }, :plain)
  bar.add(Place { name: "sugar", around: [1, 2] }, :plain)
  bar.add(Place { name: "oil", around: [1] }, :plain)
  bar.add(Place { name: "NUTS", around: [] }, :plain)
  bar
}

pub fn label_of(names: [Str], rules: [Rule]) -> Label {
  var listed = Ingredients.new()
  for name in names { listed.add(Place { name, around: [] }, :plain) }
  lines = List.filled_by(rules.size, at => Line { number: at, meaning: "", rule: rules[at] })
  Label { ingredients: listed, lines }
}

// Lines 0 and 1 give the order, the facts follow, and the declared share comes last.
pub fn Sample.label(self) -> Label {
  var rules: List<Rule> = [:order([0], [1]), :order([1], [2])]
  for column, fact in @facts {
    contents = fact.contents.map(content => Interval {
      low: amount(content.least),
      high: amount(content.least + content.spread),
    })

    rules.push(:nutrient(Nutrient {
      column,
      contents,
      serving: exactly(100),
      figure: around(fact.figure),
    }))
  }

  if @declared is some(percent) { rules.push(:share([1], around(percent))) }
  label_of(["a", "b", "c"], rules)
}

fn Sample.line_allows(self, number: Int, parts: [Int]) -> Bool {
  whole = parts.sum()
  if number < 2 { return parts[number] >= parts[number + 1] }
  if @facts.get(number - 2) is some(fact) {
    var least = 0, most = 0
    for at, content in fact.contents {
      least += parts[at] * content.least
      most += parts[at] * (content.least + content.spread)
    }

    return least <= (fact.figure + 5) * whole and most >= (fact.figure - 5) * whole
  }

  percent = @declared else panic("the last line is the declared share")
  (percent - 5) * whole <= 100 * parts[1] <= (percent + 5) * whole
}

pub fn Sample.allows(self, lines: [Line], parts: [Int]) -> Bool {
  lines.all(line => @line_allows(line.number, parts))
}

// Every recipe in sixtieths that agrees with these lines.
pub fn Sample.grid(self, lines: [Line]) -> List<[Int; 3]> {
  var fitting = List<[Int; 3]>()
  for a in 0..=60 {
    for b in 0..=60 - a {
      if @allows(lines, [a, b, 60 - a - b]) { fitting.push([a, b, 60 - a - b]) }
    }
  }

  fitting
}

pub fn line_numbers(lines: [Line]) -> List<Size> { lines.map(line => line.number) }

pub fn integers(numbers: [Int]) -> List<Integer> { numbers.map(number => Integer.from_int(number)) }

pub fn recipe_of(parts: [Int], servings: [Int] = []) -> Recipe {
  Recipe.of(integers(parts), integers(servings)) else panic("that's a recipe")
}

pub fn small_parts(recipe: Recipe) -> List<Int> {
  recipe.parts.map(part => part.to_int() else panic("a sample's parts are small"))
}

pub type DecimalPlaces = Int where 0 <= it <= 6

// Writes the number as a label would, with just so many places.
pub fn written(number: Number, kept_places: DecimalPlaces) -> Text {
  digits = number.text()
  digits[..digits.size - (Number.places - kept_places)].trim_suffix(".")
}

fn chars_where(is_wanted: fn(Char) -> Bool) -> List<Char> {
  var found = List<Char>()
  for code in 0..=0x10ffff {
    if Char.of(u32(code)) is some(char) and is_wanted(char) { found.push(char) }
  }

  found
}

pub const invisibles: List<Char> = chars_where(char => unicode.is_default_ignorable(char))
const white_space: List<Char> = chars_where(char => char.is_space())

fn is_gap(char: Char) -> Bool { char == '\t' or unicode.category(char) == :space_separator }

// All of Unicode's white space either leaves a gap in a line or starts a new one.
pub const gaps: List<Char> = white_space.filter(char => is_gap(char))
pub const line_breaks: List<Char> = white_space.filter(char => not is_gap(char))
