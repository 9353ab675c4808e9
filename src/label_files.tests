import ./labels { Nutrient, Rule }
import ./samples { gaps, line_breaks }

const nutrients_csv = """
  ingredient,fat (g),sodium (mg)
  sugar,0,1
  hazelnuts,58..64,2
  emulsifier: lecithin,100,3
  """

fn read(text: Str) -> Label { read_label(text, NutrientTable.read(nutrients_csv)) }

fn refusal(text: Str) -> Text {
  _ = read(text) catch mistake { return "{mistake.location}: {mistake.message}" }
  "accepted"
}

const full_label = """
  # A spread
  INGREDIENTS:
    Sugar
    hazelnuts: 13%
    emulsifier: lecithin: <1%

  Nutrition per 100 g:
    fat: 30.9 g
  Nutrition per 15g:
    sodium: 5 mg to the nearest 5
  """

test "each line of a label says what it means" {
  label = read(each(full_label, "\u{feff}" + full_label.replace("\n", "\r\n")))
  expect label.ingredients.plain_names() == ["Sugar", "hazelnuts", "emulsifier: lecithin"]
  expect label.lines.map(line => "{line.number}: {line.meaning}") == [
    "4: no more hazelnuts than Sugar",
    "4: 12.5 to 13.5% hazelnuts",
    "5: no more emulsifier: lecithin than hazelnuts",
    "5: 0 to 1% emulsifier: lecithin",
    "8: 30.85 to 30.95 g of fat per 100 g",
    "10: 2.5 to 7.5 mg of sodium per 14.5 to 15.5 g",
  ]
}

test "each line of a label has its rule" {
  rules = read(full_label).lines.map(line => line.rule)
  sodium = ["1", "2", "3"].map(cell => figures.read_exact(cell))
  expect rules[0] == :order([0], [1]) and rules[2] == :order([1], [2])
  expect rules[1] == :share([1], figures.Interval { low: 12.5, high: 13.5 })
  expect rules[5] == :nutrient(Nutrient {
    column: 2,
    contents: sodium,
    serving: Serving { heading: 1, grams: Interval { low: 14.5, high: 15.5 } },
    figure: figures.Interval { low: 2.5, high: 7.5 },
  })
}

test "a tolerance widens the nutrition figures under every heading, and nothing else" {
  label = read_label(full_label, NutrientTable.read(nutrients_csv), Tolerance { percent: 60 })
  plain = read(full_label)
  expect label.lines.size == 6 and label.lines[..4] == plain.lines[..4]
  expect label.lines[4..].map(line => line.meaning)
    == ["12.36 to 49.44 g of fat per 100 g", "2 to 8 mg of sodium per 14.5 to 15.5 g"]
  :nutrient(sodium) = plain.lines[5].rule else panic("the last line is a figure")
  expect label.lines[5].rule
    == :nutrient(Nutrient { ..sodium, figure: Interval { low: 2, high: 8 } })
}

fn rules_of(text: Str) -> List<Rule> { read(text).lines.map(line => line.rule) }

test "a unit matches whatever its case, and may follow a no-break space" {
  (plain, changed) =
    each(("nearest 5", "nearest 5 MG"), ("30.9 g", "30.9\u{a0}G"), ("13%", "13\u{202f}%"))
  expect rules_of(full_label.replace(plain, changed)) == rules_of(full_label)
}

test "a percentage has the same rule under every heading that accepts it" {
  line = "fat: {each("12%", "12 %", "12\u{a0}%", "<12%", "10..14%", "10% to the nearest 5")}"
  nutrients = NutrientTable.read("name,fat (%)\nnuts,12")
  label = "Ingredients:\nnuts\nNutrition per 100 g:\n{line}"
  expected = read_label(label, nutrients).lines[0].rule
  hundreds = ["100.0 g", "100..100 g"]
  weight = each(
    each(hundreds),
    each("1 g", "50 g", "99.999999 g", "100.000001 g", "1000 g"),
    each("50..50 g", "99..100 g", "100..101 g", "100 g to the nearest 1"),
  )
  found = read_label(label.replace("100 g", weight), nutrients) catch mistake {
    expect mistake.location == :label_line(4) and not hundreds.has(weight)
    return
  }

  expect found.lines[0].rule == expected
}

test "a comment can't hide the line after it" {
  expect refusal("Ingredients:\nsugar\n# a note\rhazelnuts")
    == "label_line(3): there's a carriage return inside the line"
}

test "a word processor's line break can't hide an ingredient" {
  expect refusal("Ingredients:\nsugar\n# a note\u{2028}hazelnuts")
    == "label_line(3): there's an unusual line break inside the line, so type it again"
}

test "what could be shown as two lines is never read as one" {
  (first, second) = each(("# a note", "hazelnuts"), ("emulsifier:", "lecithin"))
  line_break = each(line_breaks.filter(char => char != '\n'))
  expect read("Ingredients:\nsugar\n{first}{line_break}{second}") fails Mistake {
    location: :label_line(3),
    ..,
  }
}

test "a comment may have any kind of space in it" {
  expect read("Ingredients:\nsugar\n# no{each(gaps)}hazelnuts").ingredients.plain_names()
    == ["sugar"]
}

test "only a comment can be left out with no effect, wherever it stands" {
  next = each("{Char(u8(each(32..127)))}", " 2", "#2", "\u{662}", "\u{ff12}")
  line = "{each("", "  ")}#{next}{each("", " corn", " corn:", " fat: 3 g")}"
  after = each("# A spread", "Sugar", "30.9 g")
  without = read(full_label.replace(after, "{after}\n"))
  is_ignored = (read(full_label.replace(after, "{after}\n{line}")) == without) catch _ { false }
  expect is_ignored == not "0123456789".contains(next)
}

test refusal {
  ""                                   => "label: there are no ingredients"
  "Ingredients:"                       => "label: there are no ingredients"
  "Ingredients:\nemulsifier: lecithin" => "accepted"
  "sugar"                              => `label_line(1): expected "Ingredients:", and then one on each line`
  "Contents:"                          => `label_line(1): expected "Ingredients:" or "Nutrition per 100 g:"`
  "Nutrition per 100 g:"               => "label_line(1): the ingredients have to come first"
  "Ingredients:\nsugar\nIngredients:"  => "label_line(3): a label has only one list of ingredients"
  "Ingredients:\nsugar\nSUGAR"         => `label_line(3): "SUGAR" is already listed`
  "Ingredients:\n: 5%"                 => "label_line(2): the ingredient has no name"
  "Ingredients:\nsugar: 50"            => "label_line(2): expected a percentage, such as 13%"
  "Ingredients:\nsugar, hazelnuts"     => `nutrients: there's no row for "sugar, hazelnuts"`
}

fn nutrition_refusal(text: Str) -> Text { refusal("Ingredients:\nsugar\nNutrition per {text}") }

test nutrition_refusal {
  "100 ml:"           => "label_line(3): nutrition has to be per some weight in grams, such as 100 g"
  "0 g:"              => "label_line(3): this weight could be zero, so give one such as 14 g or 13..16 g"
  "9 g:\nfat 3 g"     => `label_line(4): expected a nutrient and its figure, such as "fat: 30.9 g"`
  "9 g:\nfat: 3"      => "label_line(4): the figure needs a unit, such as g"
  "9 g:\nfat: 3,5 g"  => "label_line(4): expected a number such as 30.9, with no sign or comma"
  "9 g:\nsodium: 3 g" => `nutrients: there's no column "sodium (g)"`
}

const compound_label = """
  Ingredients:
  filling: 60% (
    praline: 50% of the compound(
      hazelnuts: 40% to the nearest 5 of the compound
      # a note (
      sugar: <8% of the food
    )

    sugar
  )
  Sugar
  Nutrition per 100 g:
  fat: 9 g
  """

fn meanings(text: Str) -> List<Text> {
  read(text).lines.map(line => "{line.number}: {line.meaning}")
}

test "a compound's lines say what they mean, by full names" {
  expect meanings(compound_label) == [
    "2: 59.5 to 60.5% filling",
    "3: 49.5 to 50.5% of filling is praline",
    "4: 37.5 to 42.5% of praline in filling is hazelnuts",
    "6: no more sugar in praline in filling than hazelnuts in praline in filling",
    "6: 0 to 8% of the food is sugar in praline in filling",
    "9: no more sugar in filling than praline in filling",
    "11: no more Sugar than filling",
    "13: 8.5 to 9.5 g of fat per 100 g",
  ]
}

fn ordered_lines(inner: Str, outer: Str) -> List<Size> {
  list = "a (\nb (\nsugar\nhazelnuts\n){inner}\nsugar\n){outer}\nsugar"
  read("Ingredients:\n{list}").lines.map(line => line.number)
}

test "varying proportions lift the order among a compound's direct parts only" {
  varying = each(" in varying proportions", "  In VARYING\u{a0}proportions")
  expect ordered_lines("", "") == [5, 7, 9]
  expect ordered_lines(varying, "") == [7, 9]
  expect ordered_lines("", varying) == [5, 9]
  expect ordered_lines(varying, varying) == [9]
}

test "a compound takes nothing from rows of its own" {
  rows = each("filling,99,99", "praline,a note,", "filling,1,1\nfilling,2,2")
  nutrients = NutrientTable.read("{nutrients_csv}\n{rows}")
  expect read_label(compound_label, nutrients) == read(compound_label)
}

fn compound_name(opening: Str) -> Text {
  read("Ingredients:\n{opening}\nsugar\n)").ingredients.places[0].name
}

test compound_name {
  "paste("              => "paste"
  "paste : ("           => "paste"
  "paste (sweet) ("     => "paste (sweet)"
  "a (b (c)) (d) ("     => "a (b (c)) (d)"
  "glaze: dark: 100% (" => "glaze: dark"
  "#2 mix\u{a0}( "      => "#2 mix"
}

// The list starts on line 2, and a slash stands for a line break.
fn list_refusal(list: Str) -> Text { refusal("Ingredients:\n{list.replace("/", "\n")}") }

test list_refusal {
  "a (/sugar: 8%/)"                   => `label_line(3): a part's percentage has to end with "of the food" or "of the compound"`
  "a (/b: 8% (/sugar/)/)"             => `label_line(3): a part's percentage has to end with "of the food" or "of the compound"`
  "a (/sugar: 8 of the food/)"        => "label_line(3): expected a percentage, such as 13%"
  "a (/sugar: 101% of the compound/)" => "label_line(3): a share can't be more than 100%"
  "sugar: 8% of the food"             => "label_line(2): expected a percentage, such as 13%"
  "a: 8% of the compound (/sugar/)"   => "label_line(2): expected a percentage, such as 13%"
  "a (/sugar/b (/# hazelnuts/)/)"     => `label_line(4): "b" has no parts`
  "a ("                               => `label_line(2): "a" needs a line ")" after its parts`
  "a (/b (/sugar"                     => `label_line(3): "b" needs a line ")" after its parts`
  "a (/b (/sugar/)"                   => `label_line(2): "a" needs a line ")" after its parts`
  "a (/Nutrition per 100 g:/)"        => `label_line(2): "a" needs a line ")" after its parts`
  "a (/sugar/Ingredients:"            => `label_line(2): "a" needs a line ")" after its parts`
  "a (/sugar/)/)"                     => "label_line(5): there's no compound to close"
  "a (/b (/sugar/))"                  => `label_line(5): expected ")" or ") in varying proportions"`
  "a (/sugar/) b ("                   => `label_line(4): expected ")" or ") in varying proportions"`
  "a (/sugar/) in varying proportion" => `label_line(4): expected ")" or ") in varying proportions"`
  "sugar/) in varying proportions"    => "label_line(3): there's no compound to close"
  "a (/) in varying proportions"      => `label_line(2): "a" has no parts`
  "a (/sugar/):"                      => `label_line(4): expected "Ingredients:" or "Nutrition per 100 g:"`
  "(/sugar/)"                         => "label_line(2): the ingredient has no name"
  "a (/sugar/b (/sugar/)/SUGAR/)"     => `label_line(7): "SUGAR" is already listed`
  "sugar/Sugar (/hazelnuts/)"         => `label_line(3): "Sugar" is already listed`
  "sugar (/b (/Sugar/)/)"             => `label_line(4): "Sugar" is inside a compound of the same name`
  "a (/A (/sugar/)/)"                 => `label_line(3): "A" is inside a compound of the same name`
  "a (/figs/)"                        => `nutrients: there's no row for "figs"`
  "sugar (/hazelnuts/)/a (/sugar/)"   => "accepted"
}

const jar_list = "sugar/a (/hazelnuts/b (/c: 9% of the food (/sugar/)/d (/sugar/)/)/)/e (/sugar/)"

// Any run of the lines is left on one line, as a jar prints it, and some closing lines may be lost.
test "a list that's left as the jar prints it never loses an ingredient" {
  expect list_refusal(jar_list) == "accepted"
  lines = jar_list.split('/').list()
  first = each(0..lines.size - 1)
  end = each(first + 2..=lines.size)
  mark = each(", ", "; ")
  joined = lines[first..end].join(mark).replace("({mark}", "(").replace("{mark})", ")")
  var rest = lines[end..].join("/")
  for _ in 0..each(0..3) { rest = rest.replace_first(")", "") }
  expect list_refusal("{lines[..first].join("/")}/{joined}/{rest}") != "accepted"
}
