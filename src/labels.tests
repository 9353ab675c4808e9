import ./samples { exactly, recipe_of }

fn allows(rule: Rule, parts: [Int]) -> Bool {
  recipe = recipe_of(parts)
  rule.inequalities(parts.size).all(inequality => inequality.allows(recipe))
}

fn nutrient_rule(contents: [Str], grams: Amount, figure: Str) -> Rule {
  :nutrient(Nutrient {
    column: 1,
    contents: contents.map(cell => figures.read_exact(cell)),
    serving: exactly(grams),
    figure: figures.read_rounded(figure).interval,
  })
}

test "an ingredient may tie with the one before it, but not outweigh it" {
  expect allows(:order([0], [1]), [5, 4, 9]) and allows(:order([0], [1]), [5, 5, 9])
  expect not allows(:order([0], [1]), [5, 6, 0])
}

test "a percentage allows its whole interval, and nothing more" {
  rule = Rule.share([1], figures.read_rounded("13").interval)
  nuts = each(1240..1360)
  expect allows(rule, [10_000 - nuts, nuts]) == (1250 <= nuts <= 1350)
}

test "a compound takes its place in the order as a whole" {
  expect allows(:order([0, 1], [2]), [3, 2, 5]) and not allows(:order([0, 1], [2]), [3, 2, 6])
  expect allows(:order([0], [1, 2]), [5, 3, 2]) and not allows(:order([0], [1, 2]), [5, 3, 3])
}

test "a percentage of a compound allows its whole interval, whatever else is in the food" {
  rule = Rule.share_of([1], [1, 2], figures.read_rounded("40").interval)
  nuts = each(390..410)
  expect allows(rule, [each(0, 7, 5000), nuts, 1000 - nuts]) == (395 <= nuts <= 405)
}

test "any percentage is true of a compound that weighs nothing" {
  expect allows(:share_of([1], [1, 2], figures.read_rounded("40").interval), [1, 0, 0])
}

test "a nutrient's figure allows its whole interval, and nothing more" {
  // With 50 g of fat in 100 g of nuts, 5.5 to 6.5 g of fat is 11% to 13% nuts.
  nuts = each(100..140)
  expect allows(nutrient_rule(["0", "50"], 100, "6"), [1000 - nuts, nuts]) == (110 <= nuts <= 130)
}

test "a figure for a serving is scaled to the serving" {
  // 1.5 to 2.5 g in 20 g is 7.5 to 12.5 g in 100 g.
  nuts = each(10..30)
  expect allows(nutrient_rule(["0", "50"], 20, "2"), [100 - nuts, nuts]) == (15 <= nuts <= 25)
}

test "a range in the table allows any content inside it" {
  // 5.5 g at the richest is 10% nuts, and 6.5 g at the leanest is 13%.
  nuts = each(90..140)
  expect allows(nutrient_rule(["0", "50..55"], 100, "6"), [1000 - nuts, nuts])
    == (100 <= nuts <= 130)
}
