// What a label says, what it means for a recipe to fit it, and the same as inequalities.
import ./figures { Amount, Interval, scale }
import ./inequalities { Inequality, satisfies }
import ./ingredients { Ingredients }
import ./recipes { Group, Recipe, group_values, value_at }
import ./servings { Serving }

// `contents` is what 100 g of each ingredient holds, and `figure` what a serving of the food does.
// Two figures with the same `column` of the table are for the same nutrient.
pub data Nutrient { column: Size, contents: List<Interval>, serving: Serving, figure: Interval }

pub type Rule =
  | order(earlier: Group, later: Group)
  | share(group: Group, percent: Interval)
  | share_of(group: Group, compound: Group, percent: Interval)
  | nutrient(Nutrient)

// One thing that the label says. An ingredient with a percentage has two, with the same `number`.
pub data Line { number: Size, meaning: Text, rule: Rule }

pub data Label { ingredients: Ingredients, lines: List<Line> } where ingredients.plain_count() > 0

// Negative, zero or positive, as the group's share is below, at or above `percent`.
pub spec fn versus(recipe: Recipe, group: [Size], percent: Amount) -> Int {
  100 * scale * recipe.parts_in(group) - percent.units * recipe.whole.value()
}

// The nutrient in a recipe's parts, if each ingredient has the least, or the most, that it can.
pub spec fn least_in(recipe: Recipe, contents: [Interval]) -> Int {
  range_list(0, recipe.parts.size).sum(i => least_at(contents, i) * recipe.parts[i].value())
}

pub spec fn most_in(recipe: Recipe, contents: [Interval]) -> Int {
  range_list(0, recipe.parts.size).sum(i => most_at(contents, i) * recipe.parts[i].value())
}

spec fn least_at(contents: [Interval], i: Int) -> Int {
  if 0 <= i < contents.size { contents[i].low.units } else { 0 }
}

spec fn most_at(contents: [Interval], i: Int) -> Int {
  if 0 <= i < contents.size { contents[i].high.units } else { 0 }
}

pub spec fn obeys(recipe: Recipe, rule: Rule) -> Bool {
  match rule {
    :order(earlier, later) => recipe.parts_in(earlier) >= recipe.parts_in(later)
    :share(group, percent) =>
      versus(recipe, group, percent.low) >= 0 and versus(recipe, group, percent.high) <= 0
    :share_of(group, compound, percent) => percent.low.units * recipe.parts_in(compound)
      <= 100 * scale * recipe.parts_in(group)
      <= percent.high.units * recipe.parts_in(compound)
    // What the recipe can hold has to overlap what the figure stands for.
    :nutrient(nutrient) => {
      made = nutrient.serving.made_by(recipe)
      divisor = nutrient.serving.divisor()
      divisor * most_in(recipe, nutrient.contents) >= 100 * nutrient.figure.low.units * made
        and divisor * least_in(recipe, nutrient.contents) <= 100 * nutrient.figure.high.units * made
    }
  }
}

pub fn Rule.serving(self) -> Serving? {
  :nutrient(nutrient) = self else return none
  nutrient.serving
}

// A figure brings its heading's weight with it.
pub spec fn has_weight_for(recipe: Recipe, rule: Rule) -> Bool {
  if rule.serving() is some(serving) { serving.suits(recipe) } else { true }
}

// Whether two rules are figures for one nutrient, and the first needs more of it in the recipe than
// the second allows.
pub spec fn exceeds(recipe: Recipe, first: Rule, second: Rule) -> Bool {
  first is :nutrient(higher)
    and second is :nutrient(lower)
    and higher.column == lower.column
    and higher.figure.low.units * lower.serving.divisor() * higher.serving.made_by(recipe)
      > lower.figure.high.units * higher.serving.divisor() * lower.serving.made_by(recipe)
}

// Where the table has ranges, a recipe can obey each of two figures that no one food could have.
pub spec fn are_consistent(recipe: Recipe, lines: [Line]) -> Bool {
  every first in lines {
    every second in lines { not exceeds(recipe, first.rule, second.rule) }
  }
}

// Whether a recipe has `count` ingredients and agrees with all these lines at once.
pub spec fn fits(recipe: Recipe, count: Int, lines: [Line]) -> Bool {
  recipe.parts.size == count and are_consistent(recipe, lines) and every line in lines {
    obeys(recipe, line.rule) and has_weight_for(recipe, line.rule)
  }
}

proof fn weights_subtract(
  recipe: Recipe,
  values: [i128],
  first: [i128],
  second: [i128],
  count: Int,
) {
  require 0 <= count <= recipe.parts.size
  require every i in 0..count {
    value_at(values, i) == value_at(first, i) - value_at(second, i)
  }

  claim range_list(0, count).sum(i => value_at(values, i) * recipe.parts[i].value())
    == range_list(0, count).sum(i => value_at(first, i) * recipe.parts[i].value())
      - range_list(0, count).sum(i => value_at(second, i) * recipe.parts[i].value())
  decreases count

  if count > 0 {
    last = count - 1
    weights_subtract(recipe, values, first, second, last)
  }
}

// Says that a multiple of one group weighs at least as much as a multiple of another.
fn outweighs(
  count: Size,
  heavier: [Size],
  heavier_times: i128,
  lighter: [Size],
  lighter_times: i128,
) -> Inequality {
  claim every recipe: Recipe {
    if recipe.parts.size == count {
      satisfies(recipe, result)
        == (heavier_times * recipe.parts_in(heavier) >= lighter_times * recipe.parts_in(lighter))
    }
  }

  first = group_values(count, heavier, heavier_times)
  second = group_values(count, lighter, lighter_times)
  values = List.filled_by(count, i => first[i] - second[i])
  prove every recipe: Recipe {
    if recipe.parts.size == count {
      recipe.weighted(values) == recipe.weighted(first) - recipe.weighted(second)
    }
  } by {
    weights_subtract(recipe, values, first, second, count)
  }

  Inequality { values, bound: 0 }
}

fn share_inequalities(count: Size, group: [Size], percent: Interval) -> List<Inequality> {
  claim result.size == 2
  claim every recipe: Recipe {
    if recipe.parts.size == count {
      satisfies(recipe, result[0]) == (versus(recipe, group, percent.low) >= 0)
        and satisfies(recipe, result[1]) == (versus(recipe, group, percent.high) <= 0)
    }
  }

  [
    Inequality { values: group_values(count, group, 100 * scale), bound: percent.low.units },
    Inequality { values: group_values(count, group, -100 * scale), bound: -percent.high.units },
  ]
}

fn nutrient_inequalities(nutrient: Nutrient) -> List<Inequality> {
  claim result.size == 2
  claim every recipe: Recipe {
    (satisfies(recipe, result[0]) and satisfies(recipe, result[1]))
      == obeys(recipe, :nutrient(nutrient))
  }

  divisor = nutrient.serving.divisor()
  most = nutrient.contents.map(content => divisor * content.high.units)
  least = nutrient.contents.map(content => -divisor * content.low.units)
  prove every recipe: Recipe {
    recipe.weighted(most) == divisor * most_in(recipe, nutrient.contents)
  } by {
    sum_scaled(
      range_list(0, recipe.parts.size),
      divisor,
      i => most_at(nutrient.contents, i) * recipe.parts[i].value(),
      i => value_at(most, i) * recipe.parts[i].value(),
    )
  }

  prove every recipe: Recipe {
    recipe.weighted(least) == -divisor * least_in(recipe, nutrient.contents)
  } by {
    sum_scaled(
      range_list(0, recipe.parts.size),
      -divisor,
      i => least_at(nutrient.contents, i) * recipe.parts[i].value(),
      i => value_at(least, i) * recipe.parts[i].value(),
    )
  }

  (serving, figure) = (nutrient.serving, nutrient.figure)
  enough = serving.added_to(Inequality { values: most, bound: 0 }, -100 * figure.low.units)
  not_too_much = serving.added_to(Inequality { values: least, bound: 0 }, 100 * figure.high.units)
  [enough, not_too_much]
}

// The inequalities say exactly what the rule does, neither more nor less.
pub fn Rule.inequalities(self, count: Size) -> List<Inequality> {
  claim every recipe: Recipe {
    if recipe.parts.size == count {
      obeys(recipe, self) == every inequality in result { satisfies(recipe, inequality) }
    }
  }

  match self {
    :order(earlier, later) => [outweighs(count, earlier, 1, later, 1)]
    :share(group, percent) => share_inequalities(count, group, percent)
    :share_of(group, compound, percent) => [
      outweighs(count, group, 100 * scale, compound, percent.low.units),
      outweighs(count, compound, percent.high.units, group, 100 * scale),
    ]
    :nutrient(nutrient) => nutrient_inequalities(nutrient)
  }
}
