// Recipes, in exact numbers.
import big { Integer }
import ./divisors { divide_exactly, greatest_common_divisor }

// Ingredient i makes up `parts[i] / whole` of the food, by weight. Where the weight in a label's
// heading h is rounded, `whole` grams make `servings[h]` servings, which fixes what one weighs.
pub type Recipe {
  pub readonly parts: List<Integer>,
  pub readonly whole: Integer,
  pub readonly servings: List<Integer>,
}
  // Every recipe totals exactly one whole, and has no negative share.
  claim @whole.value() > 0
  claim @whole.value() == range_list(0, @parts.size).sum(i => @parts[i].value())
  claim every part in @parts { part.value() >= 0 }
  claim every count in @servings { count.value() >= 0 }

// Returns none if a number is negative, or if the parts are all zero.
pub fn Recipe.of(take parts: List<Integer>, take servings: List<Integer> = []) -> Recipe? {
  claim if result is some(recipe) { recipe.parts == old parts }

  if servings.any(count => count.sign() < 0) { return none }
  var whole = Integer.from_int(0)
  for part in parts {
    if part.sign() < 0 { return none }
    whole = whole.add(part)
  }

  if whole.sign() <= 0 { return none }
  Recipe { parts, whole, servings }
}

pub spec fn Recipe.servings_at(self, heading: Int) -> Int {
  if 0 <= heading < @servings.size { @servings[heading].value() } else { 0 }
}

// The same shares, without the servings.
pub fn Recipe.in_lowest_terms(self) -> Recipe {
  common = greatest_common_divisor(@parts)
  Recipe.of(@parts.map(part => divide_exactly(part, common))) else panic("no part changes its sign")
}

pub spec fn have_same_shares(first: Recipe, second: Recipe) -> Bool {
  first.parts.size == second.parts.size and every at, part in first.parts {
    part.value() * second.whole.value() == second.parts[at].value() * first.whole.value()
  }
}

pub fn Recipe.has_shares_of(self, other: Recipe) -> Bool {
  require other.parts.size == @parts.size
  claim result == have_same_shares(self, other)

  for at, part in @parts {
    if part.mul(other.whole).compare(other.parts[at].mul(@whole)) != 0 { return false }
  }

  true
}

// A list of values has one for each ingredient, such as its fat. This makes claims about one total.
pub spec fn value_at(values: [i128], ingredient: Int) -> Int {
  if 0 <= ingredient < values.size { values[ingredient] } else { 0 }
}

// The sum of each ingredient's value times its parts. Divided by `whole`, it's the food's value.
pub spec fn Recipe.weighted(self, values: [i128]) -> Int {
  range_list(0, @parts.size).sum(i => value_at(values, i) * @parts[i].value())
}

pub fn Recipe.weigh(self, values: [i128]) -> Integer {
  require values.size == @parts.size
  claim result.value() == @weighted(values)

  var total = Integer.from_int(0)
  for at, part in @parts {
    invariant total.value() == range_list(0, at).sum(i => value_at(values, i) * @parts[i].value())

    total = total.add(Integer.from_i128(values[at]).mul(part))
  }

  total
}

// The positions of some ingredients whose shares count together, such as two kinds of nut.
pub type Group = List<Size>

pub spec fn Recipe.parts_in(self, group: [Size]) -> Int {
  range_list(0, @parts.size).sum(i => if group.has(i) { @parts[i].value() } else { 0 })
}

pub fn Recipe.add_up(self, group: [Size]) -> Integer {
  claim result.value() == @parts_in(group)

  @weigh(group_values(@parts.size, group, 1))
}

// Gives `value` to each ingredient in the group, and 0 to the rest.
pub fn group_values(count: Size, group: [Size], value: i128) -> List<i128> {
  claim result.size == count
  claim every recipe: Recipe {
    if recipe.parts.size == count { recipe.weighted(result) == value * recipe.parts_in(group) }
  }

  values: List<i128> = List.filled_by(count, i => if group.has(i) { value } else { 0 })
  prove every recipe: Recipe {
    if recipe.parts.size == count { recipe.weighted(values) == value * recipe.parts_in(group) }
  } by {
    group_value_factors_out(recipe, group, value, values, count)
  }

  values
}

proof fn group_value_factors_out(
  recipe: Recipe,
  group: [Size],
  value: Int,
  values: [i128],
  count: Int,
) {
  require 0 <= count <= recipe.parts.size
  require every i in 0..count {
    value_at(values, i) == if group.has(i) { value } else { 0 }
  }

  claim range_list(0, count).sum(i => value_at(values, i) * recipe.parts[i].value())
    == value * range_list(0, count).sum(i => if group.has(i) { recipe.parts[i].value() } else { 0 })
  decreases count

  if count > 0 {
    group_value_factors_out(recipe, group, value, values, count - 1)
  }
}
