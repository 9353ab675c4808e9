// Recipes, in exact numbers.
import big { Integer }

// Ingredient i makes up `parts[i] / whole` of the food, by weight.
pub type Recipe { pub readonly parts: List<Integer>, pub readonly whole: Integer }
  // Every recipe totals exactly one whole, and has no negative share.
  claim @whole.value() > 0
  claim @whole.value() == range_list(0, @parts.size).sum(i => @parts[i].value())
  claim every part in @parts { part.value() >= 0 }

// Returns none if a part is negative, or if they're all zero.
pub fn Recipe.of(take parts: List<Integer>) -> Recipe? {
  claim if result is some(recipe) { recipe.parts == old parts }

  var whole = Integer.from_int(0)
  for at, part in parts {
    invariant whole.value() == range_list(0, at).sum(i => parts[i].value())

    if part.sign() < 0 { return none }
    whole = whole.add(part)
  }

  if whole.sign() <= 0 { return none }
  Recipe { parts, whole }
}

// A list of values has one for each ingredient, such as its fat. This makes claims about one total.
pub spec fn value_at(values: [i128], ingredient: Int) -> Int {
  if 0 <= ingredient < values.size { values[ingredient] } else { 0 }
}

// The sum of each ingredient's value times its parts. Divided by `whole`, it's the food's value.
pub spec fn Recipe.weighted(self, values: [i128]) -> Int {
  range_list(0, @parts.size).sum(i => value_at(values, i) * @parts[i].value())
}

pub fn Recipe.weigh(self, values: [i128]) -> Integer {
  require values.size == @parts.size
  claim result.value() == @weighted(values)

  var total = Integer.from_int(0)
  for at, part in @parts {
    invariant total.value() == range_list(0, at).sum(i => value_at(values, i) * @parts[i].value())

    total = total.add(Integer.from_i128(values[at]).mul(part))
  }

  total
}
