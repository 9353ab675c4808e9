// Linear inequalities on a recipe's shares, and the checks that every answer about them must pass.
import big { Integer }
import ./recipes { Recipe, value_at }

// `value` times the recipe's number of servings under a heading.
pub data Term { heading: Size, value: i128 }

// Says that the sum of each ingredient's value times its parts, and of the terms, is at least
// `bound` times the whole.
pub data Inequality { values: List<i128>, terms: List<Term> = [], bound: i128 }

spec fn sum_of(recipe: Recipe, terms: [Term]) -> Int {
  terms.sum(term => term.value * recipe.servings_at(term.heading))
}

pub spec fn slack(recipe: Recipe, inequality: Inequality) -> Int {
  recipe.weighted(inequality.values)
    + sum_of(recipe, inequality.terms)
    - inequality.bound * recipe.whole.value()
}

pub spec fn satisfies(recipe: Recipe, inequality: Inequality) -> Bool {
  slack(recipe, inequality) >= 0
}

pub fn Inequality.allows(self, recipe: Recipe) -> Bool {
  claim result == satisfies(recipe, self)

  var total = recipe.weigh(@values)
  for at, term in @terms {
    invariant total.value() == recipe.weighted(@values) + sum_of(recipe, @terms[..at])

    total = total.add(Integer.from_i128(term.value).mul(recipe.servings[term.heading]))
  }

  total.compare(Integer.from_i128(@bound).mul(recipe.whole)) >= 0
}

// How many headings a recipe needs servings for.
pub fn heading_count(system: [Inequality]) -> Size {
  system.flat_map(inequality => inequality.terms.map(term => term.heading + 1)).max() else 0
}

// How far a food that was all one ingredient would clear the bound. It's negative if it falls
// short.
spec fn margin_of(inequality: Inequality, ingredient: Int) -> Int {
  value_at(inequality.values, ingredient) - inequality.bound
}

pub fn Inequality.margin(self, ingredient: Size) -> Integer {
  claim result.value() == margin_of(self, ingredient)

  Integer.from_i128(@values[ingredient]).sub(Integer.from_i128(@bound))
}

// The sum of `totals[i]` times the parts of ingredient i.
pub spec fn total_over(recipe: Recipe, totals: [Integer]) -> Int {
  range_list(0, recipe.parts.size).sum(i => total_at(totals, i) * recipe.parts[i].value())
}

pub spec fn total_at(totals: [Integer], i: Int) -> Int {
  if 0 <= i < totals.size { totals[i].value() } else { 0 }
}

// The sum of `totals[h]` times the servings under heading h.
pub spec fn total_served(recipe: Recipe, totals: [Integer]) -> Int {
  range_list(0, totals.size).sum(h => total_at(totals, h) * recipe.servings_at(h))
}

// Adds `weight` times each term's value to its heading's total.
pub fn add_terms(edit totals: List<Integer>, terms: [Term], weight: Integer) {
  claim every recipe: Recipe {
    total_served(recipe, totals)
      == total_served(recipe, old totals) + weight.value() * sum_of(recipe, terms)
  }

  for term in terms {
    spec before = totals
    totals[term.heading] = totals[term.heading].add(weight.mul(Integer.from_i128(term.value)))
    prove every recipe: Recipe {
      total_served(recipe, totals)
        == total_served(recipe, before)
          + weight.value() * term.value * recipe.servings_at(term.heading)
    } by {
      sum_differs_at(
        range_list(0, totals.size),
        term.heading,
        h => total_at(totals, h) * recipe.servings_at(h),
        h => total_at(before, h) * recipe.servings_at(h),
      )
    }
  }
}

// Whether a recipe satisfies each inequality that an argument gives any weight to.
pub spec fn satisfies_used(recipe: Recipe, system: [Inequality], weights: [Integer]) -> Bool {
  every k in 0..system.size { total_at(weights, k) == 0 or satisfies(recipe, system[k]) }
}

// Adds `weight` times an inequality's margins to `totals`.
fn add_margins(totals: [Integer], inequality: Inequality, weight: Integer) -> List<Integer> {
  claim result.size == totals.size
  claim every i in 0..totals.size {
    result[i].value() == totals[i].value() + weight.value() * margin_of(inequality, i)
  }

  var sums = List<Integer>()
  for at, total in totals { sums.push(total.add(weight.mul(inequality.margin(at)))) }

  sums
}

// If each ingredient's total gains a multiple of its value and loses a constant, so does the sum
// over the first `count` ingredients.
proof fn totals_are_linear(
  recipe: Recipe,
  before: [Integer],
  after: [Integer],
  values: [i128],
  factor: Int,
  constant: Int,
  count: Int,
) {
  require 0 <= count <= recipe.parts.size
  require every i in 0..recipe.parts.size {
    total_at(after, i) == total_at(before, i) + factor * value_at(values, i) - constant
  }

  claim range_list(0, count).sum(i => total_at(after, i) * recipe.parts[i].value())
    == range_list(0, count).sum(i => total_at(before, i) * recipe.parts[i].value())
      + factor * range_list(0, count).sum(i => value_at(values, i) * recipe.parts[i].value())
      - constant * range_list(0, count).sum(i => recipe.parts[i].value())
  decreases count

  if count > 0 {
    last = count - 1
    totals_are_linear(recipe, before, after, values, factor, constant, last)
    big.multiply_both_sides(
      recipe.parts[last].value(),
      total_at(after, last),
      total_at(before, last) + factor * value_at(values, last) - constant,
    )
  }
}

proof fn adding_margins_never_lowers(
  recipe: Recipe,
  before: [Integer],
  after: [Integer],
  inequality: Inequality,
  weight: Int,
) {
  require before.size == recipe.parts.size, after.size == before.size
  require weight >= 0, satisfies(recipe, inequality)
  require every i in 0..before.size {
    after[i].value() == before[i].value() + weight * margin_of(inequality, i)
  }

  claim total_over(recipe, after) + weight * sum_of(recipe, inequality.terms)
    >= total_over(recipe, before)

  totals_are_linear(
    recipe,
    before,
    after,
    inequality.values,
    weight,
    weight * inequality.bound,
    before.size,
  )
}

// Checks an argument that no recipe can have a positive `total_over(recipe, excess)`. The argument
// is a weight for each inequality. A recipe that satisfies them can only gain when their weighted
// margins are added to `excess`, so if no ingredient or heading is positive after that, no recipe
// was before.
pub fn shows_no_excess(system: [Inequality], weights: [Integer], excess: [Integer]) -> Bool {
  require weights.size == system.size
  claim if result {
    every recipe: Recipe {
      if recipe.parts.size == excess.size and satisfies_used(recipe, system, weights) {
        total_over(recipe, excess) <= 0
      }
    }
  }

  var totals = copy excess
  var heading_totals = List.filled(heading_count(system), Integer.from_int(0))
  for k, weight in weights {
    invariant totals.size == excess.size
    invariant every recipe: Recipe {
      if recipe.parts.size == excess.size and satisfies_used(recipe, system, weights) {
        total_over(recipe, excess)
          <= total_over(recipe, totals) + total_served(recipe, heading_totals)
      }
    }

    if weight.sign() < 0 { return false }
    if weight.sign() == 0 { continue }
    sums = add_margins(totals, system[k], weight)
    prove every recipe: Recipe {
      if recipe.parts.size == excess.size and satisfies_used(recipe, system, weights) {
        total_over(recipe, totals)
          <= total_over(recipe, sums) + weight.value() * sum_of(recipe, system[k].terms)
      }
    } by {
      adding_margins_never_lowers(recipe, totals, sums, system[k], weight.value())
    }

    totals = sums
    add_terms(edit heading_totals, system[k].terms, weight)
  }

  totals.all(total => total.sign() <= 0) and heading_totals.all(total => total.sign() <= 0)
}

// Checks an argument that no recipe of `count` ingredients satisfies the inequalities that it uses.
pub fn shows_no_recipe(system: [Inequality], weights: [Integer], count: Size) -> Bool {
  claim if result {
    every recipe: Recipe {
      if recipe.parts.size == count { not satisfies_used(recipe, system, weights) }
    }
  }

  // With 1 for every ingredient, a recipe's excess is its whole, which is always positive.
  ones = List.filled(count, Integer.from_int(1))

  shows_no_excess(system, weights, ones)
}

// Whether the food's value by `values` is at most as high with `recipe` as it is with `best`.
pub spec fn is_no_better(recipe: Recipe, best: Recipe, values: [i128]) -> Bool {
  recipe.weighted(values) * best.whole.value() <= best.weighted(values) * recipe.whole.value()
}

// Checks an argument that no recipe which satisfies the inequalities that it uses can beat `best`.
// The goal has a weight too, so that all the weights can be whole numbers.
pub fn shows_best(
  system: [Inequality],
  weights: [Integer],
  goal: [i128],
  goal_weight: Integer,
  best: Recipe,
) -> Bool {
  claim if result {
    every recipe: Recipe {
      if recipe.parts.size == goal.size and satisfies_used(recipe, system, weights) {
        is_no_better(recipe, best, goal)
      }
    }
  }

  if goal_weight.sign() <= 0 { return false }
  factor = goal_weight.mul(best.whole)
  reached = goal_weight.mul(best.weigh(goal))
  excess = goal.map(value => factor.mul(Integer.from_i128(value)).sub(reached))
  prove every recipe: Recipe {
    if recipe.parts.size == goal.size and total_over(recipe, excess) <= 0 {
      is_no_better(recipe, best, goal)
    }
  } by {
    totals_are_linear(recipe, [], excess, goal, factor.value(), reached.value(), goal.size)
    prove total_over(recipe, excess)
      == factor.value() * recipe.weighted(goal) - reached.value() * recipe.whole.value()
    prove total_over(recipe, excess)
      == goal_weight.value()
        * (recipe.weighted(goal) * best.whole.value() - best.weighted(goal) * recipe.whole.value())
  }

  shows_no_excess(system, weights, excess)
}
