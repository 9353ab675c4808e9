// A food has one amount of each nutrient, so no figure may need more of it than another allows.
// `labels.exceeds` is that rule, and it's enforced in two ways:
// - If both weights are exact, the recipe plays no part. `contradiction` finds such a pair before
//   anything is solved.
// - If either is rounded, it depends on what a serving weighs, so `kept_under` gives the solver an
//   inequality.
//
// Inequalities would do for exact weights too, but they'd change the lines that are cited. Where a
// label has several clashes, the solver may come on another before the pair.
import ./inequalities { Inequality, satisfies }
import ./labels { Line, Rule, are_consistent, exceeds }
import ./recipes { Recipe, group_values }

pub fn shares_column(rule: Rule, other: Rule) -> Bool {
  rule is :nutrient(first) and other is :nutrient(second) and first.column == second.column
}

// Returns the positions of every two figures for one nutrient, in both orders.
pub fn positions(lines: [Line]) -> List<(Size, Size)> {
  claim every first, line in lines {
    every second, other in lines {
      if shares_column(line.rule, other.rule) { result.has((first, second)) }
    }
  }

  var pairs = List<(Size, Size)>()
  for first, line in lines {
    for second, other in lines {
      if shares_column(line.rule, other.rule) { pairs.push((first, second)) }
    }
  }

  pairs
}

// Between exact weights, whether one figure exceeds another doesn't depend on the recipe.
fn is_above(rule: Rule, other: Rule) -> Bool {
  claim if result {
    every recipe: Recipe { exceeds(recipe, rule, other) }
  }

  :nutrient(own) = rule else return false
  :nutrient(lower) = other else return false
  own.column == lower.column
    and own.serving.is_exact()
    and lower.serving.is_exact()
    and own.figure.low.units * lower.serving.divisor()
      > lower.figure.high.units * own.serving.divisor()
}

pub spec fn has_no_contradiction(lines: [Line]) -> Bool {
  every first in lines {
    every second in lines { not is_above(first.rule, second.rule) }
  }
}

// Returns two figures for one nutrient, both per exact weights, that can't both be true.
pub fn contradiction(lines: [Line]) -> List<Line>? {
  claim (result is none) == has_no_contradiction(lines)
  claim if result is some(pair) {
    (every recipe: Recipe { not are_consistent(recipe, pair) })
      and every line in pair { lines.has(line) }
  }

  for first in lines {
    for second in lines {
      if is_above(first.rule, second.rule) or is_above(second.rule, first.rule) {
        return [first, second]
      }
    }
  }

  none
}

// If either weight is rounded, it takes an inequality to keep one figure from exceeding another.
pub fn kept_under(rule: Rule, other: Rule, count: Size) -> List<Inequality> {
  claim every recipe: Recipe {
    if recipe.parts.size == count and not is_above(rule, other) {
      exceeds(recipe, rule, other) != every inequality in result { satisfies(recipe, inequality) }
    }
  }

  :nutrient(own) = rule else return []
  :nutrient(limit) = other else return []
  if own.column != limit.column or own == limit { return [] }
  if own.serving.is_exact() and limit.serving.is_exact() { return [] }
  blank = Inequality { values: group_values(count, [], 0), bound: 0 }
  allowed = limit.serving.added_to(blank, limit.figure.high.units * own.serving.divisor())
  [own.serving.added_to(allowed, -own.figure.low.units * limit.serving.divisor())]
}
