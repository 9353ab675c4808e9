// A real food always fits its own label. The claims of range_of and judge go on from there, to say
// that it's within every range, and that no claim that's true of it is called impossible.
import ./figures { scale }
import ./labels { Line, Nutrient, Rule, exceeds, fits, has_weight_for, least_in, most_in, obeys }
import ./recipes { Recipe }

// Whether the serving's real weight, and what it really holds, are within what the label prints.
// The whole recipe holds `amount` of the nutrient, in the units of `least_in`.
spec fn is_honest_figure(nutrient: Nutrient, real: Recipe, amount: Int) -> Bool {
  (grams, figure) = (nutrient.serving.grams, nutrient.figure)
  count = real.servings_at(nutrient.serving.heading)
  least_in(real, nutrient.contents) <= amount <= most_in(real, nutrient.contents)
    and grams.low.units * count <= scale * real.whole.value() <= grams.high.units * count
    and 100 * figure.low.units * count <= amount <= 100 * figure.high.units * count
}

// `amounts` has one for each column of the table.
spec fn is_honest(rule: Rule, real: Recipe, amounts: [Int]) -> Bool {
  :nutrient(nutrient) = rule else return obeys(real, rule)
  amounts.get(nutrient.column) is some(amount) and is_honest_figure(nutrient, real, amount)
}

proof fn amount_is_within(nutrient: Nutrient, real: Recipe, amount: Int) {
  require is_honest_figure(nutrient, real, amount)
  claim 100 * nutrient.figure.low.units * nutrient.serving.made_by(real)
    <= nutrient.serving.divisor() * amount
    <= 100 * nutrient.figure.high.units * nutrient.serving.made_by(real)
}

proof fn honest_rules_hold(first: Rule, second: Rule, real: Recipe, amounts: [Int]) {
  require is_honest(first, real, amounts), is_honest(second, real, amounts)
  claim obeys(real, first) and has_weight_for(real, first)
  claim not exceeds(real, first, second)

  if first is :nutrient(one) { amount_is_within(one, real, amounts[one.column]) }
  if second is :nutrient(other) { amount_is_within(other, real, amounts[other.column]) }
}

pub proof fn real_food_fits(lines: [Line], real: Recipe, amounts: [Int]) {
  require every line in lines { is_honest(line.rule, real, amounts) }
  claim fits(real, real.parts.size, lines)

  prove every first in lines {
    every second in lines { not exceeds(real, first.rule, second.rule) }
  } by {
    honest_rules_hold(first.rule, second.rule, real, amounts)
  }
}
