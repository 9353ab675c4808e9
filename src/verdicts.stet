// Judges a supplier's claim against a label, and finds the label lines that are responsible.
import ./figures { Amount, Interval, scale }
import ./labels { Label, Line, fits, versus }
import ./line_systems { are_among }
import ./ranges { extreme }
import ./recipes { Group, Recipe }

// What's claimed of a share, in percent.
pub type Condition = within(Interval) | below(Amount) | above(Amount)

// `named` has the first place of each name in the claim, and `group` is all that they stand for.
pub data SupplierClaim { named: List<Size>, group: Group, condition: Condition }

pub type Verdict =
  | certain(reasons: List<Line>)
  | possible(meeting: Recipe, breaking: Recipe)
  | impossible(reasons: List<Line>)

pub spec fn meets(recipe: Recipe, group: [Size], condition: Condition) -> Bool {
  match condition {
    :within(percent) =>
      versus(recipe, group, percent.low) >= 0 and versus(recipe, group, percent.high) <= 0
    :below(limit) => versus(recipe, group, limit) < 0
    :above(limit) => versus(recipe, group, limit) > 0
  }
}

spec fn meets_any(recipe: Recipe, group: [Size], conditions: [Condition]) -> Bool {
  any condition in conditions { meets(recipe, group, condition) }
}

// Returns the ways for a share to break the condition.
fn opposites(condition: Condition) -> List<Condition> {
  claim every recipe: Recipe {
    every group: Group {
      meets_any(recipe, group, result) != meets(recipe, group, condition)
    }
  }

  match condition {
    :within(percent) => [:below(percent.low), :above(percent.high)]
    :below(limit) => [:within(Interval { low: limit, high: max(limit, 100) })]
    :above(limit) => [:within(Interval { low: 0, high: limit })]
  }
}

fn compare_share(recipe: Recipe, group: [Size], percent: Amount) -> Int {
  claim (result < 0) == (versus(recipe, group, percent) < 0)
  claim (result > 0) == (versus(recipe, group, percent) > 0)

  recipe.add_up(group).mul_int(100 * scale).compare(recipe.whole.mul_int(percent.units))
}

type SearchResult = example(Recipe) | ruled_out(List<Line>)

// No recipe that fits `reasons` meets any of the conditions.
spec fn rule_out(reasons: [Line], count: Int, group: [Size], conditions: [Condition]) -> Bool {
  every recipe: Recipe {
    if fits(recipe, count, reasons) { not meets_any(recipe, group, conditions) }
  }
}

spec fn is_sound(
  found: SearchResult,
  count: Int,
  lines: [Line],
  group: [Size],
  conditions: [Condition],
) -> Bool {
  match found {
    :example(recipe) => fits(recipe, count, lines) and meets_any(recipe, group, conditions)
    :ruled_out(reasons) => are_among(reasons, lines) and rule_out(reasons, count, group, conditions)
  }
}

// Tries the condition as one more line of the label.
fn search_within(count: Size, lines: [Line], group: [Size], percent: Interval) -> SearchResult {
  require count > 0
  claim is_sound(result, count, lines, group, [:within(percent)])

  supposed = Line { number: 0, meaning: "", rule: :share(group, percent) }
  found = extreme(count, lines + [supposed], group, :lowest)
  if found.recipe is some(recipe) { return :example(recipe) }
  :ruled_out(found.reasons.filter(line => line != supposed))
}

// Comparing shares is transitive: `a` out of `a_whole` is at most `b`, which is at most `c`.
proof fn shares_are_ordered(a: Int, a_whole: Int, b: Int, b_whole: Int, c: Int, c_whole: Int) {
  require a_whole > 0, b_whole > 0, c_whole > 0
  require a * b_whole <= b * a_whole, b * c_whole <= c * b_whole
  claim a * c_whole <= c * a_whole
}

fn search_below(count: Size, lines: [Line], group: [Size], limit: Amount) -> SearchResult {
  require count > 0
  claim is_sound(result, count, lines, group, [:below(limit)])

  found = extreme(count, lines, group, :lowest)
  if found.recipe is some(end) and compare_share(end, group, limit) < 0 { return :example(end) }
  :ruled_out(found.reasons)
}

fn search_above(count: Size, lines: [Line], group: [Size], limit: Amount) -> SearchResult {
  require count > 0
  claim is_sound(result, count, lines, group, [:above(limit)])

  found = extreme(count, lines, group, :highest)
  if found.recipe is some(end) and compare_share(end, group, limit) > 0 { return :example(end) }
  if found.recipe is some(end) {
    prove every recipe: Recipe {
      if fits(recipe, count, found.reasons) { versus(recipe, group, limit) <= 0 }
    } by {
      shares_are_ordered(
        recipe.parts_in(group),
        recipe.whole.value(),
        end.parts_in(group),
        end.whole.value(),
        limit.units,
        100 * scale,
      )
    }
  }

  :ruled_out(found.reasons)
}

// Looks for a recipe that fits `lines` and meets any of the conditions.
fn search(count: Size, lines: [Line], group: [Size], conditions: [Condition]) -> SearchResult {
  require count > 0
  claim is_sound(result, count, lines, group, conditions)

  var reasons = List<Line>()
  for at, condition in conditions {
    invariant are_among(reasons, lines)
    invariant every recipe: Recipe {
      if fits(recipe, count, reasons) {
        every done in 0..at { not meets(recipe, group, conditions[done]) }
      }
    }

    found = match condition {
      :within(percent) => search_within(count, lines, group, percent)
      :below(limit) => search_below(count, lines, group, limit)
      :above(limit) => search_above(count, lines, group, limit)
    }

    :ruled_out(more) = found else return found
    reasons = lines.filter(line => reasons.has(line) or more.has(line))
  }

  :ruled_out(reasons)
}

// Like `search`, but drops each reason that the others can do without.
fn explain(label: Label, group: [Size], conditions: [Condition]) -> SearchResult {
  claim is_sound(result, label.ingredients.plain_count(), label.lines, group, conditions)

  count = label.ingredients.plain_count()
  found = search(count, label.lines, group, conditions)
  :ruled_out(candidates) = found else return found
  var reasons = copy candidates
  for candidate in candidates {
    // A line is only dropped when the rest have been shown to be enough.
    invariant are_among(reasons, label.lines) and rule_out(reasons, count, group, conditions)

    if not reasons.has(candidate) { continue }
    others = reasons.filter(line => line != candidate)
    if search(count, others, group, conditions) is :ruled_out(fewer) { reasons = fewer }
  }

  :ruled_out(reasons)
}

// The verdict is right, and its lines or its recipes show why.
pub spec fn is_justified(verdict: Verdict, label: Label, claimed: SupplierClaim) -> Bool {
  count = label.ingredients.plain_count()
  match verdict {
    :certain(reasons) => are_among(reasons, label.lines) and every recipe: Recipe {
      if fits(recipe, count, reasons) { meets(recipe, claimed.group, claimed.condition) }
    }
    :possible(meeting, breaking) => fits(meeting, count, label.lines)
      and fits(breaking, count, label.lines)
      and meets(meeting, claimed.group, claimed.condition)
      and not meets(breaking, claimed.group, claimed.condition)
    :impossible(reasons) => are_among(reasons, label.lines) and every recipe: Recipe {
      if fits(recipe, count, reasons) { not meets(recipe, claimed.group, claimed.condition) }
    }
  }
}

pub fn judge(label: Label, claimed: SupplierClaim) -> Verdict {
  claim is_justified(result, label, claimed)

  // An honest supplier is never accused: if the real recipe fits the label and the claim is true of
  // it, the claim isn't called impossible. Nor is a claim that's false of it ever called certain.
  claim every real: Recipe {
    if fits(real, label.ingredients.plain_count(), label.lines) {
      if meets(real, claimed.group, claimed.condition) {
        result is not :impossible(_)
      } else {
        result is not :certain(_)
      }
    }
  }

  meeting = match explain(label, claimed.group, [claimed.condition]) {
    :example(recipe) => recipe
    :ruled_out(reasons) => return :impossible(reasons)
  }

  match explain(label, claimed.group, opposites(claimed.condition)) {
    :example(breaking) => :possible(meeting, breaking)
    :ruled_out(reasons) => :certain(reasons)
  }
}

// Returns lines of the label that no recipe can fit together, or none if a recipe fits them all.
pub fn clashing_lines(label: Label) -> List<Line>? {
  claim if result is some(clash) {
    are_among(clash, label.lines)
      and every recipe: Recipe { not fits(recipe, label.ingredients.plain_count(), clash) }
  }

  claim if result is none {
    any recipe: Recipe { fits(recipe, label.ingredients.plain_count(), label.lines) }
  }

  // Every recipe has less than 1% of nothing.
  :ruled_out(clash) = explain(label, [], [:below(1)]) else return none
  clash
}
