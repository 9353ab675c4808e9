// The lowest and highest share that an ingredient can have.
import big { Integer }
import ./inequalities { Inequality, satisfies, satisfies_used, total_at }
import ./labels { Label, Line, Rule, exceeds, fits, has_no_contradiction, has_weight_for, obeys }
import ./optimize
import ./recipes { Recipe, group_values }

pub type Side = lowest | highest

// `recipe` is none if no recipe fits. `reasons` are the lines that rule out going any further.
pub data Extreme { recipe: Recipe?, reasons: List<Line> }

pub data End { recipe: Recipe, reasons: List<Line> }
pub data Range { lowest: End, highest: End }

// Whether the group's share of `recipe` lies on that side of its share of `end`.
pub spec fn goes_beyond(recipe: Recipe, end: Recipe, group: [Size], side: Side) -> Bool {
  match side {
    :lowest =>
      recipe.parts_in(group) * end.whole.value() < end.parts_in(group) * recipe.whole.value()
    :highest =>
      recipe.parts_in(group) * end.whole.value() > end.parts_in(group) * recipe.whole.value()
  }
}

pub spec fn are_among(reasons: [Line], lines: [Line]) -> Bool {
  every line in reasons { lines.has(line) }
}

// What an inequality came from: a line's rule, two figures for one nutrient, or the weight of a
// figure's heading. Each has the positions of its lines.
type Source = rule(Size) | pair(Size, Size) | weight(Size)

data System { inequalities: List<Inequality>, sources: List<Source> }

spec fn holds(source: Source, recipe: Recipe, lines: [Line]) -> Bool {
  match source {
    :rule(at) => at >= lines.size or obeys(recipe, lines[at].rule)
    :pair(first, second) =>
      max(first, second) >= lines.size or not exceeds(recipe, lines[first].rule, lines[second].rule)
    :weight(at) => at >= lines.size or has_weight_for(recipe, lines[at].rule)
  }
}

spec fn follows_from(system: System, count: Int, lines: [Line]) -> Bool {
  system.sources.size == system.inequalities.size and every k, source in system.sources {
    every recipe: Recipe {
      if recipe.parts.size == count and holds(source, recipe, lines) {
        satisfies(recipe, system.inequalities[k])
      }
    }
  }
}

spec fn satisfies_all(recipe: Recipe, system: [Inequality]) -> Bool {
  every inequality in system { satisfies(recipe, inequality) }
}

fn System.add(edit self, source: Source, take added: List<Inequality>) {
  @sources.grow_by(added.size, source)
  @inequalities.append(added)
}

fn system_of(count: Size, lines: [Line]) -> System {
  claim follows_from(result, count, lines)
  claim every recipe: Recipe {
    if recipe.parts.size == count
        and has_no_contradiction(lines)
        and satisfies_all(recipe, result.inequalities) {
      fits(recipe, count, lines)
    }
  }

  var system = System { inequalities: [], sources: [] }
  for at, line in lines {
    serving = line.rule.serving() else continue
    if lines[..at].any(earlier => earlier.rule.serving() == serving) { continue }
    system.add(:weight(at), serving.inequalities(count))
  }

  for at, line in lines { system.add(:rule(at), line.rule.inequalities(count)) }
  for first, line in lines {
    if line.rule is not :nutrient(_) { continue }
    for second, other in lines {
      system.add(:pair(first, second), line.rule.kept_under(other.rule, count))
    }
  }

  system
}

fn cites_serving(lines: [Line], is_used: [Bool], rule: Rule) -> Bool {
  for at, line in lines {
    if is_used[at] and line.rule.serving() == rule.serving() { return true }
  }

  false
}

// Returns the lines that gave an inequality which has some weight.
fn weighted_lines(lines: [Line], sources: [Source], weights: [Integer]) -> List<Line> {
  require weights.size == sources.size
  claim are_among(result, lines)
  claim every recipe: Recipe {
    every k, source in sources {
      if total_at(weights, k) != 0 and fits(recipe, recipe.parts.size, result) {
        holds(source, recipe, lines)
      }
    }
  }

  var is_used = List.filled(lines.size, false)
  for k, source in reverse sources {
    if weights[k].sign() == 0 { continue }
    match source {
      :rule(at) => is_used[at] = true
      :pair(first, second) => {
        is_used[first] = true
        is_used[second] = true
      }
      // Any of a heading's figures brings its weight. Going backward, they've all been seen.
      :weight(at) => if not cites_serving(lines, is_used, lines[at].rule) { is_used[at] = true }
    }
  }

  var used = List<Line>()
  for at, line in lines {
    if is_used[at] { used.push(line) }
  }

  used
}

// Finds the recipe that fits `lines` with the least, or the most, of a group of ingredients.
pub fn extreme(count: Size, lines: [Line], group: [Size], side: Side) -> Extreme {
  require count > 0
  claim if result.recipe is some(end) { fits(end, count, lines) }
  claim are_among(result.reasons, lines)
  claim every recipe: Recipe {
    if fits(recipe, count, result.reasons) {
      result.recipe is some(end) and not goes_beyond(recipe, end, group, side)
    }
  }

  if labels.contradiction(lines) is some(pair) { return Extreme { recipe: none, reasons: pair } }
  system = system_of(count, lines)
  goal = group_values(count, group, if side == :highest { 1 } else { -1 })
  outcome = optimize.maximize(system.inequalities, goal)
  reasons = weighted_lines(lines, system.sources, outcome.weights)

  Extreme { recipe: outcome.best, reasons }
}

// The end's recipe fits the label, and none that fits even just its reasons goes further.
pub spec fn is_end(end: End, label: Label, group: [Size], side: Side) -> Bool {
  count = label.ingredients.size
  fits(end.recipe, count, label.lines)
    and are_among(end.reasons, label.lines)
    and every recipe: Recipe {
      if fits(recipe, count, end.reasons) { not goes_beyond(recipe, end.recipe, group, side) }
    }
}

pub spec fn is_range(range: Range, label: Label, group: [Size]) -> Bool {
  is_end(range.lowest, label, group, :lowest) and is_end(range.highest, label, group, :highest)
}

fn end_of(label: Label, group: [Size], side: Side) -> End? {
  claim if result is some(end) { is_end(end, label, group, side) }
  claim if result is none {
    every recipe: Recipe { not fits(recipe, label.ingredients.size, label.lines) }
  }

  Extreme { recipe, reasons } = extreme(label.ingredients.size, label.lines, group, side)
  End { recipe: try recipe, reasons }
}

// Returns none if no recipe fits the label.
pub fn range_of(label: Label, group: [Size]) -> Range? {
  claim if result is some(range) { is_range(range, label, group) }
  claim (result is none)
    == every recipe: Recipe { not fits(recipe, label.ingredients.size, label.lines) }

  // No recipe that fits the label is outside the range.
  claim every recipe: Recipe {
    if fits(recipe, label.ingredients.size, label.lines) {
      result is some(range)
        and not goes_beyond(recipe, range.lowest.recipe, group, :lowest)
        and not goes_beyond(recipe, range.highest.recipe, group, :highest)
    }
  }

  Range { lowest: try end_of(label, group, :lowest), highest: try end_of(label, group, :highest) }
}
