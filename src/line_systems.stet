// Turns a label's lines into a system of inequalities, has it solved, and traces the inequalities
// that the answer depends on back to their lines.
import big { Integer }
import ./figure_pairs { contradiction, has_no_contradiction, kept_under, shares_column }
import ./inequalities { Inequality, is_no_better, satisfies, total_at }
import ./labels { Line, Rule, exceeds, fits, has_weight_for, obeys }
import ./optimize
import ./recipes { Recipe }

// `recipe` is none if no recipe fits. `reasons` are the lines that rule out going any further.
pub data Extreme { recipe: Recipe?, reasons: List<Line> }

pub spec fn are_among(reasons: [Line], lines: [Line]) -> Bool {
  every line in reasons { lines.has(line) }
}

// What an inequality came from: a line's rule, two figures for one nutrient, or the weight of a
// figure's heading. Each has the positions of its lines.
type Source = rule(Size) | pair(Size, Size) | weight(Size)

data System { inequalities: List<Inequality>, sources: List<Source> }

spec fn holds(source: Source, recipe: Recipe, lines: [Line]) -> Bool {
  match source {
    :rule(at) => at >= lines.size or obeys(recipe, lines[at].rule)
    :pair(first, second) =>
      max(first, second) >= lines.size or not exceeds(recipe, lines[first].rule, lines[second].rule)
    :weight(at) => at >= lines.size or has_weight_for(recipe, lines[at].rule)
  }
}

spec fn follows_from(system: System, count: Int, lines: [Line]) -> Bool {
  system.sources.size == system.inequalities.size and every k, source in system.sources {
    every recipe: Recipe {
      if recipe.parts.size == count and holds(source, recipe, lines) {
        satisfies(recipe, system.inequalities[k])
      }
    }
  }
}

spec fn satisfies_all(recipe: Recipe, system: [Inequality]) -> Bool {
  every inequality in system { satisfies(recipe, inequality) }
}

fn Source.inequalities(self, count: Size, lines: [Line]) -> List<Inequality> {
  claim every recipe: Recipe {
    if recipe.parts.size == count and has_no_contradiction(lines) {
      holds(self, recipe, lines) == satisfies_all(recipe, result)
    }
  }

  match self {
    :rule(at) => lines[at].rule.inequalities(count)
    :pair(first, second) => kept_under(lines[first].rule, lines[second].rule, count)
    :weight(at) => if lines[at].rule.serving() is some(serving) {
      serving.inequalities(count)
    } else {
      []
    }
  }
}

// Each heading's weight comes once, from its first figure.
fn weight_sources(lines: [Line]) -> List<Source> {
  claim every line in lines {
    line.rule.serving() is none or any at, first in lines {
      result.has(:weight(at)) and first.rule.serving() == line.rule.serving()
    }
  }

  var sources = List<Source>()
  for at, line in lines {
    serving = line.rule.serving() else continue
    if lines[..at].all(earlier => earlier.rule.serving() != serving) { sources.push(:weight(at)) }
  }

  sources
}

fn pair_sources(lines: [Line]) -> List<Source> {
  claim every first, line in lines {
    every second, other in lines {
      if shares_column(line.rule, other.rule) { result.has(:pair(first, second)) }
    }
  }

  figure_pairs.positions(lines).map(((first, second)) => Source.pair(first, second))
}

// The headings' weights come first, so that `weighted_lines` gets to them last.
fn sources_of(lines: [Line]) -> List<Source> {
  claim every recipe: Recipe {
    if every source in result { holds(source, recipe, lines) } {
      fits(recipe, recipe.parts.size, lines)
    }
  }

  rules = List.filled_by(lines.size, at => Source.rule(at))
  prove every at in 0..lines.size { rules[at] == :rule(at) and rules.has(:rule(at)) }
  weight_sources(lines) + rules + pair_sources(lines)
}

fn system_of(count: Size, lines: [Line]) -> System {
  proved require has_no_contradiction(lines)
  claim follows_from(result, count, lines)
  claim every recipe: Recipe {
    if recipe.parts.size == count and satisfies_all(recipe, result.inequalities) {
      fits(recipe, count, lines)
    }
  }

  var system = System { inequalities: [], sources: [] }
  sources = sources_of(lines)
  for at, source in sources {
    invariant every recipe: Recipe {
      if recipe.parts.size == count and satisfies_all(recipe, system.inequalities) {
        every done in 0..at { holds(sources[done], recipe, lines) }
      }
    }

    added = source.inequalities(count, lines)
    system.sources.grow_by(added.size, source)
    system.inequalities.append(added)
  }

  system
}

spec fn is_cited(source: Source, lines: [Line], is_used: [Bool]) -> Bool {
  match source {
    :rule(at) => is_used.get(at) == true
    :pair(first, second) => is_used.get(first) == true and is_used.get(second) == true
    :weight(first) => first < lines.size and any at, line in lines {
      is_used.get(at) == true and line.rule.serving() == lines[first].rule.serving()
    }
  }
}

fn cites_serving(lines: [Line], is_used: [Bool], rule: Rule) -> Bool {
  for at, line in lines {
    if is_used[at] and line.rule.serving() == rule.serving() { return true }
  }

  false
}

// Returns the lines that gave an inequality which has some weight.
fn weighted_lines(lines: [Line], sources: [Source], weights: [Integer]) -> List<Line> {
  require weights.size == sources.size
  claim are_among(result, lines)
  claim every recipe: Recipe {
    every k, source in sources {
      if total_at(weights, k) != 0 and fits(recipe, recipe.parts.size, result) {
        holds(source, recipe, lines)
      }
    }
  }

  var is_used = List.filled(lines.size, false)
  for k, source in reverse sources {
    invariant every done in k..sources.size {
      if total_at(weights, done) != 0 { is_cited(sources[done], lines, is_used) }
    }

    if weights[k].sign() == 0 { continue }
    match source {
      :rule(at) => is_used[at] = true
      :pair(first, second) => {
        is_used[first] = true
        is_used[second] = true
      }
      // Any of a heading's figures brings its weight. Going backward, they've all been seen.
      :weight(at) => if not cites_serving(lines, is_used, lines[at].rule) { is_used[at] = true }
    }
  }

  var used = List<Line>()
  for at, line in lines {
    invariant every done in 0..at {
      if is_used[done] { used.has(lines[done]) }
    }

    if is_used[at] { used.push(line) }
  }

  used
}

// Finds the recipe that fits `lines` with the highest value, where `goal` has each ingredient's.
pub fn maximize(lines: [Line], goal: [i128]) -> Extreme {
  require goal.size > 0
  claim if result.recipe is some(best) { fits(best, goal.size, lines) }
  claim are_among(result.reasons, lines)
  claim every recipe: Recipe {
    if fits(recipe, goal.size, result.reasons) {
      result.recipe is some(best) and is_no_better(recipe, best, goal)
    }
  }

  if contradiction(lines) is some(pair) { return Extreme { recipe: none, reasons: pair } }
  system = system_of(goal.size, lines)
  outcome = optimize.maximize(system.inequalities, goal)
  reasons = weighted_lines(lines, system.sources, outcome.weights)

  Extreme { recipe: outcome.best, reasons }
}
