// The lowest and highest share that an ingredient can have.
import ./labels { Label, Line, fits }
import ./line_systems { Extreme, are_among }
import ./recipes { Recipe, group_values }

pub type Side = lowest | highest

pub data End { recipe: Recipe, reasons: List<Line> }
pub data Range { lowest: End, highest: End }

// Whether the group's share of `recipe` lies on that side of its share of `end`.
pub spec fn goes_beyond(recipe: Recipe, end: Recipe, group: [Size], side: Side) -> Bool {
  match side {
    :lowest =>
      recipe.parts_in(group) * end.whole.value() < end.parts_in(group) * recipe.whole.value()
    :highest =>
      recipe.parts_in(group) * end.whole.value() > end.parts_in(group) * recipe.whole.value()
  }
}

// Finds the recipe that fits `lines` with the least, or the most, of a group of ingredients.
pub fn extreme(count: Size, lines: [Line], group: [Size], side: Side) -> Extreme {
  require count > 0
  claim if result.recipe is some(end) { fits(end, count, lines) }
  claim are_among(result.reasons, lines)
  claim every recipe: Recipe {
    if fits(recipe, count, result.reasons) {
      result.recipe is some(end) and not goes_beyond(recipe, end, group, side)
    }
  }

  line_systems.maximize(lines, group_values(count, group, if side == :highest { 1 } else { -1 }))
}

// The end's recipe fits the label, and none that fits even just its reasons goes further.
pub spec fn is_end(end: End, label: Label, group: [Size], side: Side) -> Bool {
  count = label.ingredients.plain_count()
  fits(end.recipe, count, label.lines)
    and are_among(end.reasons, label.lines)
    and every recipe: Recipe {
      if fits(recipe, count, end.reasons) { not goes_beyond(recipe, end.recipe, group, side) }
    }
}

pub spec fn is_range(range: Range, label: Label, group: [Size]) -> Bool {
  is_end(range.lowest, label, group, :lowest) and is_end(range.highest, label, group, :highest)
}

fn end_of(label: Label, group: [Size], side: Side) -> End? {
  claim if result is some(end) { is_end(end, label, group, side) }
  claim if result is none {
    every recipe: Recipe {
      not fits(recipe, label.ingredients.plain_count(), label.lines)
    }
  }

  Extreme { recipe, reasons } = extreme(label.ingredients.plain_count(), label.lines, group, side)
  End { recipe: try recipe, reasons }
}

// Returns none if no recipe fits the label.
pub fn range_of(label: Label, group: [Size]) -> Range? {
  claim if result is some(range) { is_range(range, label, group) }
  claim (result is none) == every recipe: Recipe {
    not fits(recipe, label.ingredients.plain_count(), label.lines)
  }

  // No recipe that fits the label is outside the range.
  claim every recipe: Recipe {
    if fits(recipe, label.ingredients.plain_count(), label.lines) {
      result is some(range)
        and not goes_beyond(recipe, range.lowest.recipe, group, :lowest)
        and not goes_beyond(recipe, range.highest.recipe, group, :highest)
    }
  }

  Range { lowest: try end_of(label, group, :lowest), highest: try end_of(label, group, :highest) }
}
