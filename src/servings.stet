// The weight that a heading's figures are for. A recipe's whole is in grams, so the number of
// servings that it makes says what one weighs. Unlike the weight, that number keeps a figure
// linear.
import ./figures { Interval, scale }
import ./inequalities { Inequality, Term, satisfies, slack }
import ./recipes { Recipe, group_values }

// `heading` counts the label's nutrition headings, from 0.
pub data Serving { heading: Size, grams: Interval } where grams.low > 0

pub fn Serving.is_exact(self) -> Bool { @grams.low == @grams.high }

pub Serving is Shown {
  fn text(self) -> Text {
    if @is_exact() { "{figures.shortest(@grams.low)} g" } else { "{@grams} g" }
  }
}

// A recipe makes `made_by(recipe) / divisor()` servings. An exact weight leaves it no choice.
pub spec fn Serving.made_by(self, recipe: Recipe) -> Int {
  if @is_exact() { scale * recipe.whole.value() } else { recipe.servings_at(@heading) }
}

pub fn Serving.divisor(self) -> i128 {
  if @is_exact() { @grams.low.units } else { 1 }
}

// Whether one of the recipe's servings has a weight that the heading stands for.
pub spec fn Serving.suits(self, recipe: Recipe) -> Bool {
  @grams.low.units * @made_by(recipe)
    <= scale * recipe.whole.value() * @divisor()
    <= @grams.high.units * @made_by(recipe)
}

pub fn Serving.added_to(self, inequality: Inequality, times: i128) -> Inequality {
  claim every recipe: Recipe {
    slack(recipe, result) == slack(recipe, inequality) + times * @made_by(recipe)
  }

  if @is_exact() {
    return Inequality { ..inequality, bound: inequality.bound - times * scale }
  }

  Inequality { ..inequality, terms: inequality.terms + [Term { heading: @heading, value: times }] }
}

pub fn Serving.inequalities(self, count: Size) -> List<Inequality> {
  claim every recipe: Recipe {
    if recipe.parts.size == count {
      @suits(recipe) == every inequality in result { satisfies(recipe, inequality) }
    }
  }

  if @is_exact() { return [] }
  values = group_values(count, [], 0)
  [
    @added_to(Inequality { values, bound: scale }, @grams.high.units),
    @added_to(Inequality { values, bound: -scale }, -@grams.low.units),
  ]
}
