// Numbers the recipes that a report refers to. One that serves several purposes is printed once.
import ./findings { Answer, Judgment }
import ./ranges { Range }
import ./recipes { Recipe, have_same_shares }

pub type Cookbook { pub readonly recipes: List<Recipe> }

fn end_recipes(range: Range) -> List<Recipe> { [range.lowest.recipe, range.highest.recipe] }

fn examples(judgment: Judgment) -> List<Recipe> {
  if judgment.verdict is :possible(meeting, breaking) { [meeting, breaking] } else { [] }
}

pub fn Cookbook.of(answer: Answer) -> Cookbook {
  cited = answer.ranges.flat_map(range => end_recipes(range))
    + answer.judgments.flat_map(judgment => examples(judgment) + end_recipes(judgment.range))
  var recipes = List<Recipe>()
  for recipe in cited { _ = recipes.push_unique(recipe.in_lowest_terms()) }
  Cookbook { recipes }
}

pub fn Cookbook.number_of(self, recipe: Recipe) -> Int {
  claim 1 <= result <= @recipes.size and have_same_shares(@recipes[result - 1], recipe)

  at = @recipes.find_where(printed => printed.has_shares_of(recipe))
    else panic("the cookbook has each of the answer's recipes")
  at + 1
}
