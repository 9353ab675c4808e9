import ./ranges { End }
import ./samples { recipe_of }

fn end_at(parts: [Int], servings: Int) -> End {
  End { recipe: recipe_of(parts, [servings]), reasons: [] }
}

test "a recipe is listed once and in lowest terms, however many servings it makes" {
  first = Range { lowest: end_at([30, 20], 7), highest: end_at([4, 0], 1) }
  second = Range { lowest: end_at([9, 0], 2), highest: end_at([9, 6], 2) }
  cookbook = Cookbook.of(Answer { ranges: [first, second], judgments: [] })
  expect cookbook.recipes.map(recipe => "{recipe.parts[0]}/{recipe.whole}") == ["3/5", "1/1"]
  expect cookbook.number_of(second.lowest.recipe) == 2
  expect cookbook.number_of(second.highest.recipe) == 1
}
