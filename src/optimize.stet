// Finds the best recipe that satisfies some inequalities, and checks the solver's answer.
import big { Integer }
import ./inequalities { Inequality, is_no_better, satisfies, satisfies_used }
import ./recipes { Recipe }
import ./simplex

// `weights` is above zero for the inequalities that the outcome depends on.
pub data Outcome { best: Recipe?, weights: List<Integer> }

// `best` is none if no recipe satisfies the system.
pub fn maximize(system: [Inequality], goal: [i128]) -> Outcome {
  require goal.size > 0
  claim result.weights.size == system.size
  claim if result.best is some(best) {
    best.parts.size == goal.size and every inequality in system { satisfies(best, inequality) }
  }

  claim every recipe: Recipe {
    if recipe.parts.size == goal.size and satisfies_used(recipe, system, result.weights) {
      result.best is some(best) and is_no_better(recipe, best, goal)
    }
  }

  match take simplex.propose(system, goal) {
    :best(parts, servings, weights, goal_weight) => {
      best = Recipe.of(parts, servings) else panic("the solver's parts make a recipe")
      is_right = best.parts.size == goal.size
        and system.all(inequality => inequality.allows(best))
        and inequalities.shows_best(system, weights, goal, goal_weight, best)
      if not is_right { panic("the solver's best recipe failed its check") }
      Outcome { best, weights }
    }
    :no_recipe(weights) => {
      if not inequalities.shows_no_recipe(system, weights, goal.size) {
        panic("the solver's argument that there's no recipe failed its check")
      }

      Outcome { best: none, weights }
    }
  }
}
