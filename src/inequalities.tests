import ./samples { integers, recipe_of }

// The first of two ingredients weighs at least as much as the second.
fn descending() -> Inequality { Inequality { values: [1, -1], bound: 0 } }

test "a recipe has no negative part, and isn't empty" {
  expect recipe_of([3, 0, 1]).whole == Integer.from_int(4)
  expect Recipe.of(integers([3, -1])) is none
  expect Recipe.of(integers([0, 0])) is none
  expect Recipe.of([]) is none
  expect Recipe.of(integers([3, 1]), integers([-1])) is none
}

test "an inequality allows a recipe that's exactly on its bound" {
  expect descending().allows(recipe_of([1, 1]))
  expect not descending().allows(recipe_of([999_999, 1_000_000]))
}

test "an argument for the best recipe is accepted only if it's sound" {
  system = [descending()]
  one = Integer.from_int(1)
  expect shows_best(system, integers([1]), [0, 1], one, recipe_of([1, 1]))
  expect not shows_best(system, integers([0]), [0, 1], one, recipe_of([1, 1]))
  expect not shows_best(system, integers([each(-2..9)]), [0, 1], one, recipe_of([2, 1]))

  // A negative weight would turn the inequality around.
  expect not shows_best(system, integers([-1]), [1, 0], one, recipe_of([1, 1]))

  // With no weight on the goal, any recipe would do.
  expect not shows_best(system, integers([0]), [0, 1], Integer.from_int(0), recipe_of([2, 1]))
}

test "an argument that there's no recipe is accepted only if it's sound" {
  two_thirds = Inequality { values: [0, 3], bound: 2 }
  half = Inequality { values: [0, 2], bound: 1 }
  expect shows_no_recipe([descending(), two_thirds], integers([3, 2]), 2)
  expect not shows_no_recipe([descending(), half], integers([each(0..4), each(0..4)]), 2)
}

test "an argument has to hold for any number of servings" {
  // There are at least half as many servings as grams, and at most a third as many.
  many = Inequality { values: [0], terms: [Term { heading: 0, value: 2 }], bound: 1 }
  few = Inequality { values: [0], terms: [Term { heading: 0, value: -3 }], bound: -1 }
  expect shows_no_recipe([many, few], integers([3, 2]), 1)
  expect not shows_no_recipe([many, few], integers([3, each(0, 1, 3)]), 1)

  elsewhere = Inequality { ..few, terms: [Term { heading: 1, value: -3 }] }
  expect not shows_no_recipe([many, elsewhere], integers([3, 2]), 1)
}
