import ./samples { Sample, label_of, line_numbers, small_parts }

test "order alone holds the third ingredient to a third, and the first to at least a quarter" {
  label = label_of(["a", "b", "c", "d"], [:order([0], [1]), :order([1], [2]), :order([2], [3])])
  third = range_of(label, [2]) else panic("an order can be met")
  expect small_parts(third.highest.recipe) == [1, 1, 1, 0]
  expect line_numbers(third.highest.reasons) == [0, 1]
  expect small_parts(third.lowest.recipe)[2] == 0
  expect line_numbers(third.lowest.reasons) == []

  first = range_of(label, [0]) else panic("an order can be met")
  expect small_parts(first.lowest.recipe) == [1, 1, 1, 1]
  expect small_parts(first.highest.recipe) == [1, 0, 0, 0]
}

test "a food with one ingredient is all that ingredient" {
  range = range_of(label_of(["a"], []), [0]) else panic("there's nothing to break")
  expect small_parts(range.lowest.recipe) == [1] and small_parts(range.highest.recipe) == [1]
}

type Ingredient = Int where 0 <= it <= 2

test "a range agrees with trying every recipe on a grid" (sample: Sample, ingredient: Ingredient) {
  label = sample.label()
  range = range_of(label, [ingredient]) else {
    expect sample.grid(label.lines).is_empty()
    return
  }

  lowest = small_parts(range.lowest.recipe)
  highest = small_parts(range.highest.recipe)
  expect sample.allows(label.lines, lowest) and sample.allows(label.lines, highest)
  expect sample.grid(range.lowest.reasons)
    .all(parts => parts[ingredient] * lowest.sum() >= lowest[ingredient] * 60)
  expect sample.grid(range.highest.reasons)
    .all(parts => parts[ingredient] * highest.sum() <= highest[ingredient] * 60)
}
