import ./inequalities { Term }

fn best_parts(system: [Inequality], goal: [i128]) -> Text {
  best = maximize(system, goal).best else return "none"
  best.parts.map(part => "{part}").join(" ")
}

fn descending() -> List<Inequality> {
  [Inequality { values: [1, -1, 0], bound: 0 }, Inequality { values: [0, 1, -1], bound: 0 }]
}

test "with no inequalities, the best recipe is all one ingredient" {
  expect best_parts([], [1, 5, 2]) == "0 1 0"
  expect best_parts([], [-7]) == "1"
}

test "the last of three ingredients is at most a third, exactly" {
  expect best_parts(descending(), [0, 0, 1]) == "1 1 1"
  expect best_parts(descending(), [0, 1, 0]) == "1 1 0"
  expect best_parts(descending(), [-1, 0, 0]) == "1 1 1"
}

test "the smallest excess leaves no recipe" {
  huge: i128 = 1_000_000_000_000_000_000_000_000_000_000
  third = Inequality { values: [0, 0, 3 * huge], bound: huge }
  expect best_parts(descending() + [third], [1, 0, 0]) == "1 1 1"
  expect best_parts(descending() + [Inequality { ..third, bound: huge + 1 }], [1, 0, 0]) == "none"
}

test "inequalities that share a heading share its number of servings" {
  // The second ingredient is at most twice the servings, and the first at least three times.
  system = [
    Inequality { values: [0, -1], terms: [Term { heading: 1, value: 2 }], bound: 0 },
    Inequality { values: [1, 0], terms: [Term { heading: 1, value: -3 }], bound: 0 },
  ]
  expect best_parts(system, [0, 1]) == "3 2"
}

// Small numbers make many ties, which is where a simplex method goes wrong or cycles.
type Small = Int where -3 <= it <= 3
type Heading = Int where 0 <= it <= 2
data SmallInequality { values: [Small; 4], terms: List<(Heading, Small)>, bound: Small }

type Link = Int where 0 <= it <= 2

// The solver treats these specially, and they may be missing or repeated.
fn link(first: Link) -> Inequality {
  var values: List<i128> = [0, 0, 0, 0]
  values[first] = 1
  values[first + 1] = -1
  Inequality { values, bound: 0 }
}

// `maximize` panics unless the solver's answer passes the proved checks, so this tests the solver.
test "the solver always finds an answer that passes the check" (
  drawn: List<SmallInequality>,
  goal: [Small; 4],
  links: List<Link>,
) {
  system = links.map(first => link(first)) + drawn.map(row => Inequality {
    values: row.values.map(value => i128(value)),
    terms: row.terms.map(((heading, value)) => Term { heading, value }),
    bound: -row.bound.abs() / 2,
  })

  expect maximize(system, goal.map(value => i128(value))).weights.size == system.size
}
