// The dual simplex method, in whole numbers. It only proposes answers, and optimize checks them.
import big { Integer }
import ./divisors { divide_exactly, greatest_common_divisor }
import ./inequalities { Inequality }

// `weights` has one for each inequality. See `shows_best` and `shows_no_recipe`.
pub type Proposal =
  | best(
    parts: List<Integer>,
    servings: List<Integer>,
    weights: List<Integer>,
    goal_weight: Integer,
  )
  | no_recipe(weights: List<Integer>)

// Shares, servings and the slack that each inequality leaves may not be negative. The total of the
// shares is fixed at 1, so its column holds the tableau's constants.
type Variable = share(Size) | servings(Size) | slack(Size) | total

// Says that `variable` times the tableau's divisor is the sum of each cell times its column.
type Row { variable: Variable, cells: List<Integer> }

// Every cell is a determinant of the first tableau, so pivots divide exactly and need no fractions.
type Tableau { rows: List<Row>, goal: List<Integer>, columns: List<Variable>, divisor: Integer }

// The weight of each variable that holds a row, or the goal, down to its constant.
type Argument = Map<Variable, Integer>

// Rewrites `cells` without the variable in `column`, by solving the pivot row for it.
fn substitute(edit cells: List<Integer>, pivot_row: [Integer], column: Size, divisor: Integer) {
  factor = cells[column]
  for at, edit cell in cells {
    if at == column { continue }
    cell = divide_exactly(cell.mul(pivot_row[column]).sub(factor.mul(pivot_row[at])), divisor)
  }
}

// Swaps a row's variable with a column's. The cell where they cross has to be positive.
fn Tableau.pivot(edit self, row_index: Size, column: Size) {
  pivot_row = @rows[row_index].cells
  substitute(edit @goal, pivot_row, column, @divisor)
  for at, edit row in @rows {
    if at != row_index { substitute(edit row.cells, pivot_row, column, @divisor) }
  }

  edit solved = @rows[row_index]
  solved.cells = pivot_row.map(cell => cell.neg())
  solved.cells[column] = replace(edit @divisor, pivot_row[column])
  swap(edit solved.variable, edit @columns[column])
}

// A fixed order on the variables, for Bland's rule.
fn Variable.rank(self) -> (Int, Int) {
  match self {
    :share(index) => (0, index)
    :servings(index) => (1, index)
    :slack(index) => (2, index)
    :total => (3, 0)
  }
}

// Returns the first row whose variable is negative. With the same order breaking ties between
// columns, this is Bland's rule, which never cycles.
fn Tableau.broken_row(self, constants: Size) -> Size? {
  var first: Size? = none
  for at, row in @rows {
    if row.cells[constants].sign() >= 0 { continue }
    if first is some(other) and @rows[other].variable.rank() < row.variable.rank() { continue }
    first = at
  }

  first
}

// Returns the column that raises the row at the least cost to the goal, or none if none raises it.
fn Tableau.cheapest_column(self, cells: [Integer]) -> Size? {
  var cheapest: Size? = none
  for at, cell in cells {
    if cell.sign() <= 0 { continue }
    if cheapest is some(other) {
      gain = @goal[at].mul(cells[other]).compare(@goal[other].mul(cell))
      if gain < 0 or (gain == 0 and @columns[other].rank() < @columns[at].rank()) { continue }
    }

    cheapest = at
  }

  cheapest
}

// Returns i if the inequality says just that share i is at least share i + 1.
fn linked_share(inequality: Inequality) -> Size? {
  values = inequality.values
  first = try values.find(1)
  is_link =
    inequality.bound == 0 and values.get(first + 1) == -1 and values.count(value => value != 0) == 2
  if is_link and inequality.terms.is_empty() { first } else { none }
}

// How a system was rewritten, to keep the tableau and its numbers small.
// - Most inequalities link one share to the next. Such a link's slack takes the share's place as a
//   column, so it needs no row. `columns` has the variable that stands in for each share, and
//   then each heading's servings.
// - Every other inequality is divided by its entry in `factors`.
type Layout { columns: List<Variable>, factors: List<Integer> }

fn Layout.of(system: [Inequality], count: Size) -> Layout {
  var columns = List.filled_by(count, ingredient => Variable.share(ingredient))
  headings = inequalities.heading_count(system)
  for heading in 0..headings { columns.push(:servings(heading)) }
  var factors = List<Integer>()
  for index, inequality in system {
    if linked_share(inequality) is some(ingredient) { columns[ingredient] = :slack(index) }
    factors.push(greatest_common_divisor(coefficients(inequality, count, headings)))
  }

  Layout { columns, factors }
}

// The inequality's margin for each ingredient, and then its value for each heading.
fn coefficients(inequality: Inequality, count: Size, headings: Size) -> List<Integer> {
  var by_heading = List.filled(headings, Integer.from_int(0))
  inequalities.add_terms(edit by_heading, inequality.terms, Integer.from_int(1))
  List.filled_by(count, ingredient => inequality.margin(ingredient)) + by_heading
}

// Turns a value for each share into one for each column. Raising a column's variable raises its own
// share, and all those before it that are linked to it. A heading that has no value gets 0.
fn Layout.cells(self, take values: List<Integer>) -> List<Integer> {
  values.grow_to(@columns.size, Integer.from_int(0))
  for at in 1..values.size {
    if @columns[at - 1] is :slack(_) { values[at] = values[at].add(values[at - 1]) }
  }

  values
}

// The total's row comes last.
fn Layout.first_tableau(self, system: [Inequality], goal: [i128]) -> Tableau {
  var rows = List<Row>()
  for index, inequality in system {
    if @columns.has(:slack(index)) { continue }
    reduced = coefficients(inequality, goal.size, @columns.size - goal.size)
      .map(margin => divide_exactly(margin, @factors[index]))
    rows.push(Row { variable: :slack(index), cells: @cells(reduced) })
  }

  rows.push(Row { variable: :total, cells: @cells(List.filled(goal.size, Integer.from_int(1))) })
  Tableau {
    rows,
    goal: @cells(goal.map(value => Integer.from_i128(value))),
    columns: @columns,
    divisor: Integer.from_int(1),
  }
}

// Links stand in for the fact that no share is negative, so a run of them may have weight that only
// that fact needs. This takes it off, so that their lines aren't blamed for nothing.
fn Layout.trim_links(self, edit argument: Argument) {
  var spare = Integer.from_int(0)
  for variable in reverse @columns {
    edit weight = argument.get_or_insert(variable, Integer.from_int(0))
    if variable is :share(_) or weight.compare(spare) < 0 { spare = weight }
    weight = weight.sub(spare)
  }
}

// Returns the inequalities' weights, and what they were all multiplied by to undo the factors.
fn Layout.weights(self, take argument: Argument) -> (List<Integer>, Integer) {
  @trim_links(edit argument)
  var multiple = Integer.from_int(1)
  for factor in @factors {
    common = multiple.magnitude.gcd(factor.magnitude).to_integer()
    multiple = multiple.mul(divide_exactly(factor, common))
  }

  var weights = List.filled(@factors.size, Integer.from_int(0))
  for variable, weight in argument {
    :slack(index) = variable else continue
    weights[index] = weight.mul(divide_exactly(multiple, @factors[index]))
  }

  (weights, multiple)
}

fn Tableau.argument(self, cells: [Integer]) -> Argument {
  var argument: Argument = Map()
  for at, variable in @columns { argument[variable] = cells[at].neg() }
  argument
}

// Reads off the best recipe of `count` ingredients, in lowest terms, once no row is broken.
fn Tableau.best(self, constants: Size, layout: Layout, count: Size) -> Proposal {
  var parts = List.filled(@columns.size, Integer.from_int(0))
  for at, variable in reverse layout.columns {
    if @rows.first_where(row => row.variable == variable) is some(row) {
      parts[at] = row.cells[constants]
    }

    if variable is :slack(_) { parts[at] = parts[at].add(parts[at + 1]) }
  }

  common = greatest_common_divisor(parts)
  (weights, multiple) = layout.weights(@argument(@goal))
  reduced = parts.map(part => divide_exactly(part, common))
  :best(reduced[..count], reduced[count..], weights, common.mul(multiple))
}

// Reads off why there's no recipe, from a broken row that no column can raise.
fn Tableau.refutation(self, row: Row, layout: Layout) -> Proposal {
  var argument = @argument(row.cells)
  argument[row.variable] = @divisor
  :no_recipe(layout.weights(argument).0)
}

// Proposes the recipe that satisfies `system` and has the highest value by `goal`.
pub fn propose(system: [Inequality], goal: [i128]) -> Proposal {
  require goal.size > 0

  layout = Layout.of(system, goal.size)
  var tableau = layout.first_tableau(system, goal)

  // Start with the best recipe, as if there were no other rows. Each later pivot mends a broken
  // row, and gives up as little of the goal as it can.
  total = tableau.rows.size - 1
  constants =
    tableau.cheapest_column(tableau.rows[total].cells) else panic("every column raises the total")
  tableau.pivot(total, constants)
  while tableau.broken_row(constants) is some(row_index) {
    row = tableau.rows[row_index]
    column = tableau.cheapest_column(row.cells) else return tableau.refutation(row, layout)
    tableau.pivot(row_index, column)
  }

  tableau.best(constants, layout, goal.size)
}
