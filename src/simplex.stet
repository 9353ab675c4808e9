// The dual simplex method, in whole numbers. It only proposes answers, and optimize checks them.
import big { Integer }
import ./inequalities { Inequality }

// `weights` has one for each inequality. See `shows_best` and `shows_no_recipe`.
pub type Proposal =
  | best(parts: List<Integer>, weights: List<Integer>, goal_weight: Integer)
  | no_recipe(weights: List<Integer>)

// Shares, and the slack that each inequality leaves, may not be negative. The total of the shares
// is fixed at 1, so its column holds the tableau's constants.
type Variable = share(Size) | slack(Size) | total

// Says that `variable` times the tableau's divisor is the sum of each cell times its column.
type Row { variable: Variable, cells: List<Integer> }

// Every cell is a determinant of the first tableau, so pivots divide exactly and need no fractions.
type Tableau { rows: List<Row>, goal: List<Integer>, columns: List<Variable>, divisor: Integer }

fn divide_exactly(number: Integer, divisor: Integer) -> Integer {
  division = number.div_rem_truncated(divisor) else panic("the divisor is positive")
  division.quotient
}

// Rewrites `cells` without the variable in `column`, by solving the pivot row for it.
fn substitute(edit cells: List<Integer>, pivot_row: [Integer], column: Size, divisor: Integer) {
  factor = cells[column]
  for at, edit cell in cells {
    if at == column { continue }
    cell = divide_exactly(cell.mul(pivot_row[column]).sub(factor.mul(pivot_row[at])), divisor)
  }
}

// Swaps a row's variable with a column's. The cell where they cross has to be positive.
fn Tableau.pivot(edit self, row_index: Size, column: Size) {
  pivot_row = @rows[row_index].cells
  substitute(edit @goal, pivot_row, column, @divisor)
  for at, edit row in @rows {
    if at != row_index { substitute(edit row.cells, pivot_row, column, @divisor) }
  }

  edit solved = @rows[row_index]
  solved.cells = pivot_row.map(cell => cell.neg())
  solved.cells[column] = replace(edit @divisor, pivot_row[column])
  swap(edit solved.variable, edit @columns[column])
}

// A fixed order on the variables, for Bland's rule.
fn Variable.rank(self) -> (Int, Int) {
  match self {
    :share(index) => (0, index)
    :slack(index) => (1, index)
    :total => (2, 0)
  }
}

// Returns the first row whose variable is negative. With the same order breaking ties between
// columns, this is Bland's rule, which never cycles.
fn Tableau.broken_row(self, constants: Size) -> Size? {
  var first: Size? = none
  for at, row in @rows {
    if row.cells[constants].sign() >= 0 { continue }
    if first is some(other) and @rows[other].variable.rank() < row.variable.rank() { continue }
    first = at
  }

  first
}

// Returns the column that raises the row at the least cost to the goal, or none if none raises it.
fn Tableau.cheapest_column(self, cells: [Integer]) -> Size? {
  var cheapest: Size? = none
  for at, cell in cells {
    if cell.sign() <= 0 { continue }
    if cheapest is some(other) {
      gain = @goal[at].mul(cells[other]).compare(@goal[other].mul(cell))
      if gain < 0 or (gain == 0 and @columns[other].rank() < @columns[at].rank()) { continue }
    }

    cheapest = at
  }

  cheapest
}

// The weights of the inequalities that hold a row, or the goal, down to its constant.
fn Tableau.weights(self, cells: [Integer], system_size: Size) -> List<Integer> {
  var weights = List.filled(system_size, Integer.from_int(0))
  for at, variable in @columns {
    if variable is :slack(index) { weights[index] = cells[at].neg() }
  }

  weights
}

fn greatest_common_divisor(numbers: [Integer]) -> Integer {
  var common = big.Nat.zero()
  for number in numbers { common = common.gcd(number.magnitude) }
  common.to_integer()
}

// Reads off the best recipe, in lowest terms, once no row is broken.
fn Tableau.best(self, constants: Size, system_size: Size) -> Proposal {
  var parts = List.filled(@columns.size, Integer.from_int(0))
  for row in @rows {
    if row.variable is :share(index) { parts[index] = row.cells[constants] }
  }

  common = greatest_common_divisor(parts)
  :best(parts.map(part => divide_exactly(part, common)), @weights(@goal, system_size), common)
}

// Proposes the recipe that satisfies `system` and has the highest value by `goal`.
pub fn propose(system: [Inequality], goal: [i128]) -> Proposal {
  require goal.size > 0

  count = goal.size
  var rows = List.filled_by(system.size, index => Row {
    variable: :slack(index),
    cells: List.filled_by(count, ingredient => system[index].margin(ingredient)),
  })

  rows.push(Row { variable: :total, cells: List.filled(count, Integer.from_int(1)) })
  var tableau = Tableau {
    rows,
    goal: goal.map(value => Integer.from_i128(value)),
    columns: List.filled_by(count, ingredient => Variable.share(ingredient)),
    divisor: Integer.from_int(1),
  }

  // Start with a food that's all the best ingredient. Each later pivot mends a broken inequality,
  // and gives up as little of the goal as it can.
  constants = goal.find_max_by(value => value) else panic("there's an ingredient")
  tableau.pivot(system.size, constants)
  while tableau.broken_row(constants) is some(row_index) {
    row = tableau.rows[row_index]
    column = tableau.cheapest_column(row.cells) else {
      var weights = tableau.weights(row.cells, system.size)
      if row.variable is :slack(index) { weights[index] = tableau.divisor }
      return :no_recipe(weights)
    }

    tableau.pivot(row_index, column)
  }

  tableau.best(constants, system.size)
}
