// The simplex method, in exact fractions. It looks for the cheapest way to add up some columns to a
// target, without taking a negative amount of any.

pub data Column { entries: List<Int>, cost: Size }

pub type Answer =
  // How much of each column to take, as a fraction over `scale`.
  | mix(amounts: List<Int>, scale: Int)
  // A price for each row, at which the target is worth something and no column is.
  | out_of_reach(prices: List<Int>)

// Each cell is a fraction over the row's denominator. There's a cell for each column, then one for
// each row's shortfall, and last of all the total.
type Row { cells: List<i128>, denominator: i128 = 1 }

// `basis` says which cell each row is solved for. The last two rows say how much each column would
// add to the whole shortfall, and to the cost.
type Tableau { rows: List<Row>, basis: List<Int>, shortfall: Row, cost: Row }

pub fn solve(columns: [Column], target: [Int]) -> Answer {
  require every amount in target { amount >= 0 }

  var tableau = Tableau(columns, target)
  while tableau.entering(columns.size) is some(column) {
    tableau.pivot(tableau.leaving(column), column)
  }

  if tableau.shortfall.total() == 0 { return tableau.mix(columns.size) }
  Row { cells, denominator } = tableau.shortfall
  :out_of_reach(List.filled_by(target.size, row => Int(denominator - cells[columns.size + row])))
}

// At the start nothing is taken, so the whole target is shortfall.
fn Tableau.new(columns: [Column], target: [Int]) -> Tableau {
  zeros = List.filled(target.size, 0)
  rows = List.filled_by(target.size, row => {
    own_shortfall = List.filled_by(target.size, other => if other == row { 1 } else { 0 })
    Row(columns.map(column => column.entries[row]) + own_shortfall + [target[row]])
  })

  Tableau {
    rows,
    basis: List.filled_by(target.size, row => columns.size + row),
    shortfall: Row(columns.map(column => -column.entries.sum()) + zeros + [-target.sum()]),
    cost: Row(columns.map(column => Int(column.cost)) + zeros + [0]),
  }
}

// The shortfall comes before the cost. Taking the first column that helps, and breaking ties in
// `leaving` the same way, is Bland's rule, which can't go round in circles.
fn Tableau.entering(self, column_count: Int) -> Int? {
  for column in 0..column_count {
    change = @shortfall.cells[column]
    if change < 0 or (change == 0 and @cost.cells[column] < 0) { return column }
  }

  none
}

// The row that runs out first as more of the column is taken.
fn Tableau.leaving(self, column: Int) -> Int {
  var first: Int? = none
  for index, row in @rows {
    if row.cells[column] <= 0 { continue }
    if first is some(rival) {
      own = row.total() * @rows[rival].cells[column]
      theirs = @rows[rival].total() * row.cells[column]
      if (own, @basis[index]) > (theirs, @basis[rival]) { continue }
    }

    first = index
  }

  first else panic("no cost is negative, so some row has to run out")
}

fn Tableau.pivot(edit self, leaving: Int, column: Int) {
  pivot = Row { cells: @rows[leaving].cells, denominator: @rows[leaving].cells[column] }
  for edit row in @rows { row.eliminate(column, pivot) }
  @shortfall.eliminate(column, pivot)
  @cost.eliminate(column, pivot)
  @rows[leaving] = pivot
  @basis[leaving] = column
}

fn Tableau.mix(self, column_count: Size) -> Answer {
  var scale: i128 = 1
  for row in @rows {
    lowest = row.denominator / gcd(row.denominator, row.total())
    scale = scale / gcd(scale, lowest) * lowest
  }

  var amounts = List.filled(column_count, 0)
  for index, row in @rows {
    column = @basis[index]
    if column < column_count { amounts[column] = Int(row.total() * scale / row.denominator) }
  }

  :mix(amounts, Int(scale))
}

fn Row.new(cells: [Int]) -> Row { Row { cells: cells.map(cell => i128(cell)) } }

fn Row.total(self) -> i128 { @cells[@cells.size - 1] }

// Takes away enough of the pivot to leave a zero in the column, and cancels common factors.
fn Row.eliminate(edit self, column: Int, pivot: Row) {
  times = @cells[column]
  if times == 0 { return }
  @denominator *= pivot.denominator
  var common = @denominator
  for index in 0..@cells.size {
    cell = @cells[index] * pivot.denominator - times * pivot.cells[index]
    @cells[index] = cell
    if common > 1 and cell != 0 { common = gcd(common, cell) }
  }

  @denominator /= common
  for edit cell in @cells { cell /= common }
}

fn gcd(a: i128, b: i128) -> i128 {
  if b == 0 { a.abs() } else { gcd(b, a % b) }
}
