// The working copy of the table, and the moves that the Hungarian method makes on it.
import ./plan { Plan }
import ./times { Count, Pair, Times }

// This is the textbook's "M". It's more than any plan's minutes can add up to, so serving one more
// order always matters more than saving time.
pub const crossed_price = 1_000_000

// The method needs a square, so the shorter side is filled out with stand-ins.
pub fn side_of(times: Times) -> Count { max(times.couriers, times.orders) }

// A stand-in costs nothing, since to be paired with one is just to be left over.
pub fn price(times: Times, row: Size, column: Size) -> Int {
  if row >= times.couriers or column >= times.orders { return 0 }
  if times.minutes(row, column) is some(minutes) { minutes } else { crossed_price }
}

// Which rows and columns have a line through them.
pub data Lines { rows: List<Bool>, columns: List<Bool> }

pub fn Lines.miss(self, row: Size, column: Size) -> Bool {
  require row < @rows.size and column < @columns.size
  claim never panics

  not @rows[row] and not @columns[column]
}

pub spec fn Lines.count(self) -> Int { @rows.count_of(true) + @columns.count_of(true) }

// The original times are never changed. A cell's value is its price, less the "cuts" that have been
// subtracted from its row and its column so far.
pub type Worksheet {
  pub readonly times: Times,
  pub readonly side: Count,
  pub readonly row_cuts: List<Int>,
  pub readonly column_cuts: List<Int>,
  pub readonly pairs: Plan,
}
  claim @side == side_of(@times) and @pairs.couriers.size == @side
  claim @row_cuts.size == @side and @column_cuts.size == @side
  // No cell is ever negative, and every pair is on a zero. That's why the last pairs are the best.
  claim every row in 0..@side {
    every column in 0..@side {
      @row_cuts[row] + @column_cuts[column] <= price(@times, row, column)
    }
  }
  claim every column in 0..@side {
    if @pairs.couriers[column] is some(row) {
      row < @side and @row_cuts[row] + @column_cuts[column] == price(@times, row, column)
    }
  }
  // The cuts stay small, so nothing overflows.
  claim every cut in @row_cuts { 0 <= cut <= crossed_price }
  claim every cut in @column_cuts { -crossed_price <= cut <= crossed_price }
  claim every column in 0..@side { @is_paired(column) or @column_cuts[column] >= 0 }

pub fn Worksheet.new(times: Times) -> Worksheet {
  side = side_of(times)
  no_cuts = List.filled(side, 0)
  Worksheet { times, side, row_cuts: no_cuts, column_cuts: no_cuts, pairs: Plan.empty(side) }
}

pub fn Worksheet.value(self, row: Size, column: Size) -> Int {
  require row < @side and column < @side
  claim never panics

  price(@times, row, column) - @row_cuts[row] - @column_cuts[column]
}

pub fn Worksheet.cells(self) -> List<Pair> {
  claim every cell in result { cell.courier < @side and cell.order < @side }
  claim every courier in 0..@side {
    every order in 0..@side { result.has(Pair { courier, order }) }
  }

  var cells = List<Pair>()
  for courier in 0..@side {
    for order in 0..@side { cells.push(Pair { courier, order }) }
  }

  cells
}

pub fn Worksheet.zeros(self) -> List<Pair> {
  @cells().filter(cell => @value(cell.courier, cell.order) == 0)
}

pub fn Worksheet.is_paired(self, column: Size) -> Bool {
  require column < @side
  claim never panics

  @pairs.couriers[column] is not none
}

pub fn Worksheet.is_finished(self) -> Bool { @pairs.couriers.all(row => row is not none) }

pub spec fn Worksheet.is_on_zeros(self, pairs: Plan) -> Bool {
  pairs.couriers.size == @side and every column in 0..@side {
    if pairs.couriers[column] is some(row) { row < @side and @value(row, column) == 0 }
  }
}

pub spec fn Worksheet.row_minimum(self, row: Size) -> Int {
  require row < @side
  claim every column in 0..@side { result <= @value(row, column) }
  claim any column in 0..@side { result == @value(row, column) }

  range_list(0, @side).map(column => @value(row, column)).min() else 0
}

pub spec fn Worksheet.column_minimum(self, column: Size) -> Int {
  require column < @side
  claim every row in 0..@side { result <= @value(row, column) }
  claim any row in 0..@side { result == @value(row, column) }

  range_list(0, @side).map(row => @value(row, column)).min() else 0
}

pub fn Worksheet.subtract_row_minimum(edit self, row: Size) {
  proved require row < @side and not @is_finished()
  claim identical(self, Worksheet { ..old self, row_cuts: @row_cuts })
  claim @row_cuts == old @row_cuts.with_item_at(row, @row_cuts[row] + @row_minimum(row))
  claim any column in 0..@side { @value(row, column) == 0 }

  @row_cuts[row] += smallest(List.filled_by(@side, column => @value(row, column)))
}

pub fn Worksheet.subtract_column_minimum(edit self, column: Size) {
  proved require column < @side and not @is_finished()
  claim identical(self, Worksheet { ..old self, column_cuts: @column_cuts })
  claim @column_cuts
    == old @column_cuts.with_item_at(column, @column_cuts[column] + @column_minimum(column))
  claim any row in 0..@side { @value(row, column) == 0 }

  @column_cuts[column] += smallest(List.filled_by(@side, row => @value(row, column)))
}

fn smallest(values: [Int]) -> Int { values.min() else panic("a worksheet has at least one cell") }

pub fn Worksheet.set_pairs(edit self, take pairs: Plan) {
  proved require @is_on_zeros(pairs)
  proved require every column in 0..@side {
    if @is_paired(column) { pairs.couriers[column] is not none }
  }

  @pairs = pairs
}

// Each pair has just one line through it, and no column has a line unless it's paired.
pub spec fn Worksheet.is_covered_by(self, lines: Lines) -> Bool {
  lines.rows.size == @side and lines.columns.size == @side and every column in 0..@side {
    lines.columns[column] == (@pairs.couriers[column] is some(row) and not lines.rows[row])
  }
}

// Subtracts the amount from each cell that the lines miss, and adds it wherever two of them cross.
pub fn Worksheet.adjust(edit self, lines: Lines, amount: Int) {
  proved require not @is_finished() and @is_covered_by(lines) and amount >= 0
  proved require every row in 0..@side {
    every column in 0..@side {
      if lines.miss(row, column) { amount <= @value(row, column) }
    }
  }

  claim @times == old @times and @side == old @side and @pairs == old @pairs
  claim every row in 0..@side {
    every column in 0..@side {
      @value(row, column) - old @value(row, column)
        == match (lines.rows[row], lines.columns[column]) {
          (false, false) => -amount
          (true, true) => amount
          else => 0
        }
    }
  }

  for row, edit cut in @row_cuts {
    if not lines.rows[row] { cut += amount }
  }

  for column, edit cut in @column_cuts {
    if lines.columns[column] { cut -= amount }
  }
}

// Returns the pairs that can really be dispatched, without the stand-ins and the crossed-out cells.
pub fn Worksheet.real_pairs(self) -> Plan {
  claim @has_real_pairs(result)

  var plan = Plan.empty(@times.orders)
  for order in 0..@times.orders {
    if @real_courier(order) is some(courier) { plan.assign(courier, order) }
  }

  plan
}

pub spec fn Worksheet.has_real_pairs(self, plan: Plan) -> Bool {
  plan.couriers.size == @times.orders
    and every order in 0..@times.orders { plan.couriers[order] == @real_courier(order) }
}

pub fn Worksheet.real_courier(self, column: Size) -> Size? {
  row = try @pairs.couriers[column]
  if @times.allows(row, column) { row } else { none }
}
