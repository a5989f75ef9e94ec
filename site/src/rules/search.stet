// The search for one more pair.
//
// It starts from the rows that have no pair, and follows their zeros. If a zero's column is taken,
// then the row that has it could be freed, so the search goes on from that row too. The textbook's
// lines go through the rows that it hasn't reached, and the columns that it has.
import ./counting { as_many_busy_as_served, full_when_all_busy }
import ./plan { Plan }
import ./times { Pair }
import ./worksheet { Lines, Worksheet }

// For each row that's been reached, `freeing` has a reshuffle of the pairs that leaves it free.
pub type Search { pub readonly lines: Lines, freeing: List<Plan> }

pub spec fn Search.fits(self, sheet: Worksheet) -> Bool {
  sheet.is_covered_by(@lines)
    and @lines.count() == sheet.pairs.served()
    and @freeing.size == sheet.side
    and every row in 0..sheet.side {
      if @lines.rows[row] {
        sheet.pairs.is_busy(row)
      } else {
        not @freeing[row].is_busy(row)
          and is_reshuffle(sheet, @lines, @freeing[row])
          and frees_only(sheet.pairs, @freeing[row], row)
      }
    }
}

spec fn frees_only(before: Plan, after: Plan, freed: Size) -> Bool {
  every entry in before.couriers {
    if entry is some(row) { row == freed or after.is_busy(row) }
  }
}

// Only the rows and columns that have been reached are paired differently, and only on zeros.
spec fn is_reshuffle(sheet: Worksheet, lines: Lines, pairs: Plan) -> Bool {
  pairs.couriers.size == sheet.side and every column in 0..sheet.side {
    if lines.columns[column] {
      pairs.couriers[column] is some(row)
        and row < sheet.side
        and not lines.rows[row]
        and sheet.value(row, column) == 0
    } else {
      pairs.couriers[column] == sheet.pairs.couriers[column]
    }
  }
}

pub fn Search.new(sheet: Worksheet) -> Search {
  claim result.fits(sheet)

  rows = List.filled_by(sheet.side, row => sheet.pairs.is_busy(row))
  proof as_many_busy_as_served(sheet.pairs, rows)
  lines = Lines { rows, columns: List.filled(sheet.side, false) }
  Search { lines, freeing: List.filled(sheet.side, sheet.pairs) }
}

// Returns the smallest cell that the lines miss.
pub fn Search.smallest_missed(self, sheet: Worksheet) -> Pair {
  proved require @fits(sheet) and not sheet.is_finished()
  claim result.courier < sheet.side and result.order < sheet.side
  claim @lines.miss(result.courier, result.order)
  claim every row in 0..sheet.side {
    every column in 0..sheet.side {
      if @lines.miss(row, column) {
        sheet.value(result.courier, result.order) <= sheet.value(row, column)
      }
    }
  }

  // Some column is free, so some row is too.
  proof full_when_all_busy(sheet.pairs)
  missed = sheet.cells().filter(cell => @lines.miss(cell.courier, cell.order))
  prove every courier in 0..sheet.side {
    every order in 0..sheet.side {
      missed.has(Pair { courier, order }) == @lines.miss(courier, order)
    }
  }

  missed.min_by(cell => preference(sheet, cell))
    else panic("the lines miss the cell where a free row meets a free column")
}

// Of equal cells, one whose column and row are free goes first, so no pair is broken needlessly.
fn preference(sheet: Worksheet, cell: Pair) -> (Int, Bool, Bool) {
  (row, column) = (cell.courier, cell.order)
  (sheet.value(row, column), sheet.is_paired(column), sheet.pairs.is_busy(row))
}

// Returns the pairs as they'd be if this zero were one of them.
pub fn Search.pairs_with(self, sheet: Worksheet, zero: Pair) -> Plan {
  proved require @fits(sheet) and @is_missed_zero(sheet, zero)
  claim every column, entry in sheet.pairs.couriers {
    if entry is some(row) { column == zero.order or result.is_busy(row) }
  }

  var pairs = @freeing[zero.courier]
  pairs.assign(zero.courier, zero.order)
  pairs
}

// Follows a zero into a column that's taken, and so reaches the row that holds it.
pub fn Search.follow(edit self, sheet: Worksheet, zero: Pair, holder: Size) {
  proved require @fits(sheet) and @is_missed_zero(sheet, zero)
  proved require sheet.pairs.couriers[zero.order] == holder
  claim @fits(sheet)
  claim @lines.columns == old @lines.columns.with_item_at(zero.order, true)

  @freeing[holder] = @pairs_with(sheet, zero)
  @lines.rows[holder] = false
  @lines.columns[zero.order] = true
}

pub spec fn Search.is_missed_zero(self, sheet: Worksheet, cell: Pair) -> Bool {
  cell.courier < sheet.side
    and cell.order < sheet.side
    and @lines.miss(cell.courier, cell.order)
    and sheet.value(cell.courier, cell.order) == 0
}
