// The best plan that the page shows: of those that tie, the one that's closest to a baseline.
import ./hungarian { Solution, read_off, solve, work_through }
import ./plan { Plan, is_allowed, is_best, total_minutes }
import ./times { Minutes, Times }
import ./working { Working, is_working_of }
import ./worksheet { Worksheet }

// Of the best plans, this picks one that changes the fewest customers' couriers from the
// baseline, if there is one.
pub fn solve_closest(times: Times, baseline: read Plan?) -> Solution {
  claim is_best(times, result.plan) and result.ends_on_plan()
  claim is_working_of(times, result.steps)
  claim terminates
  claim never panics

  var sheet = Worksheet(times)
  var working = Working(sheet)
  work_through(edit sheet, edit working)
  if baseline is some(plan) and break_tie(edit sheet, plan) { working.record(:break_tie, sheet) }
  read_off(sheet, working)
}

// Marks never change how many the best plan serves, or its total.
pub proof fn marks_cost_nothing(times: Times, real: Plan?) {
  spec marked = solve_closest(times, real).plan
  spec unmarked = solve_closest(times, none).plan
  claim marked.served() == unmarked.served()
  claim total_minutes(times, marked.couriers) == total_minutes(times, unmarked.couriers)
}

// Every full set of zeros is as good as any other, so finding the one with the fewest changes is
// just another table for the same method. Returns whether the pairs changed.
fn break_tie(edit sheet: Worksheet, baseline: Plan) -> Bool {
  proved require sheet.is_finished()
  claim sheet.is_finished() and sheet.times == old sheet.times
  claim sheet.row_cuts == old sheet.row_cuts and sheet.column_cuts == old sheet.column_cuts
  claim result == (sheet.pairs != old sheet.pairs)

  changes = table_of_changes(sheet, baseline)
  closest = solve(changes).plan
  if closest.total(changes) == sheet.pairs.total(changes) { return false }

  // The present pairs fill every column, so the best plan for `changes` does too.
  prove is_allowed(changes, sheet.pairs)
  sheet.set_pairs(closest)
  true
}

fn table_of_changes(sheet: Worksheet, baseline: Plan) -> Times {
  claim result.couriers == sheet.side and result.orders == sheet.side
  claim every row in 0..sheet.side {
    every column in 0..sheet.side {
      (result.rows[row][column] is not none) == (sheet.value(row, column) == 0)
    }
  }

  rows = List.filled_by(
    sheet.side,
    row => List.filled_by(sheet.side, column => change_at(sheet, baseline, row, column)),
  )
  Times { couriers: sheet.side, orders: sheet.side, rows }
}

// Returns 1 if this zero gives its order something other than the baseline does, and none if it
// isn't a zero.
fn change_at(sheet: Worksheet, baseline: Plan, row: Size, column: Size) -> Minutes? {
  if sheet.value(row, column) != 0 { return none }
  if column >= baseline.couriers.size { return 0 }
  courier = if sheet.times.allows(row, column) { some(row) } else { none }
  if courier == baseline.couriers[column] { 0 } else { 1 }
}
