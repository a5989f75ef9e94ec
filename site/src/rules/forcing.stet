// What happens if one courier has to take one order, and which plan to use when several tie.
import ./hungarian { Solution, read_off, solve, work_through }
import ./plan { Plan, is_allowed, is_as_good, is_best, total_minutes }
import ./times { Minutes, Pair, Times }
import ./working { Working, is_working_of }
import ./worksheet { Worksheet }

// The plan has the pair, and no plan that also has it is better.
pub spec fn is_best_with(times: Times, pair: Pair, plan: Plan) -> Bool {
  is_allowed(times, plan) and plan.has(pair) and is_unbeaten_with(times, pair, plan)
}

pub spec fn is_unbeaten_with(times: Times, pair: Pair, plan: Plan) -> Bool {
  every rival: Plan {
    if is_allowed(times, rival) and rival.has(pair) { is_as_good(times, plan, rival) }
  }
}

// If several plans tie, this picks the one that's most like the baseline. Otherwise someone might
// be shown waiting longer for a reason that has nothing to do with the forced pair.
pub fn solve_forced(times: Times, pair: Pair, baseline: Plan) -> Solution {
  require times.allows(pair.courier, pair.order)
  claim is_best_with(times, pair, result.plan) and result.ends_on_plan()
  claim result.plan.couriers[pair.order] == pair.courier

  // The replay starts from the same table, with the rest of the pair's row and column crossed out.
  claim result.steps.first() is some(first)
    and lacks_rivals(times, pair, first.sheet.times)
    and is_working_of(first.sheet.times, result.steps)
  claim terminates
  claim never panics

  narrowed = without_rivals(times, pair)
  solution = solve_closest(narrowed, baseline)
  proof crossing_out_forces(times, pair, narrowed, solution.plan)
  solution
}

// Of the best plans, this picks one that changes the fewest customers' couriers from the
// baseline, if there is one.
pub fn solve_closest(times: Times, baseline: read Plan?) -> Solution {
  claim is_best(times, result.plan) and result.ends_on_plan()
  claim is_working_of(times, result.steps)
  claim terminates
  claim never panics

  var sheet = Worksheet(times)
  var working = Working(sheet)
  work_through(edit sheet, edit working)
  if baseline is some(plan) and break_tie(edit sheet, plan) { working.record(:break_tie, sheet) }
  read_off(sheet, working)
}

// Marks never change how many the best plan serves, or its total.
pub proof fn marks_cost_nothing(times: Times, real: Plan?) {
  spec marked = solve_closest(times, real).plan
  spec unmarked = solve_closest(times, none).plan
  claim marked.served() == unmarked.served()
  claim total_minutes(times, marked.couriers) == total_minutes(times, unmarked.couriers)
}

// Whether a cell shares the pair's courier or its order, but not both.
fn is_rival(pair: Pair, courier: Size, order: Size) -> Bool {
  (courier == pair.courier) != (order == pair.order)
}

fn without_rivals(times: Times, pair: Pair) -> Times {
  claim lacks_rivals(times, pair, result)

  rows = List.filled_by(times.couriers, courier => List.filled_by(times.orders, order => {
    if is_rival(pair, courier, order) { none } else { times.rows[courier][order] }
  }))

  Times { ..times, rows }
}

spec fn lacks_rivals(times: Times, pair: Pair, narrowed: Times) -> Bool {
  narrowed.couriers == times.couriers
    and narrowed.orders == times.orders
    and every courier in 0..times.couriers {
      every order in 0..times.orders {
        narrowed.rows[courier][order] == match (courier == pair.courier, order == pair.order) {
          (true, false) | (false, true) => none
          else => times.rows[courier][order]
        }
      }
    }
}

// Every full set of zeros is as good as any other, so finding the one with the fewest changes is
// just another table for the same method. Returns whether the pairs changed.
fn break_tie(edit sheet: Worksheet, baseline: Plan) -> Bool {
  proved require sheet.is_finished()
  claim sheet.is_finished() and sheet.times == old sheet.times
  claim sheet.row_cuts == old sheet.row_cuts and sheet.column_cuts == old sheet.column_cuts
  claim result == (sheet.pairs != old sheet.pairs)

  changes = table_of_changes(sheet, baseline)
  closest = solve(changes).plan
  if closest.total(changes) == sheet.pairs.total(changes) { return false }

  // The present pairs fill every column, so the best plan for `changes` does too.
  prove is_allowed(changes, sheet.pairs)
  sheet.set_pairs(closest)
  true
}

fn table_of_changes(sheet: Worksheet, baseline: Plan) -> Times {
  claim result.couriers == sheet.side and result.orders == sheet.side
  claim every row in 0..sheet.side {
    every column in 0..sheet.side {
      (result.rows[row][column] is not none) == (sheet.value(row, column) == 0)
    }
  }

  rows = List.filled_by(
    sheet.side,
    row => List.filled_by(sheet.side, column => change_at(sheet, baseline, row, column)),
  )
  Times { couriers: sheet.side, orders: sheet.side, rows }
}

// Returns 1 if this zero gives its order something other than the baseline does, and none if it
// isn't a zero.
fn change_at(sheet: Worksheet, baseline: Plan, row: Size, column: Size) -> Minutes? {
  if sheet.value(row, column) != 0 { return none }
  if column >= baseline.couriers.size { return 0 }
  courier = if sheet.times.allows(row, column) { some(row) } else { none }
  if courier == baseline.couriers[column] { 0 } else { 1 }
}

pub spec fn with_pair(plan: Plan, pair: Pair) -> Plan {
  require pair.order < plan.couriers.size and not plan.is_busy(pair.courier)

  var fuller = plan
  fuller.assign(pair.courier, pair.order)
  fuller
}

proof fn crossing_out_forces(times: Times, pair: Pair, narrowed: Times, plan: Plan) {
  require times.allows(pair.courier, pair.order) and lacks_rivals(times, pair, narrowed)
  require is_best(narrowed, plan)
  claim is_best_with(times, pair, plan)

  // Nothing else can use the pair's courier or order, so leaving it out would serve one fewer.
  if not plan.has(pair) {
    fuller = with_pair(plan, pair)
    prove is_allowed(narrowed, fuller) and fuller.served() > plan.served()
  }

  prove every rival: Plan {
    if is_allowed(times, rival) and rival.has(pair) {
      is_allowed(narrowed, rival)
        and total_minutes(narrowed, rival.couriers) == total_minutes(times, rival.couriers)
    }
  }
}
