// What happens if one courier has to take one order.
import ./closest { solve_closest }
import ./hungarian { Solution }
import ./plan { Plan, is_allowed, is_as_good, is_best, total_minutes }
import ./times { Pair, Times }
import ./working { is_working_of }

// The plan has the pair, and no plan that also has it is better.
pub spec fn is_best_with(times: Times, pair: Pair, plan: Plan) -> Bool {
  is_allowed(times, plan) and plan.has(pair) and is_unbeaten_with(times, pair, plan)
}

pub spec fn is_unbeaten_with(times: Times, pair: Pair, plan: Plan) -> Bool {
  every rival: Plan {
    if is_allowed(times, rival) and rival.has(pair) { is_as_good(times, plan, rival) }
  }
}

// If several plans tie, this picks the one that's most like the baseline. Otherwise someone might
// be shown waiting longer for a reason that has nothing to do with the forced pair.
pub fn solve_forced(times: Times, pair: Pair, baseline: Plan) -> Solution {
  require times.allows(pair.courier, pair.order)
  claim is_best_with(times, pair, result.plan) and result.ends_on_plan()
  claim result.plan.couriers[pair.order] == pair.courier

  // The replay starts from the same table, with the rest of the pair's row and column crossed out.
  claim result.steps.first() is some(first)
    and lacks_rivals(times, pair, first.sheet.times)
    and is_working_of(first.sheet.times, result.steps)
  claim terminates
  claim never panics

  narrowed = without_rivals(times, pair)
  solution = solve_closest(narrowed, baseline)
  proof crossing_out_forces(times, pair, narrowed, solution.plan)
  solution
}

// Whether a cell shares the pair's courier or its order, but not both.
fn is_rival(pair: Pair, courier: Size, order: Size) -> Bool {
  (courier == pair.courier) != (order == pair.order)
}

fn without_rivals(times: Times, pair: Pair) -> Times {
  claim lacks_rivals(times, pair, result)

  rows = List.filled_by(times.couriers, courier => List.filled_by(times.orders, order => {
    if is_rival(pair, courier, order) { none } else { times.rows[courier][order] }
  }))

  Times { ..times, rows }
}

spec fn lacks_rivals(times: Times, pair: Pair, narrowed: Times) -> Bool {
  narrowed.couriers == times.couriers
    and narrowed.orders == times.orders
    and every courier in 0..times.couriers {
      every order in 0..times.orders {
        narrowed.rows[courier][order] == match (courier == pair.courier, order == pair.order) {
          (true, false) | (false, true) => none
          else => times.rows[courier][order]
        }
      }
    }
}

pub spec fn with_pair(plan: Plan, pair: Pair) -> Plan {
  require pair.order < plan.couriers.size and not plan.is_busy(pair.courier)

  var fuller = plan
  fuller.assign(pair.courier, pair.order)
  fuller
}

proof fn crossing_out_forces(times: Times, pair: Pair, narrowed: Times, plan: Plan) {
  require times.allows(pair.courier, pair.order) and lacks_rivals(times, pair, narrowed)
  require is_best(narrowed, plan)
  claim is_best_with(times, pair, plan)

  // Nothing else can use the pair's courier or order, so leaving it out would serve one fewer.
  if not plan.has(pair) {
    fuller = with_pair(plan, pair)
    prove is_allowed(narrowed, fuller) and fuller.served() > plan.served()
  }

  prove every rival: Plan {
    if is_allowed(times, rival) and rival.has(pair) {
      is_allowed(narrowed, rival)
        and total_minutes(narrowed, rival.couriers) == total_minutes(times, rival.couriers)
    }
  }
}
