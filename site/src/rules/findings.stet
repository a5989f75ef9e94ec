// Whether the best plans give a customer a nearest courier, and whether they all do better for that
// customer than the real dispatch did. Neither depends on which best plan the page shows.
import ./hungarian { solve }
import ./plan { Plan, is_allowed, is_as_good, is_best, total_minutes }
import ./reasons { loss_of, no_loss, reason_for, shortest_wait }
import ./times { Times, max_minutes }

pub type Finding = every_best_plan | some_best_plans | no_best_plan

// The order is served, and nobody who could take it is nearer than the courier who does.
spec fn gives_nearest(times: Times, plan: Plan, order: Size) -> Bool {
  plan.wait(times, order) is some(wait) and every row in times.rows {
    if row[order] is some(minutes) { wait <= minutes }
  }
}

pub spec fn Finding.is_true_of(self, times: Times, order: Size) -> Bool {
  match self {
    :every_best_plan => every plan: Plan {
      if is_best(times, plan) { gives_nearest(times, plan, order) }
    }
    :some_best_plans => (any plan: Plan {
      is_best(times, plan) and gives_nearest(times, plan, order)
    })
      and any plan: Plan {
        is_best(times, plan) and not gives_nearest(times, plan, order)
      }
    :no_best_plan => every plan: Plan {
      if is_best(times, plan) { not gives_nearest(times, plan, order) }
    }
  }
}

// One best plan shows one of the two outcomes, so this looks for an equally good plan with the
// other.
pub fn finding_for(times: Times, order: Size) -> Finding {
  require order < times.orders
  claim result.is_true_of(times, order)

  shortest = shortest_wait(times, order) else return :no_best_plan
  best = solve(times).plan
  if reason_for(times, best, order) is :passed_over(other) {
    return if other.loss == no_loss { :some_best_plans } else { :no_best_plan }
  }

  farther = best_not_within(times, order, shortest)
  if loss_of(times, best, farther) == no_loss { :some_best_plans } else { :every_best_plan }
}

// Every best plan serves the order, and sooner than the real dispatch did, if that served it at
// all.
pub spec fn is_let_down(times: Times, real: Plan, order: Size) -> Bool {
  every plan: Plan {
    if is_best(times, plan) {
      plan.wait(times, order) is some(wait)
        and if real.wait(times, order) is some(waited) { wait < waited }
    }
  }
}

pub type Letdown = late | unserved

// Returns how the customer was let down, or none if some best plan does no better for them.
pub fn letdown_for(times: Times, real: Plan, order: Size) -> Letdown? {
  require order < times.orders
  claim (result is not none) == is_let_down(times, real, order)
  claim if result is some(letdown) { (letdown == :unserved) == (real.wait(times, order) is none) }

  waited = real.wait(times, order)
  no_better =
    best_not_within(times, order, if waited is some(minutes) { minutes - 1 } else { max_minutes })
  if loss_of(times, solve(times).plan, no_better) == no_loss { return none }
  if waited is none { :unserved } else { :late }
}

// Nobody is told that dispatch got it wrong if what it did was as good as any plan.
pub proof fn best_dispatch_is_never_blamed(times: Times, real: Plan, order: Size) {
  require order < times.orders and is_best(times, real)
  claim if reason_for(times, real, order, stays_close: true) returns reason
      and finding_for(times, order) returns finding {
    reason is not :passed_over(_) or finding != :every_best_plan
  }

  claim not is_let_down(times, real, order)
}

spec fn serves_within(times: Times, plan: Plan, order: Size, limit: Int) -> Bool {
  plan.wait(times, order) is some(wait) and wait <= limit
}

// Returns the best plan in which the order waits longer than the limit, or isn't served.
fn best_not_within(times: Times, order: Size, limit: Int) -> Plan {
  require order < times.orders
  claim is_allowed(times, result) and not serves_within(times, result, order, limit)
  claim every rival: Plan {
    if is_allowed(times, rival) and not serves_within(times, rival, order, limit) {
      is_as_good(times, result, rival)
    }
  }

  narrowed = without_couriers_within(times, order, limit)
  plan = solve(narrowed).plan

  // The narrowed table allows just those plans, at the same totals.
  prove every rival: Plan {
    if is_allowed(narrowed, rival) {
      total_minutes(narrowed, rival.couriers) == total_minutes(times, rival.couriers)
    }
  }

  plan
}

fn without_couriers_within(times: Times, order: Size, limit: Int) -> Times {
  claim result.couriers == times.couriers and result.orders == times.orders
  claim every courier, row in times.rows {
    every column, cell in row {
      result.rows[courier][column]
        == if column == order and cell is some(minutes) and minutes <= limit { none } else { cell }
    }
  }

  rows = List.filled_by(times.couriers, courier => List.filled_by(times.orders, column => {
    cell = times.rows[courier][column]
    if column == order and cell is some(minutes) and minutes <= limit { none } else { cell }
  }))

  Times { ..times, rows }
}
