// Whether the best plans give a customer a nearest courier. That depends on the times alone, and
// not on the marks or on which best plan the page shows.
import ./hungarian { solve }
import ./plan { Plan, is_allowed, is_as_good, is_best, total_minutes }
import ./reasons { loss_of, no_loss, reason_for, shortest_wait }
import ./times { Times }

pub type Finding = every_best_plan | some_best_plans | no_best_plan

// The order is served, and nobody who could take it is nearer than the courier who does.
spec fn gives_nearest(times: Times, plan: Plan, order: Size) -> Bool {
  plan.wait(times, order) is some(wait) and every row in times.rows {
    if row[order] is some(minutes) { wait <= minutes }
  }
}

pub spec fn Finding.is_true_of(self, times: Times, order: Size) -> Bool {
  match self {
    :every_best_plan => every plan: Plan {
      if is_best(times, plan) { gives_nearest(times, plan, order) }
    }
    :some_best_plans => (any plan: Plan {
      is_best(times, plan) and gives_nearest(times, plan, order)
    })
      and any plan: Plan {
        is_best(times, plan) and not gives_nearest(times, plan, order)
      }
    :no_best_plan => every plan: Plan {
      if is_best(times, plan) { not gives_nearest(times, plan, order) }
    }
  }
}

// One best plan shows one of the two outcomes, so this looks for an equally good plan with the
// other.
pub fn finding_for(times: Times, order: Size) -> Finding {
  require order < times.orders
  claim result.is_true_of(times, order)

  best = solve(times).plan
  match reason_for(times, best, order) {
    :unreachable => :no_best_plan
    :passed_over(other) => if other.loss == no_loss { :some_best_plans } else { :no_best_plan }
    :got_nearest => {
      other = best_without_nearest(times, order)
      if loss_of(times, best, other) == no_loss { :some_best_plans } else { :every_best_plan }
    }
  }
}

// Every best plan serves the order, and sooner than the real dispatch did, if that served it at all.
pub spec fn is_let_down(times: Times, real: Plan, order: Size) -> Bool {
  every plan: Plan {
    if is_best(times, plan) {
      plan.wait(times, order) is some(wait)
        and if real.wait(times, order) is some(waited) { wait < waited }
    }
  }
}

// Nobody is told that dispatch got it wrong if what it did was as good as any plan.
pub proof fn best_dispatch_is_never_blamed(times: Times, real: Plan, order: Size) {
  require order < times.orders and is_best(times, real)
  claim if reason_for(times, real, order, stays_close: true) returns reason
      and finding_for(times, order) returns finding {
    reason is not :passed_over(_) or finding != :every_best_plan
  }
}

// Returns the best plan in which the order gets a farther courier, or nobody.
fn best_without_nearest(times: Times, order: Size) -> Plan {
  require order < times.orders
  claim is_allowed(times, result) and not gives_nearest(times, result, order)
  claim every rival: Plan {
    if is_allowed(times, rival) and not gives_nearest(times, rival, order) {
      is_as_good(times, result, rival)
    }
  }

  narrowed = without_nearest(times, order)
  plan = solve(narrowed).plan

  // The narrowed table allows just the plans that don't send a nearest courier, at the same totals.
  prove every rival: Plan {
    if is_allowed(narrowed, rival) {
      total_minutes(narrowed, rival.couriers) == total_minutes(times, rival.couriers)
    }
  }

  plan
}

fn without_nearest(times: Times, order: Size) -> Times {
  require order < times.orders
  claim result.couriers == times.couriers and result.orders == times.orders
  claim every courier, row in times.rows {
    every column, minutes in row {
      result.rows[courier][column]
        == if column == order and minutes == shortest_wait(times, order) { none } else { minutes }
    }
  }

  shortest = shortest_wait(times, order)
  rows = List.filled_by(times.couriers, courier => List.filled_by(times.orders, column => {
    minutes = times.rows[courier][column]
    if column == order and minutes == shortest { none } else { minutes }
  }))

  Times { ..times, rows }
}
