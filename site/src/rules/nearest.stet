// Nearest-first dispatch takes the orders from left to right, and gives each the nearest courier
// who's still free.
import ./plan { Plan, is_allowed }
import ./times { Minutes, Times }

pub fn nearest_first(times: Times) -> Plan {
  claim is_allowed(times, result)
  claim every order in 0..times.orders { had_first_pick(times, result, order) }
  claim never panics

  var plan = Plan.empty(times.orders)
  for order in 0..times.orders {
    if nearest_free(times, plan, order) is some(courier) { plan.assign(courier, order) }
  }

  plan
}

// Anyone who's nearer than the courier who was sent, or as near and listed before them, was taken
// by an earlier order. That leaves just one choice for each order.
spec fn had_first_pick(times: Times, plan: Plan, order: Size) -> Bool {
  every courier in 0..times.couriers {
    if times.rows[courier][order] is some(minutes) {
      (plan.couriers[order] is some(sent)
          and times.rows[sent][order] is some(wait)
          and (wait < minutes or (wait == minutes and sent <= courier)))
        or any earlier in 0..order { plan.couriers[earlier] == courier }
    }
  }
}

// Of two couriers who are as near as each other, the one who's listed first goes.
fn nearest_free(times: Times, plan: Plan, order: Size) -> Size? {
  claim if result is some(found) { times.allows(found, order) and not plan.is_busy(found) }
  claim every other in 0..times.couriers {
    if not plan.is_busy(other) and times.minutes(other, order) is some(minutes) {
      result is some(found)
        and times.minutes(found, order) is some(wait)
        and (wait < minutes or (wait == minutes and found <= other))
    }
  }

  var nearest: Size? = none, shortest: Minutes? = none
  for courier in 0..times.couriers {
    invariant if nearest is some(found) {
      shortest is not none and shortest == times.minutes(found, order) and not plan.is_busy(found)
    } else {
      shortest is none
    }

    minutes = times.minutes(courier, order)
    if not plan.is_busy(courier) and is_sooner(minutes, shortest) {
      (nearest, shortest) = (courier, minutes)
    }
  }

  nearest
}

// Any wait is sooner than never being served.
fn is_sooner(wait: Minutes?, other: Minutes?) -> Bool {
  minutes = wait else return false
  minutes < (other else return true)
}
