// Why an order did or didn't get its nearest courier, found by trying the alternative.
//
// A `baseline` is the plan that others are compared with: the best plan, or the real dispatch.
import ./forcing { is_unbeaten_with, is_best_with, solve_forced, with_pair }
import ./plan { Plan, is_allowed, is_as_good, is_best, total_minutes }
import ./times { Minutes, Pair, Times }

// How much worse a rival plan is than the baseline: the orders that it loses, and the minutes that
// it adds. The minutes can be negative if it serves fewer. Either can be if the baseline is the
// real dispatch, which a rival may beat.
pub data Loss { orders: Int, minutes: Int }
pub Loss is Ordered

pub const no_loss = Loss { orders: 0, minutes: 0 }

// The rival serves this many orders fewer, and its cells in the table add up to this much more.
pub spec fn Loss.is_between(self, times: Times, baseline: Plan, rival: Plan) -> Bool {
  rival.served() + @orders == baseline.served()
    and total_minutes(times, baseline.couriers) + @minutes == total_minutes(times, rival.couriers)
}

pub fn loss_of(times: Times, baseline: Plan, rival: Plan) -> Loss {
  claim result.is_between(times, baseline, rival)

  // The page never has to show a plan that beats the one that it calls best.
  claim if is_best(times, baseline) and is_allowed(times, rival) {
    result.orders > 0 or (result.orders == 0 and result.minutes >= 0)
  }

  Loss {
    orders: Int(baseline.served()) - rival.served(),
    minutes: rival.total(times) - baseline.total(times),
  }
}

// The best that can be done if the pair is forced.
pub data WhatIf { pair: Pair, plan: Plan, loss: Loss }

pub fn what_if(times: Times, baseline: Plan, pair: Pair) -> WhatIf {
  require times.allows(pair.courier, pair.order)
  claim result.pair == pair and is_best_with(times, pair, result.plan)
  claim result.loss.is_between(times, baseline, result.plan)

  plan = solve_forced(times, pair, baseline).plan
  WhatIf { pair, loss: loss_of(times, baseline, plan), plan }
}

pub type Reason = unreachable | got_nearest | passed_over(WhatIf)

// Of several couriers who are equally near, this tries the one who'd be easiest to send. A tie
// between couriers goes to the one who's listed first, unless `stays_close` asks for the fewest
// changes from the baseline.
pub fn reason_for(times: Times, baseline: Plan, order: Size, stays_close: Bool = false) -> Reason {
  claim match result {
    :unreachable => shortest_wait(times, order) is none
    :got_nearest =>
      baseline.wait(times, order) is some(wait) and shortest_wait(times, order) == wait
    :passed_over(other) => other.pair.order == order
      and times.minutes(other.pair.courier, order) == shortest_wait(times, order)
      and baseline.wait(times, order) != shortest_wait(times, order)
      and is_best_with(times, other.pair, other.plan)
      and other.loss.is_between(times, baseline, other.plan)
  }

  // The cost is never overstated: no plan that sends any of the nearest couriers does better.
  claim if result is :passed_over(other) {
    every rival: Plan {
      if is_allowed(times, rival) and rival.wait(times, order) == shortest_wait(times, order) {
        is_as_good(times, other.plan, rival)
      }
    }
  }

  shortest = shortest_wait(times, order) else return :unreachable
  if baseline.wait(times, order) == shortest { return :got_nearest }
  :passed_over(easiest_to_send(times, baseline, order, shortest, stays_close))
}

// Of the couriers who are this many minutes from the order, tries the one who costs least to send.
fn easiest_to_send(
  times: Times,
  baseline: Plan,
  order: Size,
  minutes: Minutes,
  stays_close: Bool,
) -> WhatIf {
  claim result.pair.order == order and times.minutes(result.pair.courier, order) == minutes
  claim is_best_with(times, result.pair, result.plan)
    and result.loss.is_between(times, baseline, result.plan)
  claim every courier in 0..times.couriers {
    if times.minutes(courier, order) == minutes {
      is_unbeaten_with(times, Pair { courier, order }, result.plan)
    }
  }

  var easiest: WhatIf? = none
  for courier in 0..times.couriers {
    invariant if easiest is some(found) {
      found.pair.order == order
        and times.minutes(found.pair.courier, order) == minutes
        and is_best_with(times, found.pair, found.plan)
        and found.loss.is_between(times, baseline, found.plan)
    }

    invariant every earlier in 0..courier {
      if times.minutes(earlier, order) == minutes {
        easiest is some(found)
          and is_unbeaten_with(times, Pair { courier: earlier, order }, found.plan)
      }
    }

    if times.minutes(courier, order) != minutes { continue }
    tried = what_if(times, baseline, Pair { courier, order })
    if easiest is some(found) and found.loss <= tried.loss {
      is_closer = tried.plan.changes_from(baseline) < found.plan.changes_from(baseline)
      if not (stays_close and found.loss == tried.loss and is_closer) { continue }
    }

    easiest = tried
  }

  easiest else panic("the shortest wait is some courier's")
}

// A customer never waits longer, or goes without, while a nearer courier stands idle.
pub proof fn nearer_courier_is_busy(times: Times, best: Plan, pair: Pair) {
  require is_best(times, best) and times.allows(pair.courier, pair.order)
  require if best.wait(times, pair.order) is some(wait) {
    times.minutes(pair.courier, pair.order) is some(minutes) and minutes < wait
  }

  claim best.is_busy(pair.courier)

  // Otherwise, sending them would make a better plan.
  if not best.is_busy(pair.courier) {
    better = with_pair(best, pair)
    saved = (best.wait(times, pair.order) else 0) - (times.minutes(pair.courier, pair.order) else 0)
    prove every orders in 0..=times.orders {
      total_minutes(times, best.couriers[..orders])
          - total_minutes(times, better.couriers[..orders])
        == if orders > pair.order { saved } else { 0 }
    }

    prove is_allowed(times, better) and not is_as_good(times, best, better)
  }
}

// Returns the nearest courier's minutes, or none if every pairing for the order is crossed out.
pub fn shortest_wait(times: Times, order: Size) -> Minutes? {
  require order < times.orders
  claim result is none
    or any courier in 0..times.couriers { times.minutes(courier, order) == result }
  claim every row in times.rows {
    if row[order] is some(minutes) { result is some(shortest) and shortest <= minutes }
  }

  times.rows.filter_map(row => row[order]).min()
}

// Returns the order with most to complain of: one that could have been served and wasn't, or else
// the one that waits longest beyond its nearest courier's time.
pub fn most_aggrieved(times: Times, baseline: Plan) -> Size {
  List.filled_by(times.orders, order => order).min_by(order => -grievance(times, baseline, order))
    else panic("a table has at least one order")
}

fn grievance(times: Times, baseline: Plan, order: Size) -> Int {
  shortest = shortest_wait(times, order) else return 0
  wait = baseline.wait(times, order) else return Int.max_value()
  wait - shortest
}
