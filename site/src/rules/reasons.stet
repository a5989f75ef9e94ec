// Why an order did or didn't get its nearest courier, found by trying the alternative.
import ./forcing { is_best_with, solve_forced }
import ./plan { Plan, is_allowed, is_best }
import ./times { Minutes, Pair, Times }

// How much worse one plan is than another. The minutes can be negative if fewer orders are served.
pub data Loss { orders: Int, minutes: Int }
pub Loss is Ordered

pub const no_loss = Loss { orders: 0, minutes: 0 }

pub fn loss_of(times: Times, best: Plan, rival: Plan) -> Loss {
  // The page never has to show a plan that beats the one that it calls best.
  claim if is_best(times, best) and is_allowed(times, rival) {
    result.orders > 0 or (result.orders == 0 and result.minutes >= 0)
  }

  Loss {
    orders: Int(best.served()) - rival.served(),
    minutes: rival.total(times) - best.total(times),
  }
}

// The best that can be done if the pair is forced.
pub data WhatIf { pair: Pair, plan: Plan, loss: Loss }

pub fn what_if(times: Times, best: Plan, pair: Pair) -> WhatIf {
  require times.allows(pair.courier, pair.order)
  claim result.pair == pair and is_best_with(times, pair, result.plan)

  plan = solve_forced(times, pair, best).plan
  WhatIf { pair, loss: loss_of(times, best, plan), plan }
}

pub type Reason = unreachable | got_nearest | passed_over(WhatIf)

// Of several couriers who are equally near, this tries the one who'd be easiest to send.
pub fn reason_for(times: Times, best: Plan, order: Size) -> Reason {
  claim match result {
    :unreachable => shortest_wait(times, order) is none
    :got_nearest => best.wait(times, order) is some(wait) and shortest_wait(times, order) == wait
    :passed_over(other) => other.pair.order == order
      and times.minutes(other.pair.courier, order) == shortest_wait(times, order)
      and best.wait(times, order) != shortest_wait(times, order)
      and is_best_with(times, other.pair, other.plan)
  }

  shortest = shortest_wait(times, order) else return :unreachable
  if best.wait(times, order) == shortest { return :got_nearest }
  easiest = List
      .filled_by(times.couriers, courier => Pair { courier, order })
      .filter(pair => times.minutes(pair.courier, order) == shortest)
      .min_by(pair => what_if(times, best, pair).loss)
    else panic("the shortest wait is some courier's")
  :passed_over(what_if(times, best, easiest))
}

// Returns the nearest courier's minutes, or none if every pairing for the order is crossed out.
pub fn shortest_wait(times: Times, order: Size) -> Minutes? {
  require order < times.orders
  claim result is none
    or any courier in 0..times.couriers { times.minutes(courier, order) == result }
  claim every row in times.rows {
    if row[order] is some(minutes) { result is some(shortest) and shortest <= minutes }
  }

  times.rows.filter_map(row => row[order]).min()
}

// Returns the order with most to complain of: one that could have been served and wasn't, or else
// the one that waits longest beyond its nearest courier's time.
pub fn most_aggrieved(times: Times, best: Plan) -> Size {
  List.filled_by(times.orders, order => order).min_by(order => -grievance(times, best, order))
    else panic("a table has at least one order")
}

fn grievance(times: Times, best: Plan, order: Size) -> Int {
  shortest = shortest_wait(times, order) else return 0
  wait = best.wait(times, order) else return Int.max_value()
  wait - shortest
}
