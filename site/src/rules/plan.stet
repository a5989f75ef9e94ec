// Who takes each order, and what makes one plan better than another.
import ./times { Minutes, Pair, Times }

// Each order has a courier, or none if it isn't served.
pub type Plan { pub readonly couriers: List<Size?> }
  // No courier gets two orders.
  claim every a in 0..@couriers.size {
    every b in 0..@couriers.size {
      a == b or @couriers[a] is none or @couriers[a] != @couriers[b]
    }
  }

pub fn Plan.empty(orders: Size) -> Plan { Plan { couriers: List.filled(orders, none) } }

pub fn Plan.has(self, pair: Pair) -> Bool {
  pair.order < @couriers.size and @couriers[pair.order] == pair.courier
}

pub fn Plan.is_busy(self, courier: Size) -> Bool { @couriers.has(courier) }

// Returns the pairs, from the first order to the last.
pub fn Plan.list(self) -> List<Pair> {
  var pairs = List<Pair>()
  for order, entry in @couriers {
    if entry is some(courier) { pairs.push(Pair { courier, order }) }
  }

  pairs
}

// Whoever had the order before is free again.
pub fn Plan.assign(edit self, courier: Size, order: Size) {
  proved require order < @couriers.size and not @is_busy(courier)

  @couriers[order] = courier
}

// How long an order's customer waits, or none if they aren't served.
pub fn Plan.wait(self, times: Times, order: Size) -> Minutes? {
  claim if is_allowed(times, self) {
    result == if @couriers[order] is some(courier) { times.rows[courier][order] } else { none }
  }

  times.minutes(try @couriers[order], order)
}

pub fn Plan.served(self) -> Size {
  claim result == @couriers.size - @couriers.count(courier => courier is none)

  @couriers.count(courier => courier is not none)
}

// How many customers have another courier. Becoming served or unserved counts too.
pub fn Plan.changes_from(self, other: Plan) -> Size {
  List
    .filled_by(@couriers.size, order => order)
    .count(order => @couriers.get(order) != other.couriers.get(order))
}

pub fn Plan.total(self, times: Times) -> Int {
  claim result == total_minutes(times, @couriers)

  var total = 0
  for order in 0..@couriers.size {
    if @wait(times, order) is some(minutes) { total += minutes }
  }

  total
}

// The sum of the table's own cells, for the pairings that are used.
pub spec fn total_minutes(times: Times, couriers: [Size?]) -> Int {
  if couriers.is_empty() { return 0 }
  last = couriers.size - 1
  earlier = total_minutes(times, couriers[..last])
  courier = couriers[last] else return earlier
  if courier >= times.couriers or last >= times.orders { return earlier }
  earlier + (times.rows[courier][last] else 0)
}

// The plan is for this table's orders and couriers, and uses no crossed-out pairing.
pub spec fn is_allowed(times: Times, plan: Plan) -> Bool {
  plan.couriers.size == times.orders and every order in 0..times.orders {
    if plan.couriers[order] is some(courier) {
      courier < times.couriers and times.rows[courier][order] is not none
    }
  }
}

// The plan serves more orders than its rival, or as many in no more minutes.
pub spec fn is_as_good(times: Times, plan: Plan, rival: Plan) -> Bool {
  plan.served() > rival.served()
    or (plan.served() == rival.served()
      and total_minutes(times, plan.couriers) <= total_minutes(times, rival.couriers))
}

// As many orders as possible are served, at the lowest total for that many.
pub spec fn is_best(times: Times, plan: Plan) -> Bool {
  is_allowed(times, plan) and every rival: Plan {
    if is_allowed(times, rival) { is_as_good(times, plan, rival) }
  }
}
