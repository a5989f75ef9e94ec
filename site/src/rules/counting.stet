// Lemmas that follow from no courier having two orders.
import ./plan { Plan }

// Adds up a weight for each served order's courier.
pub spec fn weight_used(weights: [Int], couriers: [Size?]) -> Int {
  if couriers.is_empty() { return 0 }
  last = couriers.size - 1
  weight = if couriers[last] is some(courier) { weights.get(courier) else 0 } else { 0 }
  weight_used(weights, couriers[..last]) + weight
}

pub spec fn is_among(plan: Plan, count: Int) -> Bool {
  every entry in plan.couriers {
    if entry is some(courier) { courier < count }
  }
}

// There are as many orders as couriers, and every order is served.
pub spec fn is_full(plan: Plan) -> Bool {
  is_among(plan, plan.couriers.size) and every entry in plan.couriers { entry is not none }
}

spec fn busy_weights(weights: [Int], couriers: [Size?]) -> [Int] {
  range_list(0, weights.size)
    .map(at => if couriers.any(entry => entry is some(courier) and courier == at) {
      weights[at]
    } else {
      0
    })
}

// Adding up order by order gives the same as adding up courier by courier.
proof fn counted_once(weights: [Int], plan: Plan, orders: Int) {
  require is_among(plan, weights.size) and 0 <= orders <= plan.couriers.size
  decreases orders
  claim weight_used(weights, plan.couriers[..orders])
    == busy_weights(weights, plan.couriers[..orders]).sum()

  if orders > 0 {
    counted_once(weights, plan, orders - 1)
    before = busy_weights(weights, plan.couriers[..orders - 1])

    // The last order's courier has no earlier order, so they haven't been counted yet.
    if plan.couriers[orders - 1] is some(courier) { prove before[courier] == 0 }
  }
}

pub proof fn uses_at_most_all(weights: [Int], plan: Plan) {
  require is_among(plan, weights.size) and every weight in weights { weight >= 0 }
  claim weight_used(weights, plan.couriers) <= weights.sum()

  counted_once(weights, plan, plan.couriers.size)
}

pub proof fn as_many_busy_as_served(plan: Plan, busy: [Bool]) {
  require is_among(plan, busy.size) and busy.size == plan.couriers.size
  require every courier in 0..busy.size { busy[courier] == plan.is_busy(courier) }
  claim busy.count_of(true) == plan.served()

  ones = range_list(0, busy.size).map(_ => 1)
  counted_once(ones, plan, busy.size)
  prove every orders in 0..=busy.size {
    weight_used(ones, plan.couriers[..orders])
      == plan.couriers[..orders].count(entry => entry is not none)
  }

  prove every couriers in 0..=busy.size {
    busy_weights(ones, plan.couriers)[..couriers].sum() == busy[..couriers].count_of(true)
  }
}

// This is the pigeonhole principle.
pub proof fn full_when_all_busy(plan: Plan) {
  require is_among(plan, plan.couriers.size)
  claim is_full(plan) == every courier in 0..plan.couriers.size { plan.is_busy(courier) }

  count = plan.couriers.size
  ones = range_list(0, count).map(_ => 1)
  counted_once(ones, plan, count)
  prove every orders in 0..=count {
    weight_used(ones, plan.couriers[..orders])
      == plan.couriers[..orders].count(entry => entry is not none)
  }
}

pub proof fn full_uses_all(weights: [Int], plan: Plan) {
  require is_full(plan) and weights.size == plan.couriers.size
  claim weight_used(weights, plan.couriers) == weights.sum()

  counted_once(weights, plan, plan.couriers.size)
  full_when_all_busy(plan)
  prove busy_weights(weights, plan.couriers) == weights
}
