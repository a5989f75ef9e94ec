// Whose courier would change, if the nearest one were sent after all.
import ../rules/board { Board }
import ../rules/effects { Effect, effect_of }
import ../rules/plan { Plan }
import ../rules/reasons { WhatIf }
import ./comparison { courier_name }

pub data KnockOn { key order: Size, customer: Text, courier: Text, effect: Effect }

// Everyone whose courier changes is listed once, and nobody else is.
pub spec fn are_the_changes(listed: [KnockOn], board: Board, baseline: Plan, rival: Plan) -> Bool {
  (every knock_on in listed { knock_on.is_true_of(board, baseline, rival) })
    and every order in 0..board.orders.size {
      listed.count(knock_on => knock_on.order == order)
        == if baseline.couriers.get(order) == rival.couriers.get(order) { 0 } else { 1 }
    }
}

spec fn KnockOn.is_true_of(self, board: Board, baseline: Plan, rival: Plan) -> Bool {
  board.orders.get(@order) == @customer
    and (if rival.couriers.get(@order) is some(some(sent)) {
      board.couriers.get(sent) == @courier
    } else {
      @courier == "nobody"
    })
    and @effect.is_true_of(baseline.wait(board.times(), @order), rival.wait(board.times(), @order))
}

// Lists each order whose courier would change, beginning with the one that was asked about.
pub fn knock_ons_of(board: Board, baseline: Plan, other: WhatIf) -> List<KnockOn> {
  claim are_the_changes(result, board, baseline, other.plan)

  times = board.times()
  var found = List<KnockOn>()
  for order, customer in board.orders {
    invariant every listed in 0..board.orders.size {
      found.count(knock_on => knock_on.order == listed)
        == if listed >= order or baseline.couriers.get(listed) == other.plan.couriers.get(listed) {
          0
        } else {
          1
        }
    }

    if baseline.couriers[order] == other.plan.couriers[order] { continue }
    effect = effect_of(baseline.wait(times, order), other.plan.wait(times, order))
    found.push(KnockOn { order, customer, courier: courier_name(board, other.plan, order), effect })
  }

  found.sorted_by(knock_on => knock_on.order != other.pair.order)
}
