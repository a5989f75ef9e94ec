// How another plan measures up to the best one.
import ../rules/board { Board }
import ../rules/effects { effect_of }
import ../rules/plan { Plan }
import ../rules/reasons { Loss }
import ../rules/times { Pair, Times }
import ./phrases { listed, minutes_text }

pub fn score_text(times: Times, plan: Plan) -> Text {
  "{plan.served()} of {times.orders} served in {minutes_text(plan.total(times))}"
}

pub fn pair_text(board: Board, pair: Pair) -> Text {
  "{board.couriers[pair.courier]} to {board.orders[pair.order]}"
}

pub fn courier_name(board: Board, plan: Plan, order: Size) -> Text {
  board.couriers[plan.couriers[order] else return "nobody"]
}

// This is short enough for a table's cell.
pub fn loss_text(loss: Loss) -> Text {
  if loss.orders > 0 {
    "−{loss.orders.with_noun("order", "orders")}"
  } else if loss.minutes > 0 {
    "+{loss.minutes.with_commas()} min"
  } else {
    "tie"
  }
}

pub fn headline(subject: Str, loss: Loss) -> Text {
  if loss.orders > 0 {
    "{subject} serves {loss.orders.with_noun("order", "orders")} fewer"
  } else if loss.minutes > 0 {
    "{subject} adds {minutes_text(loss.minutes)}"
  } else {
    "{subject} does just as well"
  }
}

// The customers who are worse off under a rival plan.
data Losers { delayed: List<Text>, stranded: List<Text> }

fn losers(board: Board, best: Plan, rival: Plan) -> Losers {
  spec table = board.times()
  spec orders = range_list(0, board.orders.size)
  claim result.delayed
    == orders
      .filter(
        order => best.wait(table, order) is some(was)
          and rival.wait(table, order) is some(now)
          and now > was
      )
      .map(order => board.orders[order])
  claim result.stranded
    == orders
      .filter(order => best.wait(table, order) is not none and rival.wait(table, order) is none)
      .map(order => board.orders[order])

  times = board.times()
  var delayed = List<Text>(), stranded = List<Text>()
  for order, customer in board.orders {
    match effect_of(best.wait(times, order), rival.wait(times, order)) {
      :later(_) => delayed.push(customer)
      :stranded => stranded.push(customer)
      else => {}
    }
  }

  Losers { delayed, stranded }
}

pub fn who_loses(board: Board, best: Plan, rival: Plan) -> Text {
  Losers { delayed, stranded } = losers(board, best, rival)
  if delayed.is_empty() and stranded.is_empty() { return "Nobody waits longer." }
  sentences = [
    sentence(delayed, "waits longer", "wait longer"),
    sentence(stranded, "is no longer served", "are no longer served"),
  ]
  sentences.filter_map(it => it).join(" ")
}

fn sentence(names: [Text], of_one: Str, of_many: Str) -> Text? {
  if names.is_empty() { return none }
  "{listed(names)} {if names.size == 1 { of_one } else { of_many }}."
}

expect headline("It", Loss { orders: 1, minutes: -7 }) == "It serves 1 order fewer"
expect headline("It", Loss { orders: 0, minutes: 1 }) == "It adds 1 minute"
expect headline("It", Loss { orders: 0, minutes: 0 }) == "It does just as well"
expect loss_text(Loss { orders: 0, minutes: 1_200 }) == "+1,200 min"
