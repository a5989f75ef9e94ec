// The answer to a customer who asks why the nearest courier didn't come.
import ../rules/board { Board }
import ../rules/effects { Effect, effect_of }
import ../rules/findings { Finding, Letdown, finding_for, is_let_down, letdown_for }
import ../rules/plan { Plan, is_best }
import ../rules/reasons { WhatIf, no_loss, reason_for }
import ../rules/times { Pair }
import ./phrases { effect_text, minutes_text }

pub data Explanation { title: Text, situation: Text, alternative: Alternative? = none }

// What would follow from sending the nearest courier after all. There's only a finding if the
// answer is about the real dispatch.
pub data Alternative {
  pair: Pair,
  premise: Text,
  knock_ons: List<KnockOn>,
  verdict: Text,
  finding: Text? = none,
}

pub data KnockOn { key order: Size, customer: Text, courier: Text, effect: Effect }

pub fn explain(board: Board, best: Plan, order: Size) -> Explanation {
  claim result
    == if board.real_dispatch() is some(real) {
      explain_real(board, real, order)
    } else {
      explain_plan(board, best, order)
    }

  claim if board.real_dispatch() is some(real) and is_best(board.times(), best) {
    result.blames_dispatch() == is_let_down(board.times(), real, order)
  }

  real = board.real_dispatch() else return explain_plan(board, best, order)
  explain_real(board, real, order)
}

fn explain_plan(board: Board, best: Plan, order: Size) -> Explanation {
  claim match reason_for(board.times(), best, order) {
    :passed_over(other) => result.alternative is some(alternative)
      and alternative.pair == other.pair
      and are_the_changes(alternative.knock_ons, board, best, other.plan)
    else => result.alternative is none
  }

  customer = board.orders[order]
  match reason_for(board.times(), best, order) {
    :unreachable => Explanation {
      title: "Nobody can reach {customer}",
      situation: "Every pairing for this order is crossed out or blank, so no plan can serve it.",
    }
    :got_nearest => Explanation {
      title: "{customer} did get the nearest courier",
      situation: "{outcome(board, best, order)} Nobody who can take this order is nearer.",
    }
    :passed_over(other) => passed_over(board, best, other)
  }
}

fn outcome(board: Board, plan: Plan, order: Size) -> Text {
  customer = board.orders[order]
  wait = plan.wait(board.times(), order) else return "{customer} isn't served."
  "{customer} waits {minutes_text(wait)} for {courier_name(board, plan, order)}."
}

pub fn courier_name(board: Board, plan: Plan, order: Size) -> Text {
  board.couriers[plan.couriers[order] else return "nobody"]
}

fn passed_over(board: Board, best: Plan, other: WhatIf) -> Explanation {
  Pair { courier, order } = other.pair
  (nearest, customer) = (board.couriers[courier], board.orders[order])
  away = board.times().minutes(courier, order) else panic("the nearest courier has a time")
  elsewhere = best.couriers.find(courier) else panic("a nearer courier who's free would be sent")
  Explanation {
    title: "Why didn't {customer} get {nearest}?",
    situation: "{nearest} is nearest, {minutes_text(away)} away, but goes to {board.orders[elsewhere]}. "
      + outcome(board, best, order),
    alternative: Alternative {
      pair: other.pair,
      premise: "If {nearest} went to {customer}, then at best:",
      knock_ons: knock_ons(board, best, other),
      verdict: verdict(board, best, other),
    },
  }
}

spec fn Explanation.blames_dispatch(self) -> Bool {
  @alternative is some(alternative)
    and alternative.finding is some(finding)
    and finding.starts_with("Dispatch got this wrong")
}

// Tells what really happened, in the past tense.
fn explain_real(board: Board, real: Plan, order: Size) -> Explanation {
  claim match reason_for(board.times(), real, order, stays_close: true) {
    :passed_over(other) => result.alternative is some(alternative)
      and alternative.pair == other.pair
      and are_the_changes(alternative.knock_ons, board, real, other.plan)
      and alternative.finding == finding_text(
        finding_for(board.times(), order),
        letdown_for(board.times(), real, order),
        board.orders[order],
      )
    else => result.alternative is none
  }

  customer = board.orders[order]
  match reason_for(board.times(), real, order, stays_close: true) {
    :unreachable => Explanation {
      title: "Nobody could reach {customer}",
      situation: "Every pairing for this order was crossed out or blank, so no plan could serve it.",
    }
    :got_nearest => Explanation {
      title: "{customer} did get the nearest courier",
      situation: "{real_outcome(board, real, order)} Nobody who could take this order was nearer.",
    }
    :passed_over(other) => really_passed_over(board, real, other)
  }
}

fn real_outcome(board: Board, real: Plan, order: Size) -> Text {
  customer = board.orders[order]
  wait = real.wait(board.times(), order) else return "{customer} wasn't served."
  "{customer} waited {minutes_text(wait)} for {courier_name(board, real, order)}."
}

fn really_passed_over(board: Board, real: Plan, other: WhatIf) -> Explanation {
  Pair { courier, order } = other.pair
  (nearest, customer) = (board.couriers[courier], board.orders[order])
  away = board.times().minutes(courier, order) else panic("the nearest courier has a time")
  errand = if real.couriers.find(courier) is some(elsewhere) {
    "went to {board.orders[elsewhere]}"
  } else {
    "wasn't sent anywhere"
  }

  Explanation {
    title: "Why didn't {customer} get {nearest}?",
    situation: "{nearest} was nearest, {minutes_text(away)} away, but {errand}. "
      + real_outcome(board, real, order),
    alternative: Alternative {
      pair: other.pair,
      premise: "If {nearest} had gone to {customer}, then at best:",
      knock_ons: knock_ons(board, real, other),
      verdict: real_verdict(board, real, other),
      finding: finding_text(
        finding_for(board.times(), order),
        letdown_for(board.times(), real, order),
        customer,
      ),
    },
  }
}

// Unlike the best plan, the real dispatch can be beaten, so the loss may be negative.
fn real_verdict(board: Board, real: Plan, other: WhatIf) -> Text {
  if other.loss.orders != 0 {
    only = if other.loss.orders > 0 { "Only " } else { "" }
    served = other.plan.served().with_noun("order", "orders")
    return "{only}{served} could have been served, rather than {real.served()}."
  }

  times = board.times()
  total = minutes_text(other.plan.total(times))
  if other.loss.minutes == 0 { return "The total wait would have stayed at {total}." }
  moved = if other.loss.minutes > 0 { "risen" } else { "fallen" }
  "The total wait would have {moved} from {real.total(times).with_commas()} to {total}."
}

fn finding_text(finding: Finding, letdown: Letdown?, customer: Str) -> Text {
  claim result.starts_with("Dispatch got this wrong")
    == (finding == :every_best_plan or letdown is not none)

  text = match (finding, letdown) {
    (:every_best_plan, _) =>
      "Dispatch got this wrong: every best plan gives {customer} a nearest courier."
    (:some_best_plans, some(how)) => "{blame(how, customer)}, and some send a nearest courier."
    (:no_best_plan, some(how)) => "{blame(how, customer)}, though none sends a nearest courier."
    (:some_best_plans, none) =>
      "It's a tie: some best plans give {customer} a nearest courier, and some don't."
    (:no_best_plan, none) => "No best plan gives {customer} a nearest courier."
  }

  prove if text.starts_with("Dispatch got this wrong") { text[0] == 'D' }
  text
}

fn blame(letdown: Letdown, customer: Str) -> Text {
  match letdown {
    :late => "Dispatch got this wrong: every best plan reaches {customer} sooner"
    :unserved => "Dispatch got this wrong: every best plan serves {customer}"
  }
}

// Everyone whose courier changes is listed once, and nobody else is.
spec fn are_the_changes(listed: [KnockOn], board: Board, usual: Plan, rival: Plan) -> Bool {
  (every knock_on in listed { knock_on.is_true_of(board, usual, rival) })
    and every order in 0..board.orders.size {
      listed.count(knock_on => knock_on.order == order)
        == if usual.couriers.get(order) == rival.couriers.get(order) { 0 } else { 1 }
    }
}

spec fn KnockOn.is_true_of(self, board: Board, usual: Plan, rival: Plan) -> Bool {
  board.orders.get(@order) == @customer
    and (if rival.couriers.get(@order) is some(some(sent)) {
      board.couriers.get(sent) == @courier
    } else {
      @courier == "nobody"
    })
    and @effect.is_true_of(usual.wait(board.times(), @order), rival.wait(board.times(), @order))
}

// Lists each order whose courier would change, beginning with the one that was asked about.
fn knock_ons(board: Board, usual: Plan, other: WhatIf) -> List<KnockOn> {
  claim are_the_changes(result, board, usual, other.plan)

  times = board.times()
  var found = List<KnockOn>()
  for order, customer in board.orders {
    invariant every listed in 0..board.orders.size {
      found.count(knock_on => knock_on.order == listed)
        == if listed >= order or usual.couriers.get(listed) == other.plan.couriers.get(listed) {
          0
        } else {
          1
        }
    }

    if usual.couriers[order] == other.plan.couriers[order] { continue }
    effect = effect_of(usual.wait(times, order), other.plan.wait(times, order))
    found.push(KnockOn { order, customer, courier: courier_name(board, other.plan, order), effect })
  }

  found.sorted_by(knock_on => knock_on.order != other.pair.order)
}

fn verdict(board: Board, best: Plan, other: WhatIf) -> Text {
  times = board.times()
  total = minutes_text(other.plan.total(times))
  if other.loss == no_loss {
    "It's a tie. The total would still be {total}, so either plan would do."
  } else if other.loss.orders > 0 {
    "Only {other.plan.served().with_noun("order", "orders")} could be served, rather than {best.served()}."
  } else {
    "The total wait would rise from {best.total(times).with_commas()} to {total}."
  }
}

// Returns all of it as plain text, to paste into a reply.
pub fn Explanation.plain_text(self) -> Text {
  var lines: List<Text> = [@title, @situation]
  if @alternative is some(alternative) {
    lines.push(alternative.premise)
    for it in alternative.knock_ons {
      link = if it.effect is :stranded { "is" } else { "gets {it.courier}:" }
      lines.push("- {it.customer} {link} {effect_text(it.effect)}")
    }

    lines.push(alternative.verdict)
    if alternative.finding is some(finding) { lines.push(finding) }
  }

  lines.join("\n")
}
