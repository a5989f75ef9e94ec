import ../rules/helpers { SmallCount, all_plans, csv_of, random_dispatch, random_times }
import ../rules/hungarian { solve }
import ../rules/spreadsheet/reading { read_board }

fn answer(csv: Str, order: Size) -> List<Text> {
  board = read_board(csv)
  text = explain(board, solve(board.times()).plan, order).plain_text()
  text.lines().map(line => "{line}")
}

test "a courier is kept for a customer who has nobody else" {
  expect answer(",Priya,Sam\nAna,1,5\nBen,6,x", 0) == [
    "Why didn't Priya get Ana?",
    "Ana is nearest, 1 minute away, but goes to Sam. Priya waits 6 minutes for Ben.",
    "If Ana went to Priya, then at best:",
    "- Priya gets Ana: 5 min sooner",
    "- Sam is no longer served",
    "Only 1 order could be served, rather than 2.",
  ]
}

test "an unserved customer is told who was served instead" {
  expect answer(",Priya,Sam\nAna,4,5", 1)[1..] == [
    "Ana is nearest, 5 minutes away, but goes to Priya. Sam isn't served.",
    "If Ana went to Sam, then at best:",
    "- Sam gets Ana: now served",
    "- Priya is no longer served",
    "The total wait would rise from 4 to 5 minutes.",
  ]
}

expect answer(",Priya,Sam\nnobody,4,5", 1)[3] == "- Sam gets nobody: now served"

test "a tie is called a tie" {
  expect answer(",Priya,Sam\nAna,4,5\nBen,6,7", 1).last()
    == "It's a tie. The total would still be 11 minutes, so either plan would do."
}

test "both totals are written alike" {
  expect answer(",Priya,Sam\nAna,600,610\nBen,630,700", 0).last()
    == "The total wait would rise from 1,240 to 1,300 minutes."
}

expect answer(",Priya\nAna,x", 0)[0] == "Nobody can reach Priya"

test "every order of any table has an answer" (
  couriers: SmallCount,
  orders: SmallCount,
  seed: u32,
) {
  csv = csv_of(random_times(couriers, orders, seed))
  for order in 0..orders { expect answer(csv, order)[0].contains("Order {order + 1}") }
}

test "every name and figure in an answer is what trying every plan gives" (seed: u32) {
  times = random_times(each(2, 4), each(3, 4), seed)
  (best, plans) = (solve(times).plan, all_plans(times))
  for order in 0..times.orders {
    shortest = times.rows.filter_map(row => row[order]).min() else continue
    if waits(times, best)[order] == shortest { continue }
    rivals = plans.filter(plan => waits(times, plan)[order] == shortest)
    lowest = rivals.map(plan => score(times, plan)).min()
    told = answer(csv_of(times), order)
    expect rivals.any(
      rival => score(times, rival) == lowest and told == plain_answer(times, best, rival, order)
    )
  }
}

fn waits(times: Times, plan: Plan) -> List<Int?> {
  List.filled_by(times.orders, order => some(Int(try times.rows[try plan.couriers[order]][order])))
}

// Returns how many orders go unserved, and the total.
fn score(times: Times, plan: Plan) -> (Int, Int) {
  (waits(times, plan).count(it => it is none), waits(times, plan).sum(it => it else 0))
}

// Writes a passed-over customer's answer from the two plans, with none of the page's own helpers.
fn plain_answer(times: Times, best: Plan, rival: Plan, asking: Size) -> List<Text> {
  (before, after) = (waits(times, best), waits(times, rival))
  (customer, nearest) = ("Order {asking + 1}", sent_to(rival, asking))
  elsewhere = best.couriers.find(rival.couriers[asking]) else panic("the nearest courier is idle")
  outcome = if before[asking] is some(wait) {
    "waits {in_words(wait)} for {sent_to(best, asking)}"
  } else {
    "isn't served"
  }

  away = in_words(after[asking] else panic("the rival serves this customer"))
  var lines: List<Text> = [
    "Why didn't {customer} get {nearest}?",
    "{nearest} is nearest, {away} away, but goes to Order {elsewhere + 1}. {customer} {outcome}.",
    "If {nearest} went to {customer}, then at best:",
  ]

  lines.extend(plain_changes(times, best, rival, asking))
  lines.push(plain_verdict(times, best, rival))
  lines
}

fn plain_changes(times: Times, baseline: Plan, rival: Plan, asking: Size) -> List<Text> {
  (before, after) = (waits(times, baseline), waits(times, rival))
  var lines = List<Text>()
  for order in 0..times.orders {
    if baseline.couriers[order] == rival.couriers[order] { continue }
    line = if after[order] is some(now) {
      "- Order {order + 1} gets {sent_to(rival, order)}: {change(before[order], now)}"
    } else {
      "- Order {order + 1} is no longer served"
    }

    lines.insert(if order == asking { 0 } else { lines.size }, line)
  }

  lines
}

fn plain_verdict(times: Times, best: Plan, rival: Plan) -> Text {
  ((unserved, total), (rival_unserved, rival_total)) = (score(times, best), score(times, rival))
  if rival_unserved > unserved {
    served = (times.orders - rival_unserved).with_noun("order", "orders")
    "Only {served} could be served, rather than {times.orders - unserved}."
  } else if rival_total > total {
    "The total wait would rise from {total.with_commas()} to {in_words(rival_total)}."
  } else {
    "It's a tie. The total would still be {in_words(total)}, so either plan would do."
  }
}

fn change(before: Int?, now: Int) -> Text {
  was = before else return "now served"
  if now == was { return "no change" }
  "{(now - was).abs()} min {if now < was { "sooner" } else { "longer" }}"
}

fn sent_to(plan: Plan, order: Size) -> Text {
  plan.couriers[order].map(courier => "Courier {courier + 1}")
    else panic("nobody is named as a courier")
}

fn in_words(minutes: Int) -> Text { minutes.with_noun("minute", "minutes") }

test "with marks, even an answer with no alternative is in the past tense" {
  expect answer(",Priya,Sam\nAna,4*,x", 0) == [
    "Priya did get the nearest courier",
    "Priya waited 4 minutes for Ana. Nobody who could take this order was nearer.",
  ]
  expect answer(",Priya,Sam\nAna,4*,x", 1) == [
    "Nobody could reach Sam",
    "Every pairing for this order was crossed out or blank, so no plan could serve it.",
  ]
}

test "of two nearest couriers who'd do equally well, the one who changes less is named" {
  expect answer(",Priya,Sam\nAna,4,5*\nBen,4,5\nCleo,9*,9", 0)[1..4] == [
    "Ben was nearest, 4 minutes away, but wasn't sent anywhere. Priya waited 9 minutes for Cleo.",
    "If Ben had gone to Priya, then at best:",
    "- Priya gets Ben: 5 min sooner",
  ]
}

test "with no marks, of two nearest couriers who'd do equally well, the first listed is named" {
  // Sending Ana moves two other customers, and sending Ben would move only one.
  told = answer(",Priya,Sam,Tom,Uma\nAna,1,1,x,x\nBen,1,x,x,1\nCleo,2,x,3,5\nDev,x,3,1,x", 0)
  expect told[0] == "Why didn't Priya get Ana?" and told.size == 7
}

test "every name, figure and finding about a real dispatch is what trying every plan gives" (
  seed: u32,
  pick: u32,
) {
  times = random_times(each(2, 4), each(3, 4), seed)
  real = random_dispatch(times, pick) else return
  var board = read_board(csv_of(times))
  for pair in real.list() { board.toggle_mark(pair) }
  plans = all_plans(times)
  for order in 0..times.orders {
    told = explain(board, solve(times).plan, order).plain_text().lines().map(line => "{line}")
    shortest = times.rows.filter_map(row => row[order]).min()
    if shortest is none {
      expect told[0] == "Nobody could reach Order {order + 1}" and told.size == 2
    } else if waits(times, real)[order] == shortest {
      expect told[0] == "Order {order + 1} did get the nearest courier" and told.size == 2
    } else {
      rivals = plans.filter(plan => waits(times, plan)[order] == shortest)
      lowest = rivals.map(plan => (score(times, plan), differences(real, plan))).min()
      finding = plain_finding(times, real, plans, rivals, order)
      expect rivals.any(
        rival => (score(times, rival), differences(real, rival)) == lowest
          and told == plain_account(times, real, rival, order) + [finding]
      )
    }
  }
}

fn differences(one: Plan, other: Plan) -> Int {
  List.filled_by(one.couriers.size, at => one.couriers[at] != other.couriers[at]).count(it => it)
}

// `rivals` are the plans that give this customer a nearest courier.
fn plain_finding(times: Times, real: Plan, plans: [Plan], rivals: [Plan], asking: Size) -> Text {
  lowest = plans.map(plan => score(times, plan)).min()
  best = plans.filter(plan => score(times, plan) == lowest)
  waited = waits(times, real)[asking]
  forever = Int.max_value()
  if best.all(plan => rivals.has(plan)) {
    "Dispatch got this wrong: every best plan gives Order {asking + 1} a nearest courier."
  } else if best.all(plan => (waits(times, plan)[asking] else forever) < (waited else forever)) {
    better = if waited is none {
      "serves Order {asking + 1}"
    } else {
      "reaches Order {asking + 1} sooner"
    }

    nearest = if best.any(plan => rivals.has(plan)) { "and some send" } else { "though none sends" }
    "Dispatch got this wrong: every best plan {better}, {nearest} a nearest courier."
  } else if best.any(plan => rivals.has(plan)) {
    "It's a tie: some best plans give Order {asking + 1} a nearest courier, and some don't."
  } else {
    "No best plan gives Order {asking + 1} a nearest courier."
  }
}

// Writes all but the finding of an answer about the real dispatch.
fn plain_account(times: Times, real: Plan, rival: Plan, asking: Size) -> List<Text> {
  (customer, nearest) = ("Order {asking + 1}", sent_to(rival, asking))
  errand = real.couriers.find(rival.couriers[asking]).map(order => "went to Order {order + 1}")
    else "wasn't sent anywhere"
  outcome = waits(times, real)[asking]
      .map(wait => "waited {in_words(wait)} for {sent_to(real, asking)}")
    else "wasn't served"
  away = in_words(waits(times, rival)[asking] else panic("the rival serves this customer"))
  opening: List<Text> = [
    "Why didn't {customer} get {nearest}?",
    "{nearest} was nearest, {away} away, but {errand}. {customer} {outcome}.",
    "If {nearest} had gone to {customer}, then at best:",
  ]

  ((unserved, total), (rival_unserved, rival_total)) = (score(times, real), score(times, rival))
  served = (times.orders - rival_unserved).with_noun("order", "orders")
  ending = if rival_unserved > unserved {
    "Only {served} could have been served, rather than {times.orders - unserved}."
  } else if rival_unserved < unserved {
    "{served} could have been served, rather than {times.orders - unserved}."
  } else if rival_total > total {
    "The total wait would have risen from {total.with_commas()} to {in_words(rival_total)}."
  } else if rival_total < total {
    "The total wait would have fallen from {total.with_commas()} to {in_words(rival_total)}."
  } else {
    "The total wait would have stayed at {in_words(total)}."
  }

  opening + plain_changes(times, real, rival, asking) + [ending]
}
