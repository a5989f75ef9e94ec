// The proof that a finished worksheet holds the best plan.
//
// Say that a pairing "saves" the crossed-out price less its minutes, so that the best plan is the
// one that saves most. From the cuts, each row and each column gets a share that isn't negative. No
// pairing saves more than its two shares, so no plan saves more than all of them together. The
// worksheet's pairs are on zeros, so they save exactly that much.
import ./counting { full_uses_all, is_among, uses_at_most_all, weight_used }
import ./plan { Plan, is_allowed, is_as_good, is_best, total_minutes }
import ./times { Times, max_minutes }
import ./worksheet { Worksheet, crossed_price }

pub proof fn finished_is_best(sheet: Worksheet, plan: Plan) {
  require sheet.is_finished() and sheet.has_real_pairs(plan)
  claim is_best(sheet.times, plan)

  saves_all_shares(sheet, plan)
  prove every rival: Plan {
    if is_allowed(sheet.times, rival) { is_as_good(sheet.times, plan, rival) }
  } by {
    saves_at_most_shares(sheet, rival)
    savings_by_total(sheet.times, plan, sheet.times.orders)
    savings_by_total(sheet.times, rival, sheet.times.orders)
  }
}

spec fn saving(times: Times, row: Size, column: Size) -> Int {
  if times.minutes(row, column) is some(minutes) { crossed_price - minutes } else { 0 }
}

spec fn savings(times: Times, couriers: [Size?]) -> Int {
  if couriers.is_empty() { return 0 }
  last = couriers.size - 1
  savings(times, couriers[..last])
    + if couriers[last] is some(row) { saving(times, row, last) } else { 0 }
}

// These are the cuts as they'd be if a stand-in had the crossed-out price too.
spec fn raised(cuts: [Int], real: Int) -> [Int] {
  range_list(0, cuts.size).map(at => cuts[at] + if at < real { 0 } else { crossed_price })
}

spec fn highest_row_cut(sheet: Worksheet) -> Int {
  raised(sheet.row_cuts, sheet.times.couriers).max() else 0
}

spec fn row_shares(sheet: Worksheet) -> [Int] {
  raised(sheet.row_cuts, sheet.times.couriers).map(cut => highest_row_cut(sheet) - cut)
}

spec fn column_shares(sheet: Worksheet) -> [Int] {
  raised(sheet.column_cuts, sheet.times.orders)
    .map(cut => crossed_price - highest_row_cut(sheet) - cut)
}

// A cell's value is how much more its two shares are than what it saves.
proof fn shares_cover_saving(sheet: Worksheet, row: Size, column: Size) {
  require row < sheet.side and column < sheet.side
  claim row_shares(sheet)[row] + column_shares(sheet)[column]
    == saving(sheet.times, row, column) + sheet.value(row, column)
}

proof fn shares_are_not_negative(sheet: Worksheet) {
  claim every share in row_shares(sheet) { share >= 0 }
  claim every share in column_shares(sheet) { share >= 0 }
}

proof fn savings_by_shares(sheet: Worksheet, plan: Plan, orders: Size) {
  require is_among(plan, sheet.side) and orders <= plan.couriers.size <= sheet.side
  decreases orders

  spec saved = savings(sheet.times, plan.couriers[..orders])
  spec shares =
    weight_used(row_shares(sheet), plan.couriers[..orders]) + column_shares(sheet)[..orders].sum()
  claim saved <= shares
  claim if sheet.is_finished() and plan == sheet.pairs { saved == shares }

  if orders > 0 {
    savings_by_shares(sheet, plan, orders - 1)
    if plan.couriers[orders - 1] is some(row) { shares_cover_saving(sheet, row, orders - 1) }
  }
}

proof fn saves_at_most_shares(sheet: Worksheet, rival: Plan) {
  require is_allowed(sheet.times, rival)
  claim savings(sheet.times, rival.couriers) <= row_shares(sheet).sum() + column_shares(sheet).sum()

  shares_are_not_negative(sheet)
  savings_by_shares(sheet, rival, rival.couriers.size)
  uses_at_most_all(row_shares(sheet), rival)
}

proof fn saves_all_shares(sheet: Worksheet, plan: Plan) {
  require sheet.is_finished() and sheet.has_real_pairs(plan)
  claim savings(sheet.times, plan.couriers) == row_shares(sheet).sum() + column_shares(sheet).sum()

  savings_by_shares(sheet, sheet.pairs, sheet.side)
  full_uses_all(row_shares(sheet), sheet.pairs)

  // The pairs that were dropped saved nothing.
  prove every columns in 0..=sheet.side {
    savings(sheet.times, sheet.pairs.couriers[..columns])
      == savings(sheet.times, plan.couriers[..min(columns, sheet.times.orders)])
  }
}

proof fn savings_by_total(times: Times, plan: Plan, orders: Size) {
  require is_allowed(times, plan) and orders <= times.orders
  decreases orders

  spec first = plan.couriers[..orders]
  claim savings(times, first)
    == crossed_price * first.count(entry => entry is not none) - total_minutes(times, first)
  claim 0 <= total_minutes(times, first) <= max_minutes * orders

  if orders > 0 { savings_by_total(times, plan, orders - 1) }
}
