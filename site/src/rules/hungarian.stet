// The Hungarian method, with a record of each step for the page to replay.
import ./optimal { finished_is_best }
import ./plan { Plan, is_best }
import ./search { Search }
import ./times { Pair, Times }
import ./working { Cover, Step, Working, is_working_of, makes }
import ./worksheet { Worksheet }

pub data Solution { plan: Plan, steps: List<Step> }

// The steps lead to the plan that's given as the answer.
pub spec fn Solution.ends_on_plan(self) -> Bool {
  @steps.last() is some(last) and last.move is :finish and last.sheet.has_real_pairs(@plan)
}

pub fn solve(times: Times) -> Solution {
  claim is_best(times, result.plan) and result.ends_on_plan()
  claim is_working_of(times, result.steps)
  claim terminates
  claim never panics

  var sheet = Worksheet(times)
  var working = Working(sheet)
  work_through(edit sheet, edit working)
  read_off(sheet, working)
}

pub fn work_through(edit sheet: Worksheet, edit working: Working) {
  proved require not sheet.is_finished()
  proved require working.has_reached(sheet) and working.latest().move is :start
  claim sheet.is_finished() and sheet.times == old sheet.times
  claim working.has_reached(sheet) and working.latest().move is :pair

  subtract_minimums(edit sheet, edit working)
  while not sheet.is_finished() {
    decreases sheet.side - sheet.pairs.served()

    add_pair(edit sheet, edit working)
  }
}

pub fn read_off(sheet: Worksheet, take working: Working) -> Solution {
  proved require sheet.is_finished()
  proved require working.has_reached(sheet) and working.latest().move is :pair | :break_tie
  claim is_best(sheet.times, result.plan) and result.ends_on_plan()
  claim is_working_of(sheet.times, result.steps)

  working.record(:finish, sheet)
  plan = sheet.real_pairs()
  proof finished_is_best(sheet, plan)
  Solution { plan, steps: working.steps }
}

fn subtract_minimums(edit sheet: Worksheet, edit working: Working) {
  proved require not sheet.is_finished()
  proved require working.has_reached(sheet) and working.latest().move is :start
  claim sheet.times == old sheet.times and sheet.pairs == old sheet.pairs
  claim working.has_reached(sheet) and working.latest().move is :subtract_columns

  spec fresh = sheet
  for row in 0..sheet.side {
    invariant every at in 0..fresh.side {
      sheet.row_cuts[at] == fresh.row_cuts[at] + if at < row { fresh.row_minimum(at) } else { 0 }
    }

    sheet.subtract_row_minimum(row)
  }

  working.record(:subtract_rows, sheet)
  spec reduced = sheet
  for column in 0..sheet.side {
    invariant every at in 0..reduced.side {
      sheet.column_cuts[at]
        == reduced.column_cuts[at] + if at < column { reduced.column_minimum(at) } else { 0 }
    }

    prove sheet.column_minimum(column) == reduced.column_minimum(column)
    sheet.subtract_column_minimum(column)
  }

  working.record(:subtract_columns, sheet)
}

// Pairs one more column, and adjusts the table whenever the search runs out of zeros.
fn add_pair(edit sheet: Worksheet, edit working: Working) {
  proved require not sheet.is_finished()
  proved require working.has_reached(sheet) and working.latest().move.leads_to_matching()
  claim sheet.times == old sheet.times and sheet.pairs.served() == old sheet.pairs.served() + 1
  claim working.has_reached(sheet) and working.latest().move is :pair

  var search = Search(sheet)
  loop {
    // The search goes on from where it was after an adjustment, since its zeros are still zeros.
    invariant search.fits(sheet)
    invariant working.has_reached(sheet) and working.latest().move.leads_to_matching()
    decreases search.lines.columns.count(has_line => not has_line)

    smallest = search.smallest_missed(sheet)
    amount = sheet.value(smallest.courier, smallest.order)
    if amount > 0 {
      cover = Cover { lines: search.lines, smallest, amount }
      working.record(:cover(cover), sheet)
      sheet.adjust(search.lines, amount)
      working.record(:adjust(cover), sheet)
    }

    holder = sheet.pairs.couriers[smallest.order] else {
      pair_up(edit sheet, search, smallest)
      working.record(:pair, sheet)
      return
    }

    search.follow(sheet, smallest, holder)
  }
}

// Takes a zero in a free column, and moves other pairs along to free its row.
fn pair_up(edit sheet: Worksheet, search: Search, zero: Pair) {
  proved require search.fits(sheet) and search.is_missed_zero(sheet, zero)
  proved require not sheet.is_paired(zero.order)
  claim makes(:pair, old sheet, sheet)

  sheet.set_pairs(search.pairs_with(sheet, zero))
}
