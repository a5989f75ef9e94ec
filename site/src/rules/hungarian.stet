// The Hungarian method, with a record of each step for the page to replay.
import ./optimal { finished_is_best }
import ./plan { Plan, is_best }
import ./search { Search }
import ./times { Times }
import ./working { Cover, Step, Working, is_sound }
import ./worksheet { Worksheet }

pub data Solution { plan: Plan, steps: List<Step> }

// The steps lead to the plan that's given as the answer.
pub spec fn Solution.ends_on_plan(self) -> Bool {
  @steps.last() is some(last) and last.move is :finish and last.sheet.has_real_pairs(@plan)
}

pub fn solve(times: Times) -> Solution {
  claim is_best(times, result.plan) and result.ends_on_plan()
  claim is_sound(result.steps)
  claim terminates
  claim never panics

  var sheet = Worksheet(times)
  var working = Working(sheet)
  work_through(edit sheet, edit working)
  read_off(sheet, working)
}

pub fn work_through(edit sheet: Worksheet, edit working: Working) {
  proved require not sheet.is_finished()
  claim sheet.is_finished() and sheet.times == old sheet.times

  subtract_minimums(edit sheet, edit working)
  while not sheet.is_finished() {
    decreases sheet.side - sheet.pairs.served()

    add_pair(edit sheet, edit working)
  }
}

pub fn read_off(sheet: Worksheet, take working: Working) -> Solution {
  proved require sheet.is_finished()
  claim is_best(sheet.times, result.plan) and result.ends_on_plan()
  claim is_sound(result.steps)

  working.record(:finish, sheet)
  plan = sheet.real_pairs()
  proof finished_is_best(sheet, plan)
  Solution { plan, steps: working.steps }
}

fn subtract_minimums(edit sheet: Worksheet, edit working: Working) {
  proved require not sheet.is_finished()
  claim sheet.times == old sheet.times

  for row in 0..sheet.side { sheet.subtract_row_minimum(row) }
  working.record(:subtract_rows, sheet)
  for column in 0..sheet.side { sheet.subtract_column_minimum(column) }
  working.record(:subtract_columns, sheet)
}

// Pairs one more column, and adjusts the table whenever the search runs out of zeros.
fn add_pair(edit sheet: Worksheet, edit working: Working) {
  proved require not sheet.is_finished()
  claim sheet.times == old sheet.times and sheet.pairs.served() == old sheet.pairs.served() + 1

  var search = Search(sheet)
  loop {
    invariant sheet.times == old sheet.times and sheet.pairs == old sheet.pairs
    invariant search.fits(sheet)
    decreases search.lines.columns.count(has_line => not has_line)

    smallest = search.smallest_missed(sheet)
    amount = sheet.value(smallest.courier, smallest.order)
    if amount > 0 {
      cover = Cover { lines: search.lines, smallest, amount }
      working.record(:cover(cover), sheet)
      sheet.adjust(search.lines, amount)
      working.record(:adjust(cover), sheet)
    }

    holder = sheet.pairs.couriers[smallest.order] else {
      sheet.set_pairs(search.pairs_with(sheet, smallest))
      working.record(:pair, sheet)
      return
    }

    search.follow(sheet, smallest, holder)
  }
}
