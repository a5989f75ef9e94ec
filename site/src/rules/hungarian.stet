// The Hungarian method, with a record of each step for the page to replay.
import ./optimal { finished_is_best }
import ./plan { Plan, is_best }
import ./search { Search }
import ./times { Pair, Times }
import ./worksheet { Lines, Worksheet }

// Lines through every zero, and the smallest cell that they miss, whose value is `amount`.
pub data Cover { lines: Lines, smallest: Pair, amount: Int }

pub type Move =
  | start
  | subtract_rows
  | subtract_columns
  | pair
  | cover(Cover)
  | adjust(Cover)
  | break_tie
  | finish

pub fn Move.cover_shown(self) -> Cover? {
  match self {
    :cover(cover) | :adjust(cover) => cover
    else => none
  }
}

// A move, and the worksheet as that move left it.
pub data Step { move: Move, sheet: Worksheet }

pub data Solution { plan: Plan, steps: List<Step> }

// The steps lead to the plan that's given as the answer.
pub spec fn Solution.ends_on_plan(self) -> Bool {
  @steps.last() is some(last) and last.move is :finish and last.sheet.has_real_pairs(@plan)
}

pub fn solve(times: Times) -> Solution {
  claim is_best(times, result.plan) and result.ends_on_plan()
  claim terminates
  claim never panics

  var sheet = Worksheet(times), steps = List<Step>()
  work_through(edit sheet, edit steps)
  read_off(sheet, steps)
}

pub fn work_through(edit sheet: Worksheet, edit steps: List<Step>) {
  proved require not sheet.is_finished()
  claim sheet.is_finished() and sheet.times == old sheet.times

  steps.push(Step { move: :start, sheet })
  subtract_minimums(edit sheet, edit steps)
  while not sheet.is_finished() {
    decreases sheet.side - sheet.pairs.served()

    add_pair(edit sheet, edit steps)
  }
}

pub fn read_off(sheet: Worksheet, take steps: List<Step>) -> Solution {
  proved require sheet.is_finished()
  claim is_best(sheet.times, result.plan) and result.ends_on_plan()

  steps.push(Step { move: :finish, sheet })
  plan = sheet.real_pairs()
  proof finished_is_best(sheet, plan)
  Solution { plan, steps }
}

fn subtract_minimums(edit sheet: Worksheet, edit steps: List<Step>) {
  proved require not sheet.is_finished()
  claim sheet.times == old sheet.times

  for row in 0..sheet.side { sheet.subtract_row_minimum(row) }
  steps.push(Step { move: :subtract_rows, sheet })
  for column in 0..sheet.side { sheet.subtract_column_minimum(column) }
  steps.push(Step { move: :subtract_columns, sheet })
}

// Pairs one more column, and adjusts the table whenever the search runs out of zeros.
fn add_pair(edit sheet: Worksheet, edit steps: List<Step>) {
  proved require not sheet.is_finished()
  claim sheet.times == old sheet.times and sheet.pairs.served() == old sheet.pairs.served() + 1

  var search = Search(sheet)
  loop {
    invariant sheet.times == old sheet.times and sheet.pairs == old sheet.pairs
    invariant search.fits(sheet)
    decreases search.lines.columns.count(has_line => not has_line)

    smallest = search.smallest_missed(sheet)
    amount = sheet.value(smallest.courier, smallest.order)
    if amount > 0 {
      cover = Cover { lines: search.lines, smallest, amount }
      steps.push(Step { move: :cover(cover), sheet })
      sheet.adjust(search.lines, amount)
      steps.push(Step { move: :adjust(cover), sheet })
    }

    holder = sheet.pairs.couriers[smallest.order] else {
      sheet.set_pairs(search.pairs_with(sheet, smallest))
      steps.push(Step { move: :pair, sheet })
      return
    }

    search.follow(sheet, smallest, holder)
  }
}
