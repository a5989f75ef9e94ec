// The record of the method's steps that the page replays, and what has to be true of it.
import ./times { Pair, Times }
import ./worksheet { Lines, Worksheet, crossed_price }

// Lines through every zero, and the smallest cell that they miss, whose value is `amount`.
pub data Cover { lines: Lines, smallest: Pair, amount: Int }

// No zero is left uncovered, there's one line for each pair, and each pair is under just one.
pub spec fn Cover.is_true_of(self, sheet: Worksheet) -> Bool {
  sheet.is_covered_by(@lines)
    and @lines.count() == sheet.pairs.served()
    and @smallest.courier < sheet.side
    and @smallest.order < sheet.side
    and @lines.miss(@smallest.courier, @smallest.order)
    and sheet.value(@smallest.courier, @smallest.order) == @amount
    and @amount > 0
    and every row in 0..sheet.side {
      every column in 0..sheet.side {
        @lines.rows[row] or @lines.columns[column] or sheet.value(row, column) >= @amount
      }
    }
}

pub type Move =
  | start
  | subtract_rows
  | subtract_columns
  | pair
  | cover(Cover)
  | adjust(Cover)
  | break_tie
  | finish

pub fn Move.cover_shown(self) -> Cover? {
  match self {
    :cover(cover) | :adjust(cover) => cover
    else => none
  }
}

// A move, and the worksheet as that move left it.
pub data Step { move: Move, sheet: Worksheet }

// The steps so far. Only `record` can add one.
pub type Working { pub readonly times: Times, pub readonly steps: List<Step> }
  claim is_working_of(@times, @steps) and every step in @steps { step.sheet.times == @times }

pub fn Working.new(sheet: Worksheet) -> Working {
  proved require is_fresh_copy(sheet, sheet.times)
  claim result.has_reached(sheet) and result.latest().move is :start

  Working { times: sheet.times, steps: [Step { move: :start, sheet }] }
}

pub fn Working.record(edit self, move: Move, sheet: Worksheet) {
  proved require may_follow(@latest().move, move) and makes(move, @latest().sheet, sheet)
  claim @has_reached(sheet) and @latest().move == move

  @steps.push(Step { move, sheet })
}

pub spec fn Working.latest(self) -> Step { @steps[@steps.size - 1] }

// Nothing has been done to the sheet that isn't on record.
pub spec fn Working.has_reached(self, sheet: Worksheet) -> Bool {
  @latest().sheet == sheet and @times == sheet.times
}

// The steps start from this table, and each is what its move makes of the one before.
pub spec fn is_working_of(times: Times, steps: [Step]) -> Bool {
  steps.size > 0
    and steps[0].move is :start
    and is_fresh_copy(steps[0].sheet, times)
    and every at in 1..steps.size { follows(steps[at - 1], steps[at]) }
}

spec fn follows(before: Step, step: Step) -> Bool {
  opaque
  may_follow(before.move, step.move) and makes(step.move, before.sheet, step.sheet)
}

// The sheet has the table's own minutes, with M for a cross and 0 for a stand-in, and no pairs.
spec fn is_fresh_copy(sheet: Worksheet, times: Times) -> Bool {
  sheet.times == times
    and sheet.pairs.served() == 0
    and (every at in 0..sheet.side { sheet.row_cuts[at] == 0 and sheet.column_cuts[at] == 0 })
    and every row in 0..sheet.side {
      every column in 0..sheet.side {
        sheet.value(row, column)
          == if row >= times.couriers or column >= times.orders {
            0
          } else if times.rows[row][column] is some(minutes) {
            minutes
          } else {
            crossed_price
          }
      }
    }
}

// The moves come in the textbook's order, and an adjustment uses the lines that were just drawn.
spec fn may_follow(earlier: Move, move: Move) -> Bool {
  match move {
    :start => false
    :subtract_rows => earlier is :start
    :subtract_columns => earlier is :subtract_rows
    :pair | :cover(_) => earlier.leads_to_matching()
    :adjust(cover) => earlier == :cover(cover)
    :break_tie => earlier is :pair
    :finish => earlier is :pair | :break_tie
  }
}

pub spec fn Move.leads_to_matching(self) -> Bool { self is :subtract_columns | :pair | :adjust(_) }

// What each move does to the numbers and the pairs that the analyst sees.
pub spec fn makes(move: Move, before: Worksheet, after: Worksheet) -> Bool {
  after.times == before.times
    and before.side == after.side
    and (if move is :cover(cover) | :adjust(cover) { cover.is_true_of(before) })
    and (every row in 0..before.side {
      every column in 0..before.side {
        after.value(row, column) == before.value(row, column) + added_by(move, before, row, column)
      }
    })
    and match move {
      :subtract_rows => after.column_cuts == before.column_cuts and after.pairs == before.pairs
      :subtract_columns => after.row_cuts == before.row_cuts and after.pairs == before.pairs
      :pair => has_one_more_pair(before, after)
      :break_tie => before.is_finished() and after.is_finished() and after.pairs != before.pairs
      :finish => before.is_finished() and after.pairs == before.pairs
      else => not before.is_finished() and after.pairs == before.pairs
    }
}

spec fn added_by(move: Move, before: Worksheet, row: Size, column: Size) -> Int {
  require row < before.side and column < before.side

  match move {
    :subtract_rows => -before.row_minimum(row)
    :subtract_columns => -before.column_minimum(column)
    :adjust(cover) => match (cover.lines.rows.get(row), cover.lines.columns.get(column)) {
      (some(false), some(false)) => -cover.amount
      (some(true), some(true)) => cover.amount
      else => 0
    }
    else => 0
  }
}

// Partners may change, but nobody who had one is left without.
spec fn has_one_more_pair(before: Worksheet, after: Worksheet) -> Bool {
  require before.side == after.side

  after.pairs.served() == before.pairs.served() + 1 and every column in 0..before.side {
    if before.pairs.couriers[column] is some(row) {
      after.is_paired(column) and after.pairs.is_busy(row)
    }
  }
}
