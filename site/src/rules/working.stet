// The record of the method's steps that the page replays, and what has to be true of it.
import ./times { Pair }
import ./worksheet { Lines, Worksheet }

// Lines through every zero, and the smallest cell that they miss, whose value is `amount`.
pub data Cover { lines: Lines, smallest: Pair, amount: Int }

// No zero is left uncovered, there's one line for each pair, and each pair is under just one.
pub spec fn Cover.is_true_of(self, sheet: Worksheet) -> Bool {
  sheet.is_covered_by(@lines)
    and @lines.count() == sheet.pairs.served()
    and @smallest.courier < sheet.side
    and @smallest.order < sheet.side
    and @lines.miss(@smallest.courier, @smallest.order)
    and sheet.value(@smallest.courier, @smallest.order) == @amount
    and @amount > 0
    and every row in 0..sheet.side {
      every column in 0..sheet.side {
        @lines.rows[row] or @lines.columns[column] or sheet.value(row, column) >= @amount
      }
    }
}

pub type Move =
  | start
  | subtract_rows
  | subtract_columns
  | pair
  | cover(Cover)
  | adjust(Cover)
  | break_tie
  | finish

pub fn Move.cover_shown(self) -> Cover? {
  match self {
    :cover(cover) | :adjust(cover) => cover
    else => none
  }
}

// A move, and the worksheet as that move left it.
pub data Step { move: Move, sheet: Worksheet }

// The steps so far. Only `record` can add one.
pub type Working { pub readonly steps: List<Step> }
  claim is_sound(@steps)

pub fn Working.new(sheet: Worksheet) -> Working {
  Working { steps: [Step { move: :start, sheet }] }
}

pub fn Working.record(edit self, move: Move, sheet: Worksheet) {
  proved require if move is :cover(cover) { cover.is_true_of(sheet) }

  @steps.push(Step { move, sheet })
}

pub spec fn is_sound(steps: [Step]) -> Bool {
  every step in steps {
    if step.move is :cover(cover) { cover.is_true_of(step.sheet) }
  }
}
