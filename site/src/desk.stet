// The analyst's table, and what follows from it.
import widgets/toasts
import ./rules/board { Board, Refusal }
import ./rules/examples { Example }
import ./rules/hungarian { solve }

pub var board = Example.dinner_rush.board()

pub live times = @board.times()
pub live best = solve(@times)

// Makes a change to the board, or else says why it was refused and returns false.
pub fn change(make_change: fn(edit Board) fails Refusal) -> ignorable Bool {
  var changed = @board
  make_change(edit changed) catch refusal {
    toasts.show(refusal.message, kind: :warning)
    return false
  }

  @board = changed
  true
}

pub fn open(other: Board) { @board = other }
