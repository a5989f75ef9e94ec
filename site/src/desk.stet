// The analyst's table, and what follows from it.
import widgets/toasts
import ./rules/board { Board, Refusal }
import ./rules/examples { Example }
import ./rules/forcing { solve_forced }
import ./rules/hungarian { solve }
import ./rules/times { Pair }

pub var board = Example.dinner_rush.board()

pub live times = @board.times()
pub live best = solve(@times)
pub live forced = @board.forced.map(pair => solve_forced(@times, pair, @best.plan))

// Makes a change to the board, or else says why it was refused and returns false.
pub fn change(make_change: fn(edit Board) fails Refusal) -> ignorable Bool {
  var changed = @board
  make_change(edit changed) catch refusal {
    toasts.show(refusal.message, kind: :warning)
    return false
  }

  @board = changed
  true
}

pub fn force(pair: Pair?) { change(board => board.force(pair)) }

pub fn open(other: Board) { @board = other }
