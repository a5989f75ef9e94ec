// The analyst's table, which is kept in her browser, and what follows from it.
import storage
import widgets/toasts

import extra/undo

import ./rules/board { Board }
import ./rules/closest { solve_closest }
import ./rules/examples { Example }
import ./rules/forcing { solve_forced }
import ./rules/refusal { Refusal }
import ./rules/times { Pair }

var history = undo.History<Board>.new()

// Undo would erase another tab's work, so it's forgotten when that tab saves.
live saved = storage.slot("board", Example.dinner_rush.board(), on.outside_change: @history.clear())

pub live board = @saved.value
pub live times = @board.times()
pub live real = @board.real_dispatch()
pub live best = solve_closest(@times, @real)
pub live forced = @board.forced.map(pair => solve_forced(@times, pair, @best.plan))
pub live can_undo = @history.can_undo()
pub live can_redo = @history.can_redo()

// Stopping this task takes its message away. After a change, `found` has a value even if saving
// failed.
task tell_of_unreadable_table {
  run while @saved.is_unreadable and @saved.found is none

  message = "Your saved table couldn't be read, so this is the first example."
  _ = await toasts.show_with_button(message, "OK", kind: :warning, duration: 0s)
}

// Makes a change to the board, or else says why it was refused and returns false.
pub fn change(make_change: fn(edit Board) fails Refusal) -> ignorable Bool {
  var changed = copy @board
  @history.change(edit changed, make_change) catch refusal {
    toasts.show(refusal.message, kind: :warning)
    return false
  }

  @saved.set(changed)
  true
}

pub fn force(pair: Pair?) { change(board => board.force(pair)) }

pub fn open(other: Board) { change(it => it = other) }

pub fn undo_change() {
  var earlier = copy @board
  if @history.undo(edit earlier) { @saved.set(earlier) }
}

pub fn redo_change() {
  var later = copy @board
  if @history.redo(edit later) { @saved.set(later) }
}
