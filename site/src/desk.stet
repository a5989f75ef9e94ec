// The analyst's table, and what follows from it.
import ./rules/examples { Example }
import ./rules/hungarian { solve }

pub var board = Example.dinner_rush.board()

pub live times = @board.times()
pub live best = solve(@times)
