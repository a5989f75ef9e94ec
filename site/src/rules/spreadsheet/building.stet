// Builds a board from names and cells by the board's own edits, which refuse what it can't hold.
import unicode
import ../board { Board, Side }
import ../cell { read_cell }
import ../refusal { Refusal }
import ../times { Pair }
import ./splitting { Row }

pub fn board_of(couriers: [Text], orders: [Text], rows: [Row]) -> Board {
  proved require rows.size == couriers.size > 0 and orders.size > 0
  proved require every row in rows { row.size == orders.size }
  claim if succeeds {
    result.forced is none
      and are_trimmed(result.couriers, couriers)
      and are_trimmed(result.orders, orders)
      and every courier, cells in result.cells {
        every order, cell in cells { cell.is_written_as(rows[courier][order]) }
      }
  }

  var board = Board()
  name_side(edit board, :couriers, couriers)
  name_side(edit board, :orders, orders)
  spec named = board
  for courier, row in rows {
    invariant board.couriers == named.couriers
      and board.orders == named.orders
      and board.forced is none

    for order, cell in row {
      invariant board.couriers == named.couriers
        and board.orders == named.orders
        and board.forced is none
      invariant is_filled_up_to(board, rows, courier, order)

      pair = Pair { courier, order }
      entry = read_cell(cell) catch refusal {
        fail Refusal {
          message: "{board.couriers[courier]} to {board.orders[order]}: {refusal.message}",
        }
      }

      if entry.is_marked { refuse_second_star(board, pair) }
      board.type_in(pair, cell)
    }
  }

  board
}

// A typed star replaces an earlier one, but nothing says which of two pasted ones is right.
fn refuse_second_star(board: Board, pair: Pair) {
  if board.cells[pair.courier].any(cell => cell.is_marked) {
    fail Refusal {
      message: "{board.couriers[pair.courier]} has two stars, but a courier takes only one order.",
    }
  }

  if board.courier_sent_to(pair.order) is not none {
    fail Refusal {
      message: "{board.orders[pair.order]} has two stars, but an order gets only one courier.",
    }
  }
}

pub spec fn are_trimmed(names: [Text], written: [Text]) -> Bool {
  names.size == written.size and every index, name in names { name == unicode.trim(written[index]) }
}

spec fn is_filled_up_to(board: Board, rows: [Row], next_courier: Int, next_order: Int) -> Bool {
  rows.size == board.couriers.size
    and (every row in rows { row.size == board.orders.size })
    and every courier in 0..board.couriers.size {
      every order in 0..board.orders.size {
        if courier < next_courier or (courier == next_courier and order < next_order) {
          board.cells[courier][order].is_written_as(rows[courier][order])
        } else {
          board.cells[courier][order].is_blank()
        }
      }
    }
}

spec fn is_unfilled(board: Board) -> Bool {
  board.forced is none and every row in board.cells {
    every cell in row { cell.is_blank() }
  }
}

fn name_side(edit board: Board, side: Side, names: [Text]) {
  proved require is_unfilled(board) and board.names(side).size == 1 and names.size > 0
  claim is_unfilled(board) and board.names(side.opposite()) == (old board).names(side.opposite())
  claim if succeeds { are_trimmed(board.names(side), names) }

  for index, name in names {
    invariant board.names(side).size == max(index, 1)
    invariant every done in 0..index { board.names(side)[done] == unicode.trim(names[done]) }

    if index > 0 { board.add(side) }
    board.rename(side, index, name)
  }
}
