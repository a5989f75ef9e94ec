// Reads a board from cells that were copied from a spreadsheet, or from CSV.
import csv
import ./board { Board, Refusal, Side, read_cell }
import ./times { Pair }

// The first row and column hold names, unless the very first cell is a time or a cross.
pub fn read_board(text: Str) -> Board {
  rows = read_rows(text)
  has_names = (read_cell(rows[0][0]).is_blank()) catch _ { true }
  skipped = if has_names { 1 } else { 0 }
  if rows.size == skipped or rows[0].size == skipped {
    fail Refusal { message: "There are names here, but no times." }
  }

  var board = if has_names {
    blank_board(rows[1..].map(row => row[0]), rows[0][1..])
  } else {
    blank_board(numbered("Courier", rows.size), numbered("Order", rows[0].size))
  }

  for courier, row in rows[skipped..] {
    for order, cell in row[skipped..] {
      board.type_in(Pair { courier, order }, cell) catch refusal {
        fail Refusal {
          message: "{board.couriers[courier]} to {board.orders[order]}: {refusal.message}",
        }
      }
    }
  }

  board
}

// Returns at least one row, and all of the same length.
fn read_rows(text: Str) -> List<List<Text>> {
  separator = if text.has('\t') { '\t' } else { csv.guess_separator(text) }
  var rows = csv.rows(text, separator) catch problem {
    fail Refusal { message: "Line {problem.line} can't be read. Check its quotation marks." }
  }

  rows.retain(row => row.any(cell => not cell.is_blank()))
  first = rows.first() else fail Refusal { message: "There's no table here yet." }
  if rows.find_where(row => row.size != first.size) is some(index) {
    cells = rows[index].size.with_noun("cell", "cells")
    fail Refusal { message: "Row {index + 1} has {cells}, but the first row has {first.size}." }
  }

  rows
}

fn numbered(title: Str, count: Size) -> List<Text> {
  List.filled_by(count, index => "{title} {index + 1}")
}

fn blank_board(couriers: [Text], orders: [Text]) -> Board {
  var board = Board()
  name_side(edit board, :couriers, couriers)
  name_side(edit board, :orders, orders)
  board
}

fn name_side(edit board: Board, side: Side, names: [Text]) {
  for index, name in names {
    if index > 0 { board.add(side) }
    board.rename(side, index, name)
  }
}
