// Reads a board from a paste, by working out which of its cells are names and which are times.
import unicode
import ../board { Board }
import ../refusal { Refusal }
import ./building { board_of }
import ./guessing { Headings, guess_headings }
import ./splitting { Row, has_text, is_blank_row, split_lines }

// The headings are guessed, unless they've been chosen.
pub fn read_board(text: Str, chosen: Headings? = none) -> Board {
  claim if succeeds and split_lines(text) returns pasted {
    result.forced is none and is_copy(result, pasted, chosen else guess_headings(text))
  }

  board_from_lines(split_lines(text), chosen else guess_headings(text))
}

// Only blank lines are left out: all of them if the couriers have names, and otherwise any that
// aren't as wide as the table.
spec fn is_copy(board: Board, lines: [Row], headings: Headings) -> Bool {
  if headings.has_courier_names {
    return is_copy_of_rows(board, lines.filter(has_text), headings)
  }

  (every line in lines { line.size == board.orders.size or is_blank_row(line) })
    and is_copy_of_rows(board, lines.filter(line => line.size == board.orders.size), headings)
}

// Each time is with the name, or else the number, of its own row and column. The rows above the
// orders' names and below the last courier are blank.
spec fn is_copy_of_rows(board: Board, rows: [Row], headings: Headings) -> Bool {
  first = rows.find_where(has_text) else return false
  top = if headings.has_order_names { first + 1 } else { 0 }
  left = if headings.has_courier_names { 1 } else { 0 }
  bottom = top + board.couriers.size
  (every row in rows { row.size == left + board.orders.size })
    and bottom <= rows.size
    and not is_blank_row(rows[bottom - 1])
    and (every index in bottom..rows.size { is_blank_row(rows[index]) })
    and (every order, name in board.orders {
      if headings.has_order_names {
        name == unicode.trim(rows[first][left + order])
      } else {
        name == "Order {order + 1}"
      }
    })
    and (every courier, name in board.couriers {
      if headings.has_courier_names {
        name == unicode.trim(rows[top + courier][0])
      } else {
        name == "Courier {courier + 1}"
      }
    })
    and every courier, cells in board.cells {
      every order, cell in cells { cell.is_written_as(rows[top + courier][left + order]) }
    }
}

// Refuses the rows unless there's at least one, and they're all of the same length.
fn width_of(rows: [Row]) -> Size {
  first = rows.first() else fail Refusal { message: "There's no table here yet." }
  if rows.find_where(row => row.size != first.size) is some(index) {
    cells = rows[index].size.with_noun("cell", "cells")
    fail Refusal { message: "Row {index + 1} has {cells}, but the first row has {first.size}." }
  }

  first.size
}

fn board_from_lines(lines: [Row], headings: Headings) -> Board {
  claim if succeeds { result.forced is none and is_copy(result, lines, headings) }

  filled = lines.filter(has_text)
  width = width_of(filled)
  if headings.has_courier_names { return board_from_rows(filled, width, headings) }

  // Only its position says whose a row is, so a blank one has to keep its place.
  board_from_rows(lines.filter(line => line.size == width), width, headings)
}

fn board_from_rows(rows: [Row], width: Size, headings: Headings) -> Board {
  proved require every row in rows { row.size == width }
  claim if succeeds {
    result.forced is none and is_copy_of_rows(result, rows, headings)
  }

  first = rows.find_where(has_text) else panic("the width is that of a row with text")
  last = rows.find_last_where(has_text) else panic("the width is that of a row with text")
  top = if headings.has_order_names { first + 1 } else { 0 }
  left = if headings.has_courier_names { 1 } else { 0 }
  if top > last or left == width {
    fail Refusal { message: "There are names here, but no times." }
  }

  body = rows[top..last + 1]
  couriers = if headings.has_courier_names {
    body.map(row => row[0])
  } else {
    numbered("Courier", body.size)
  }

  orders = if headings.has_order_names {
    rows[first][left..].list()
  } else {
    numbered("Order", width - left)
  }

  board_of(couriers, orders, body.map(row => row[left..].list()))
}

fn numbered(title: Str, count: Size) -> List<Text> {
  proved require title is "Courier" | "Order"
  claim result.size == count
  claim every index, name in result { unicode.trim(name) == "{title} {index + 1}" }

  List.filled_by(count, index => "{title} {index + 1}")
}
