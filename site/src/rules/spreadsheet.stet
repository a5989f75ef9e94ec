// Reads a board from cells that were copied from a spreadsheet, or from CSV, and writes one as such
// cells.
import csv
import unicode
import ./board { Board, Side }
import ./cell { Cell, read_cell }
import ./refusal { Refusal }
import ./times { Pair }

type Row = List<Text>

// Whether the first row has the orders' names, and whether the first column has the couriers'.
pub data Headings { has_order_names: Bool, has_courier_names: Bool }

// The headings are guessed, unless they've been chosen.
pub fn read_board(text: Str, chosen: Headings? = none) -> Board {
  claim if succeeds and read_lines(text) returns pasted {
    result.forced is none and is_copy(result, pasted, chosen else likely_headings(pasted))
  }

  lines = read_lines(text)
  board_from_lines(lines, chosen else likely_headings(lines))
}

// Text that can't be split into cells is taken to have no names.
pub fn guess_headings(text: Str) -> Headings {
  likely_headings(read_lines(text) catch _ { [] })
}

// Only blank lines are left out: all of them if the couriers have names, and otherwise any that
// aren't as wide as the table.
spec fn is_copy(board: Board, lines: [Row], headings: Headings) -> Bool {
  if headings.has_courier_names {
    return is_copy_of_rows(board, lines.filter(has_text), headings)
  }

  (every line in lines { line.size == board.orders.size or is_blank_row(line) })
    and is_copy_of_rows(board, lines.filter(line => line.size == board.orders.size), headings)
}

// Each time is with the name, or else the number, of its own row and column. The rows above the
// orders' names and below the last courier are blank.
spec fn is_copy_of_rows(board: Board, rows: [Row], headings: Headings) -> Bool {
  first = rows.find_where(has_text) else return false
  top = if headings.has_order_names { first + 1 } else { 0 }
  left = if headings.has_courier_names { 1 } else { 0 }
  bottom = top + board.couriers.size
  (every row in rows { row.size == left + board.orders.size })
    and bottom <= rows.size
    and not is_blank_row(rows[bottom - 1])
    and (every index in bottom..rows.size { is_blank_row(rows[index]) })
    and (every order, name in board.orders {
      if headings.has_order_names {
        name == unicode.trim(rows[first][left + order])
      } else {
        name == "Order {order + 1}"
      }
    })
    and (every courier, name in board.couriers {
      if headings.has_courier_names {
        name == unicode.trim(rows[top + courier][0])
      } else {
        name == "Courier {courier + 1}"
      }
    })
    and every courier, cells in board.cells {
      every order, cell in cells { cell.is_written_as(rows[top + courier][left + order]) }
    }
}

spec fn is_blank_row(row: [Text]) -> Bool {
  every cell in row {
    every char in utf8_chars(cell) { is_blank_char(char) }
  }
}

fn has_text(row: Row) -> Bool {
  claim result == not is_blank_row(row)

  row.any(cell => not cell.is_blank())
}

fn likely_headings(lines: [Row]) -> Headings {
  claim result.has_order_names == has_names(lines) and result.has_courier_names == has_names(lines)

  is_named = has_names(lines)
  Headings { has_order_names: is_named, has_courier_names: is_named }
}

// Both sides are taken to have names, unless the very first cell is a number or a cross. Stars
// make no difference, so that a misplaced one is refused, and doesn't turn times into names.
fn has_names(lines: [Row]) -> Bool {
  claim if lines.first_where(has_text) is some(row) {
    result
      == (not is_number(row[0].replace("*", "")) and every cell: Cell {
        if cell.is_written_as(row[0].replace("*", "")) { cell == Cell {} }
      })
  }

  first = lines.first_where(has_text)?.first() else return false
  corner = first.replace("*", "")
  if is_number(corner) { return false }
  (read_cell(corner).is_blank()) catch _ { true }
}

// A number such as 7.5, 7,5 or 1000 is meant as a time, though it will be refused as one.
fn is_number(text: Str) -> Bool { unicode.trim(text).replace(",", ".").to_float() is not none }

// An empty line is kept, since in a table of one column it's a blank cell.
fn read_lines(text: Str) -> List<Row> {
  separator = if text.has('\t') { '\t' } else { csv.guess_separator(text) }

  // Copied cells, and CSV that's typed by hand, don't escape a quotation mark that's in a name.
  leniency = csv.Leniency { quotes: :allow_stray, trim_around_quotes: true }
  strict = csv.repair(text.strip_prefix("\u{feff}") else text, separator, leniency)
  var reader = csv.reader_with_blank_lines(strict, separator)
  lines = reader.read_all() catch problem {
    fail Refusal { message: "Line {problem.line} can't be read. Check its quotation marks." }
  }

  // This takes off the marks that `name_cell` adds.
  if separator == '\t' {
    lines.map(line => line.map(cell => csv.unescape_formula(cell)))
  } else {
    lines
  }
}

// Refuses the rows unless there's at least one, and they're all of the same length.
fn width_of(rows: [Row]) -> Size {
  first = rows.first() else fail Refusal { message: "There's no table here yet." }
  if rows.find_where(row => row.size != first.size) is some(index) {
    cells = rows[index].size.with_noun("cell", "cells")
    fail Refusal { message: "Row {index + 1} has {cells}, but the first row has {first.size}." }
  }

  first.size
}

fn board_from_lines(lines: [Row], headings: Headings) -> Board {
  claim if succeeds { result.forced is none and is_copy(result, lines, headings) }

  filled = lines.filter(has_text)
  width = width_of(filled)
  if headings.has_courier_names { return board_from_rows(filled, width, headings) }

  // Only its position says whose a row is, so a blank one has to keep its place.
  board_from_rows(lines.filter(line => line.size == width), width, headings)
}

fn board_from_rows(rows: [Row], width: Size, headings: Headings) -> Board {
  proved require every row in rows { row.size == width }
  claim if succeeds {
    result.forced is none and is_copy_of_rows(result, rows, headings)
  }

  first = rows.find_where(has_text) else panic("the width is that of a row with text")
  last = rows.find_last_where(has_text) else panic("the width is that of a row with text")
  top = if headings.has_order_names { first + 1 } else { 0 }
  left = if headings.has_courier_names { 1 } else { 0 }
  if top > last or left == width {
    fail Refusal { message: "There are names here, but no times." }
  }

  body = rows[top..last + 1]
  couriers = if headings.has_courier_names {
    body.map(row => row[0])
  } else {
    numbered("Courier", body.size)
  }

  orders = if headings.has_order_names {
    rows[first][left..].list()
  } else {
    numbered("Order", width - left)
  }

  board_of(couriers, orders, body.map(row => row[left..].list()))
}

fn numbered(title: Str, count: Size) -> List<Text> {
  proved require title is "Courier" | "Order"
  claim result.size == count
  claim every index, name in result { unicode.trim(name) == "{title} {index + 1}" }

  List.filled_by(count, index => "{title} {index + 1}")
}

fn board_of(couriers: [Text], orders: [Text], rows: [Row]) -> Board {
  proved require rows.size == couriers.size > 0 and orders.size > 0
  proved require every row in rows { row.size == orders.size }
  claim if succeeds {
    result.forced is none
      and are_trimmed(result.couriers, couriers)
      and are_trimmed(result.orders, orders)
      and every courier, cells in result.cells {
        every order, cell in cells { cell.is_written_as(rows[courier][order]) }
      }
  }

  var board = Board()
  name_side(edit board, :couriers, couriers)
  name_side(edit board, :orders, orders)
  spec named = board
  for courier, row in rows {
    invariant board.couriers == named.couriers
      and board.orders == named.orders
      and board.forced is none

    for order, cell in row {
      invariant board.couriers == named.couriers
        and board.orders == named.orders
        and board.forced is none
      invariant is_filled_up_to(board, rows, courier, order)

      pair = Pair { courier, order }
      entry = read_cell(cell) catch refusal {
        fail Refusal {
          message: "{board.couriers[courier]} to {board.orders[order]}: {refusal.message}",
        }
      }

      if entry.is_marked { refuse_second_star(board, pair) }
      board.type_in(pair, cell)
    }
  }

  board
}

// A typed star replaces an earlier one, but nothing says which of two pasted ones is right.
fn refuse_second_star(board: Board, pair: Pair) {
  if board.cells[pair.courier].any(cell => cell.is_marked) {
    fail Refusal {
      message: "{board.couriers[pair.courier]} has two stars, but a courier takes only one order.",
    }
  }

  if board.courier_sent_to(pair.order) is not none {
    fail Refusal {
      message: "{board.orders[pair.order]} has two stars, but an order gets only one courier.",
    }
  }
}

spec fn are_trimmed(names: [Text], written: [Text]) -> Bool {
  names.size == written.size and every index, name in names { name == unicode.trim(written[index]) }
}

spec fn is_filled_up_to(board: Board, rows: [Row], next_courier: Int, next_order: Int) -> Bool {
  rows.size == board.couriers.size
    and (every row in rows { row.size == board.orders.size })
    and every courier in 0..board.couriers.size {
      every order in 0..board.orders.size {
        if courier < next_courier or (courier == next_courier and order < next_order) {
          board.cells[courier][order].is_written_as(rows[courier][order])
        } else {
          board.cells[courier][order].is_blank()
        }
      }
    }
}

spec fn is_unfilled(board: Board) -> Bool {
  board.forced is none and every row in board.cells {
    every cell in row { cell.is_blank() }
  }
}

fn name_side(edit board: Board, side: Side, names: [Text]) {
  proved require is_unfilled(board) and board.names(side).size == 1 and names.size > 0
  claim is_unfilled(board) and board.names(side.opposite()) == (old board).names(side.opposite())
  claim if succeeds { are_trimmed(board.names(side), names) }

  for index, name in names {
    invariant board.names(side).size == max(index, 1)
    invariant every done in 0..index { board.names(side)[done] == unicode.trim(names[done]) }

    if index > 0 { board.add(side) }
    board.rename(side, index, name)
  }
}

// A word in the corner makes a paste guess that both sides have names.
const corner_text = "Courier"

// Returns the board as tab-separated cells, which `read_board` reads back.
pub fn write_board(board: Board) -> Text {
  var text = "{corner_text}\t{board.orders.map(name => name_cell(name)).join("\t")}\n"
  for courier, name in board.couriers {
    text.add("{name_cell(name)}\t{board.cells[courier].map(time_cell).join("\t")}\n")
  }

  text
}

// The writer would quote a combined order's name for its plus, but one that stands alone between
// plain words is no formula.
fn name_cell(name: Str) -> Text {
  words = name.replace(" + ", " ")
  if escaped(words) == words { name } else { escaped(name) }
}

// A name is quoted if it needs to be, and gets a ' if a spreadsheet would run it as a formula. It's
// written alone, since the writer would otherwise quote the times and blanks beside it too.
fn escaped(name: Str) -> Text {
  var writer = csv.Writer.for_people('\t', line_ending: :lf)
  writer.write_cell(name)
  line = writer.take_text()
  line.strip_suffix("\n") else panic("a written row ends its line")
}

fn time_cell(cell: Cell) -> Text {
  if cell.is_crossed { return "x" }
  minutes = cell.minutes else return ""
  if cell.is_marked { "{minutes}*" } else { "{minutes}" }
}

// A text box turns each CR into LF, and a Windows clipboard turns each LF into CR LF. Either would
// change a copied name that has a line break. So if the box holds just what `write_board` wrote,
// this returns that as it was pasted, and otherwise the box's text with LF for every line break.
pub fn text_to_read(in_box: Str, last_paste: Str) -> Text {
  shown = with_line_feeds(in_box)
  is_as_written = last_paste.starts_with("{corner_text}\t")
    and last_paste.ends_with("\n")
    and not last_paste.ends_with("\r\n")
  if is_as_written and with_line_feeds(last_paste) == shown { last_paste } else { shown }
}

fn with_line_feeds(text: Str) -> Text { text.replace("\r\n", "\n").replace("\r", "\n") }
