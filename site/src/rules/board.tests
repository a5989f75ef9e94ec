import ./spreadsheet { read_board }

const corner = Pair { courier: 1, order: 1 }

// Returns a board of two by two, whose last cell is 7 minutes and is forced.
fn small_board() -> Board {
  var board = Board()
  board.rename(:couriers, 0, "Ana")
  board.add(:couriers)
  board.add(:orders)
  board.type_in(corner, " 7 ")
  board.force(corner)
  board
}

expect read_cell("0") == Cell { minutes: 0 } and read_cell("999") == Cell { minutes: 999 }
expect read_cell(each("7.5", "-3", "1000", "soon", "99999999999999999999")) fails Refusal { .. }
expect read_cell(each("9*", " 9* ")) == Cell { minutes: 9, is_marked: true }
expect read_cell(each("*", "x*", "-*", "9 *", "9**", "*9", "7.5*", "1000*")) fails Refusal { .. }

test "crossing out a forced cell releases it, and restoring it brings its minutes back" {
  var board = small_board()
  if each(true, false) { board.toggle_cross(corner) } else { board.type_in(corner, "x") }
  expect board.forced is none and board.times().minutes(1, 1) is none
  expect board.force(corner) fails Refusal { .. }
  board.toggle_cross(corner)
  expect board.times().minutes(1, 1) == 7
}

test "the forced pairing follows its people, and goes when one of them does" {
  var board = small_board()
  board.remove(:couriers, 0)
  expect board.forced == Pair { courier: 0, order: 1 }
  board.remove(:orders, 1)
  expect board.forced is none
  expect board.remove(each(Side.couriers, Side.orders), 0) fails Refusal { .. }
}

test "names are never blank or repeated" {
  var board = small_board()
  expect board.rename(:couriers, 1, each("", " ", "\u{200b}", "Ana ")) fails Refusal { .. }
  board.rename(:couriers, 1, "Courier 3")
  board.add(:couriers)
  expect board.couriers == ["Ana", "Courier 3", "Courier 4"]
}

test "a thirteenth order is refused" {
  var board = small_board()
  for _ in 2..12 { board.add(:orders) }
  expect board.add(:orders) fails Refusal { message: "The table has room for 12 orders." }
}

// Returns a board of three by three, with 5 minutes in every cell, and these cells marked.
fn marked_board(marks: [(Size, Size)]) -> Board {
  var board = Board()
  for side in [Side.couriers, Side.couriers, Side.orders, Side.orders] { board.add(side) }
  for courier in 0..3 {
    for order in 0..3 { board.type_in(Pair { courier, order }, "5") }
  }

  for (courier, order) in marks { board.toggle_mark(Pair { courier, order }) }
  board
}

fn sent(board: Board) -> List<Size?>? { board.real_dispatch()?.couriers }

test "a new mark takes off any other in its row or column, and a second pick takes it off" {
  expect sent(marked_board([(0, 1), (1, 2), (2, 0)])) == [2, 0, 1]
  expect sent(marked_board([(0, 1), (1, 2), (2, 0), (0, 2)])) == [2, none, 0]
  expect sent(marked_board([(0, 1), (0, 1)])) is none
}

test "a cell that's blanked or crossed out loses its mark for good, and can't be marked" {
  var board = marked_board([(1, 1), (2, 0)])
  text = each(some(""), some("x"), none)
  if text is some(typed) { board.type_in(corner, typed) } else { board.toggle_cross(corner) }
  expect board.toggle_mark(corner) fails Refusal { .. }
  if text == "" { board.type_in(corner, "5") } else { board.toggle_cross(corner) }
  expect board == marked_board([(2, 0)])
}

test "a mark stays with its people through other edits, until one of them goes" {
  var board = marked_board([(1, 1), (2, 0)])
  board.type_in(corner, "20")
  board.rename(:couriers, 1, "Ben")
  board.force(Pair { courier: 1, order: 0 })
  board.add(:orders)
  board.remove(:couriers, 0)
  expect sent(board) == [1, 0, none, none]
  board.remove(:orders, 0)
  expect sent(board) == [0, none, none]
  board.remove(:couriers, 0)
  expect sent(board) is none
}

test "clearing the marks leaves the times" {
  var board = marked_board([(1, 1), (2, 0)])
  board.clear_marks()
  expect board == marked_board([])
}

// A slash stands for a new line.
fn board_of(cells: Str) -> Board { read_board(cells.replace(" / ", "\n")) }

test "two orders become one in the left one's place, with the longer times and the mark" {
  var board = board_of(",Ida,Jon,Kit,Lou / Ana,1,2,3,4* / Ben,8,7,6*,5 / Cleo,0,9,0,9")
  (one, other) = each((1, 3), (3, 1))
  board.combine(one, other)
  expect board == board_of(",Ida,Jon + Lou,Kit / Ana,1,4*,3 / Ben,8,7,6* / Cleo,0,9,0")
}

test "a blank leaves no time, and a cross crosses out the longer time" {
  var board = board_of(",Ida,Jon / A,3, / B,,3 / C,x,3 / D,,x / E,4,6 / F,4,6")
  board.toggle_cross(Pair { courier: 4, order: 0 })
  board.toggle_cross(Pair { courier: 5, order: 1 })
  board.combine(0, 1)
  expect board.cells.map(row => row[0]) == [
    Cell {}, Cell {}, Cell { is_crossed: true }, Cell { is_crossed: true },
    Cell { minutes: 6, is_crossed: true }, Cell { minutes: 6, is_crossed: true },
  ]
}

test "the forced pairing follows its order through a combination, wherever that is" {
  (before, after) = each((0, 0), (1, 1), (2, 2), (3, 1), (4, 3))
  var board = board_of("1,2,3,4,5 / 6,7,8,9,10")
  board.force(Pair { courier: 1, order: Size(before) })
  board.combine(3, 1)
  expect board.forced == Pair { courier: 1, order: Size(after) }
}

fn expect_refused(before: Board, one: Size, other: Size, message: Str) {
  var board = copy before
  board.combine(one, other) catch refusal {
    expect refusal.message == message and board == before
    return
  }

  panic("the orders were combined")
}

test "an order isn't combined with itself, or into a name that's taken" {
  board = board_of(",Ida,Jon,Ida + Jon / Ana,1,2,3")
  expect_refused(board, 1, 1, "Jon is picked twice. Pick two different orders.")
  expect_refused(board, 1, 0, "Two orders can't both be called Ida + Jon. Rename one first.")
}

test "two orders that were sent different couriers aren't combined" {
  expect_refused(
    board_of(",Ida,Jon / Ana,1,2* / Ben,3*,4"),
    0,
    1,
    "Ben is marked as sent to Ida, and Ana to Jon, but an order gets only one courier. "
      + "Take off a mark first.",
  )
}

test "orders aren't combined if whoever is marked or forced for one can't take the other" {
  cell = each("x", "")
  (cells, order) = each((",Ida,Jon / Ana,1*,{cell}", 0), (",Jon,Ida / Ana,{cell},1*", 1))
  var board = board_of(cells)
  expect_refused(
    board,
    0,
    1,
    "Ana is marked as sent to Ida, but can't take Jon. Take off the mark first.",
  )
  board.clear_marks()
  board.force(Pair { courier: 0, order: Size(order) })
  expect_refused(
    board,
    0,
    1,
    "Ana is forced to Ida, but can't take Jon. Release the forced pairing first.",
  )
  board.force(none)
  board.combine(0, 1)
  expect board.times().rows == [[none]]
}
