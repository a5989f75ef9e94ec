const corner = Pair { courier: 1, order: 1 }

// Returns a board of two by two, whose last cell is 7 minutes and is forced.
fn small_board() -> Board {
  var board = Board()
  board.rename(:couriers, 0, "Ana")
  board.add(:couriers)
  board.add(:orders)
  board.type_in(corner, " 7 ")
  board.force(corner)
  board
}

test "crossing out a forced cell releases it, and restoring it brings its minutes back" {
  var board = small_board()
  if each(true, false) { board.toggle_cross(corner) } else { board.type_in(corner, "x") }
  expect board.forced is none and board.times().minutes(1, 1) is none
  expect board.force(corner) fails Refusal { .. }
  board.toggle_cross(corner)
  expect board.times().minutes(1, 1) == 7
}

test "the forced pairing follows its people, and goes when one of them does" {
  var board = small_board()
  board.remove(:couriers, 0)
  expect board.forced == Pair { courier: 0, order: 1 }
  board.remove(:orders, 1)
  expect board.forced is none
  expect board.remove(each(Side.couriers, Side.orders), 0) fails Refusal { .. }
}

test "names are never blank or repeated" {
  var board = small_board()
  expect board.rename(:couriers, 1, each("", " ", "\u{200b}", "Ana ")) fails Refusal { .. }
  board.rename(:couriers, 1, "Courier 3")
  board.add(:couriers)
  expect board.couriers == ["Ana", "Courier 3", "Courier 4"]
}

test "a thirteenth order is refused" {
  var board = small_board()
  for _ in 2..12 { board.add(:orders) }
  expect board.add(:orders) fails Refusal { message: "The table has room for 12 orders." }
}

// Returns a board of three by three, with 5 minutes in every cell, and these cells marked.
fn marked_board(marks: [(Size, Size)]) -> Board {
  var board = Board()
  for side in [Side.couriers, Side.couriers, Side.orders, Side.orders] { board.add(side) }
  for courier in 0..3 {
    for order in 0..3 { board.type_in(Pair { courier, order }, "5") }
  }

  for (courier, order) in marks { board.toggle_mark(Pair { courier, order }) }
  board
}

fn sent(board: Board) -> List<Size?>? { board.real_dispatch()?.couriers }

test "a new mark takes off any other in its row or column, and a second pick takes it off" {
  expect sent(marked_board([(0, 1), (1, 2), (2, 0)])) == [2, 0, 1]
  expect sent(marked_board([(0, 1), (1, 2), (2, 0), (0, 2)])) == [2, none, 0]
  expect sent(marked_board([(0, 1), (0, 1)])) is none
}

test "a cell that's blanked or crossed out loses its mark for good, and can't be marked" {
  var board = marked_board([(1, 1), (2, 0)])
  text = each(some(""), some("x"), none)
  if text is some(typed) { board.type_in(corner, typed) } else { board.toggle_cross(corner) }
  expect board.toggle_mark(corner) fails Refusal { .. }
  if text == "" { board.type_in(corner, "5") } else { board.toggle_cross(corner) }
  expect board == marked_board([(2, 0)])
}

test "a mark stays with its people through other edits, until one of them goes" {
  var board = marked_board([(1, 1), (2, 0)])
  board.type_in(corner, "20")
  board.rename(:couriers, 1, "Ben")
  board.force(Pair { courier: 1, order: 0 })
  board.add(:orders)
  board.remove(:couriers, 0)
  expect sent(board) == [1, 0, none, none]
  board.remove(:orders, 0)
  expect sent(board) == [0, none, none]
  board.remove(:couriers, 0)
  expect sent(board) is none
}

test "clearing the marks leaves the times" {
  var board = marked_board([(1, 1), (2, 0)])
  board.clear_marks()
  expect board == marked_board([])
}
