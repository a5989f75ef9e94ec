import ../spreadsheet/reading { read_board }

// A slash stands for a new line.
fn board_of(cells: Str) -> Board { read_board(cells.replace(" / ", "\n")) }

test "two orders become one in the left one's place, with the longer times and the mark" {
  var board = board_of(",Ida,Jon,Kit,Lou / Ana,1,2,3,4* / Ben,8,7,6*,5 / Cleo,0,9,0,9")
  (one, other) = each((1, 3), (3, 1))
  board.combine(one, other)
  expect board == board_of(",Ida,Jon + Lou,Kit / Ana,1,4*,3 / Ben,8,7,6* / Cleo,0,9,0")
}

test "a blank leaves no time, and a cross crosses out the longer time" {
  var board = board_of(",Ida,Jon / A,3, / B,,3 / C,x,3 / D,,x / E,4,6 / F,4,6")
  board.toggle_cross(Pair { courier: 4, order: 0 })
  board.toggle_cross(Pair { courier: 5, order: 1 })
  board.combine(0, 1)
  expect board.cells.map(row => row[0]) == [
    Cell {}, Cell {}, Cell { is_crossed: true }, Cell { is_crossed: true },
    Cell { minutes: 6, is_crossed: true }, Cell { minutes: 6, is_crossed: true },
  ]
}

test "the forced pairing follows its order through a combination, wherever that is" {
  (before, after) = each((0, 0), (1, 1), (2, 2), (3, 1), (4, 3))
  var board = board_of("1,2,3,4,5 / 6,7,8,9,10")
  board.force(Pair { courier: 1, order: Size(before) })
  board.combine(3, 1)
  expect board.forced == Pair { courier: 1, order: Size(after) }
}

fn expect_refused(before: Board, one: Size, other: Size, message: Str) {
  var board = copy before
  board.combine(one, other) catch refusal {
    expect refusal.message == message and board == before
    return
  }

  panic("the orders were combined")
}

test "an order isn't combined with itself, or into a name that's taken" {
  board = board_of(",Ida,Jon,Ida + Jon / Ana,1,2,3")
  expect_refused(board, 1, 1, "Jon is picked twice. Pick two different orders.")
  expect_refused(board, 1, 0, "Two orders can't both be called Ida + Jon. Rename one first.")
}

test "two orders that were sent different couriers aren't combined" {
  expect_refused(
    board_of(",Ida,Jon / Ana,1,2* / Ben,3*,4"),
    0,
    1,
    "Ben is marked as sent to Ida, and Ana to Jon, but an order gets only one courier. "
      + "Take off a mark first.",
  )
}

test "orders aren't combined if whoever is marked or forced for one can't take the other" {
  cell = each("x", "")
  (cells, order) = each((",Ida,Jon / Ana,1*,{cell}", 0), (",Jon,Ida / Ana,{cell},1*", 1))
  var board = board_of(cells)
  expect_refused(
    board,
    0,
    1,
    "Ana is marked as sent to Ida, but can't take Jon. Take off the mark first.",
  )
  board.clear_marks()
  board.force(Pair { courier: 0, order: Size(order) })
  expect_refused(
    board,
    0,
    1,
    "Ana is forced to Ida, but can't take Jon. Release the forced pairing first.",
  )
  board.force(none)
  board.combine(0, 1)
  expect board.times().rows == [[none]]
}
