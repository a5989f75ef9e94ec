import ../rules/hungarian { solve }
import ../rules/nearest { nearest_first }
import ../rules/spreadsheet/reading { read_board }

test "one customer may be delayed while two others are stranded" {
  board = read_board("""
         , Ida, Jon, Kit, Lou, Mia, Ned
      Ana,   1,   x,   5,   x,   x,   x
      Ben,   2,   x,   x,   x,   x,   x
      Cy ,   x,   1,   x,   5,   x,   x
      Dev,   x,   2,   x,   x,   x,   x
      Eli,   x,   x,   x,   x,   1,   2
      Fay,   x,   x,   x,   x,   2,   9
      """)
  expect who_loses(board, solve(board.times()).plan, nearest_first(board.times()))
    == "Ned waits longer. Kit and Lou are no longer served."
}
