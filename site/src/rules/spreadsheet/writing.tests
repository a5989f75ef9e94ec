import random
import ../board { Side }
import ../helpers { csv_of, random_times, times_of }
import ../times { Count, Pair }
import ./reading { read_board }

test "a copy has names, crosses and blanks, but no forced pairing or hidden time" {
  var board = read_board(",Ida,Jon,Kit\nLou,0,5,\nMax,,999,2")
  board.toggle_cross(Pair { courier: 0, order: 1 })
  board.force(Pair { courier: 1, order: 2 })
  expect write_board(board) == "Courier\tIda\tJon\tKit\nLou\t0\tx\t\nMax\t\t999\t2\n"
}

// Each of these means something to a spreadsheet, to CSV or to the guess about names.
const awkward_pieces: List<Text> = [
  "\"",
  "\"\"",
  "'",
  "\t",
  "\n",
  "\r",
  ",",
  ";",
  "|",
  " ",
  "\\",
  "=",
  "+",
  " + ",
  "-",
  "@",
  "*",
  "x",
  "7",
  "007",
  "true",
  "Courier",
  "\u{feff}",
  "\u{200b}",
  "\u{a0}",
  "\u{0}",
  "＝",
  "é",
]

test "a copy is read back with the same names and cells, whatever the names hold" (
  couriers: Count,
  orders: Count,
  any_text: Text,
  seed: u32,
) {
  var rng = random.new(seed), board = read_board(csv_of(random_times(couriers, orders, seed)))
  pieces = awkward_pieces + [any_text]
  for side in Side.all {
    for index in 0..board.names(side).size {
      name = List.filled_by(1 + rng.below(5), _ => pieces[rng.below(pieces.size)]).join("")

      // If the name is blank or taken, the numbered one stays.
      board.rename(side, index, name) catch _ {}
    }
  }

  for _ in 0..rng.below(2 * couriers) {
    board.type_in(Pair { courier: rng.below(couriers), order: rng.below(orders) }, "7*")
  }

  for _ in 0..rng.below(2 * couriers * orders) {
    board.type_in(Pair { courier: rng.below(couriers), order: rng.below(orders) }, "")
  }

  expect read_board(write_board(board)) == board
}

test "a star after a time marks it, and is copied" {
  board = read_board(",Ida,Jon\nKit,4,5*\nLou,0*,x".replace(",", each(",", "\t", ";")))
  expect board.real_dispatch()?.couriers == [1, 0] and board.times() == times_of("4 5 / 0 x")
  expect write_board(board) == "Courier\tIda\tJon\nKit\t4\t5*\nLou\t0*\tx\n"
}
