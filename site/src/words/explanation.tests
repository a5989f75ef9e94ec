import ../rules/helpers { SmallCount, random_times }
import ../rules/hungarian { solve }
import ../rules/spreadsheet { read_board }

fn answer(csv: Str, order: Size) -> List<Text> {
  board = read_board(csv)
  text = explain(board, solve(board.times()).plan, order).plain_text()
  text.lines().map(line => "{line}")
}

test "a courier is kept for a customer who has nobody else" {
  expect answer(",Priya,Sam\nAna,1,5\nBen,6,x", 0) == [
    "Why didn't Priya get Ana?",
    "Ana is nearest, 1 minute away, but goes to Sam. Priya waits 6 minutes for Ben.",
    "If Ana went to Priya, then at best:",
    "- Priya gets Ana: 5 min sooner",
    "- Sam gets nobody: no longer served",
    "Only 1 order could be served, rather than 2.",
  ]
}

test "an unserved customer is told who was served instead" {
  expect answer(",Priya,Sam\nAna,4,5", 1)[1..] == [
    "Ana is nearest, 5 minutes away, but goes to Priya. Sam isn't served.",
    "If Ana went to Sam, then at best:",
    "- Sam gets Ana: now served",
    "- Priya gets nobody: no longer served",
    "The total wait would rise from 4 to 5 minutes.",
  ]
}

test "a tie is called a tie" {
  expect answer(",Priya,Sam\nAna,4,5\nBen,6,7", 1).last()
    == "It's a tie. The total would still be 11 minutes, so either plan would do."
}

expect answer(",Priya\nAna,x", 0)[0] == "Nobody can reach Priya"

test "every order of any table has an answer" (
  couriers: SmallCount,
  orders: SmallCount,
  seed: u32,
) {
  rows = random_times(couriers, orders, seed).rows
  csv = rows.map(row => row.map(cell => cell.map(it => "{it}") else "x").join(",")).join("\n")
  for order in 0..orders { expect answer(csv, order)[0].contains("Order {order + 1}") }
}
