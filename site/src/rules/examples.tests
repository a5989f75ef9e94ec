import ./findings { finding_for }
import ./hungarian { solve }
import ./nearest { nearest_first }

// Returns the orders served and the total, for the best plan and then for nearest-first.
fn outcomes(example: Example) -> List<(Int, Int)> {
  times = example.board().times()
  [solve(times).plan, nearest_first(times)].map(plan => (Int(plan.served()), plan.total(times)))
}

expect outcomes(:dinner_rush) == [(5, 9 + 15 + 8 + 11 + 8), (5, 4 + 11 + 23 + 21 + 12)]
expect outcomes(:bridge_closed) == [(4, 9 + 10 + 6 + 17), (3, 5 + 7 + 6)]
expect outcomes(:short_staffed) == [(3, 13 + 10 + 7), (3, 18 + 13 + 10)]
expect outcomes(:one_van) == [(3, 18 + 9 + 12), (3, 24 + 9 + 12)]
expect outcomes(:wrong_courier) == [(5, 4 + 7 + 9 + 8 + 10), (5, 4 + 7 + 6 + 22 + 10)]
expect outcomes(:blank) == [(0, 0), (0, 0)]

test "the example with marks has a customer for each of the three findings" {
  board = Example.wrong_courier.board()
  expect board.real_dispatch()?.couriers == [1, 0, 4, 3, 2]
  expect [
    finding_for(board.times(), 0), finding_for(board.times(), 2), finding_for(board.times(), 3),
  ] == [:some_best_plans, :no_best_plan, :every_best_plan]
}
