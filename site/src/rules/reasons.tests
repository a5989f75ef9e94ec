import ./helpers { times_of }
import ./hungarian { solve }

fn reason(table: Str, order: Size) -> Reason {
  times = times_of(table)
  reason_for(times, solve(times).plan, order)
}

fn alternative(table: Str, order: Size) -> (Size, Loss)? {
  :passed_over(other) = reason(table, order) else return none
  (other.pair.courier, other.loss)
}

expect reason("4 5 / 6 20", 1) == :got_nearest
expect reason("4 x / 6 x", 1) == :unreachable

test "a courier who's just as near as the nearest counts as the nearest" {
  expect reason("4 5 / 4 20", 0) == :got_nearest
}

test "sending the nearest courier may cost minutes, an order, or nothing" {
  expect alternative("4 5 / 6 20", 0) == (0, Loss { orders: 0, minutes: 13 })
  expect alternative("4 5 / 6 x", 0) == (0, Loss { orders: 1, minutes: -7 })
  expect alternative("4 5 / 6 7", 1) == (0, no_loss)
}

test "of two nearest couriers, the one who's easier to spare is tried" {
  expect alternative("1 1 x / 1 x 1 / 5 30 10", 0) == (1, Loss { orders: 0, minutes: 5 })
}

test "an unserved order has most to complain of, unless nobody could serve it" {
  for (table, order) in [("x 5 4 / x 20 6", 2), ("4 5 90 / 6 20 90", 2), ("1 9 / 9 1", 0)] {
    times = times_of(table)
    expect most_aggrieved(times, solve(times).plan) == order
  }
}
