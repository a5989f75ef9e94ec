import ./helpers { times_of }

test "the first order takes its nearest courier, whatever that costs the second" {
  times = times_of("4 5 / 6 20")
  plan = nearest_first(times)
  expect plan.couriers == [0, 1]
  expect plan.total(times) == 24
}

test "an order is stranded if its only courier has gone" {
  times = times_of("4 5 / 6 x")
  plan = nearest_first(times)
  expect plan.couriers == [0, none]
  expect (plan.served(), plan.total(times)) == (1, 4)
}

test "nearest-first gives a tie to the courier who's listed first" {
  expect nearest_first(times_of("9 / 3 / 3")).couriers == [1]
  expect nearest_first(times_of("1 3 / 9 4 / 9 3 / 9 3")).couriers == [0, 2]
}

test "nearest-first sends nobody if everything is crossed out" {
  expect nearest_first(times_of("x x / x x")).couriers == [none, none]
}
