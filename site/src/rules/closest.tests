import ./helpers { SmallCount, all_plans, random_dispatch, random_times, rank, times_of }

test "the best plan that's shown is one that's closest to the real dispatch" (
  seed: u32,
  pick: u32,
) {
  times = random_times(each(2, 4), each(3, 4), seed)
  real = random_dispatch(times, pick) else return
  expect rank(times, solve_closest(times, real).plan, real)
    == all_plans(times).map(plan => rank(times, plan, real)).min()
}

test "a real dispatch that's as good as any is itself the best plan" {
  times = times_of(each("5 5 5 / 5 5 5", "5 5 / 5 5 / 5 5", "5 5 x / x x 5 / x x 5"))
  for real in all_plans(times).filter(plan => plan.served() == 2) {
    expect solve_closest(times, real).plan == real
  }
}

test "with no marks, the plan and its steps are the plain method's" (
  couriers: SmallCount,
  orders: SmallCount,
  seed: u32,
) {
  times = random_times(couriers, orders, seed)
  expect solve_closest(times, none) == solve(times)
}
