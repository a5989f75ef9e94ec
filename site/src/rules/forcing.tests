import ./helpers { SmallCount, all_plans, random_dispatch, random_times, times_of }

fn forced(times: Times, courier: Size, order: Size) -> Plan {
  solve_forced(times, Pair { courier, order }, solve(times).plan).plan
}

test "the others are paired as well as they can be around the forced pair" {
  times = times_of("4 6 9 / 5 10 12 / 3 11 15")
  expect forced(times, 0, 0).couriers == [0, 2, 1]
  expect forced(times, 0, 0).total(times) == 4 + 11 + 12
}

test "a pair is forced even if that strands another order" {
  expect forced(times_of("4 5 / 6 x"), 0, 0).couriers == [0, none]
}

test "of the plans that tie, it disturbs the fewest orders" (seed: u32) {
  times = random_times(each(3, 4), each(3, 4), seed)
  pair = Pair { courier: 1, order: 0 }
  if not times.allows(1, 0) { return }
  baseline = solve(times).plan
  ranks = all_plans(times).filter(plan => plan.has(pair)).map(plan => rank(times, plan, baseline))
  expect ranks.min() == rank(times, forced(times, 1, 0), baseline)
}

fn rank(times: Times, plan: Plan, baseline: Plan) -> (Int, Int, Int) {
  changed = List.filled_by(times.orders, order => plan.couriers[order] != baseline.couriers[order])
  (-plan.served(), plan.total(times), changed.count(it => it))
}

test "of the best plans, it picks one that's closest to the real dispatch" (seed: u32, pick: u32) {
  times = random_times(each(2, 4), each(3, 4), seed)
  real = random_dispatch(times, pick) else return
  expect rank(times, solve_closest(times, real).plan, real)
    == all_plans(times).map(plan => rank(times, plan, real)).min()
}

test "a real dispatch that's as good as any is itself the best plan" {
  times = times_of(each("5 5 5 / 5 5 5", "5 5 / 5 5 / 5 5", "5 5 x / x x 5 / x x 5"))
  for real in all_plans(times).filter(plan => plan.served() == 2) {
    expect solve_closest(times, real).plan == real
  }
}

test "with no marks, the plan and its steps are the plain method's" (
  couriers: SmallCount,
  orders: SmallCount,
  seed: u32,
) {
  times = random_times(couriers, orders, seed)
  expect solve_closest(times, none) == solve(times)
}
