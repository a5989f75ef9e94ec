import ./helpers { all_plans, random_times, rank, times_of }
import ./hungarian { solve }

fn forced(times: Times, courier: Size, order: Size) -> Plan {
  solve_forced(times, Pair { courier, order }, solve(times).plan).plan
}

test "everyone else is paired as well as they can be around the forced pair" {
  times = times_of("4 6 9 / 5 10 12 / 3 11 15")
  expect forced(times, 0, 0).couriers == [0, 2, 1]
  expect forced(times, 0, 0).total(times) == 4 + 11 + 12
}

test "a pair is forced even if that strands another order" {
  expect forced(times_of("4 5 / 6 x"), 0, 0).couriers == [0, none]
}

test "of the forced plans that tie, the one that disturbs the fewest orders is picked" (seed: u32) {
  times = random_times(each(3, 4), each(3, 4), seed)
  pair = Pair { courier: 1, order: 0 }
  if not times.allows(1, 0) { return }
  baseline = solve(times).plan
  ranks = all_plans(times).filter(plan => plan.has(pair)).map(plan => rank(times, plan, baseline))
  expect ranks.min() == rank(times, forced(times, 1, 0), baseline)
}
