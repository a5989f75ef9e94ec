import ./helpers { all_plans, random_times, times_of }

expect finding_for(times_of("4 5 / 6 20"), 1) == :every_best_plan
expect finding_for(times_of("4 5 / 6 20"), 0) == :no_best_plan
expect finding_for(times_of("4 5 / 6 7"), each(0, 1)) == :some_best_plans

test "it's no tie if the best plans only differ in which of the nearest couriers goes" {
  expect finding_for(times_of("4 / 4 / 9"), 0) == :every_best_plan
}

test "a best plan that leaves the customer unserved doesn't give them a nearest courier" {
  expect finding_for(times_of("4 4"), each(0, 1)) == :some_best_plans
  expect finding_for(times_of(each("4 5", "4 x")), 1) == :no_best_plan
}

test "a finding is what looking at every best plan gives" (seed: u32) {
  times = random_times(each(2, 4), each(3, 4), seed)
  plans = all_plans(times)
  lowest = plans.map(plan => (-plan.served(), plan.total(times))).min()
  best = plans.filter(plan => (-plan.served(), plan.total(times)) == lowest)
  for order in 0..times.orders {
    shortest = times.rows.filter_map(row => row[order]).min() else continue
    giving = best.count(plan => plan.wait(times, order) == shortest)
    expect finding_for(times, order)
      == if giving == best.size {
        :every_best_plan
      } else if giving == 0 {
        :no_best_plan
      } else {
        :some_best_plans
      }
  }
}
