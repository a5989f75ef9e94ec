import ./helpers { SmallCount, random_times, times_of, values_of }

test "a table that was worked by hand goes through the same steps" {
  times = times_of("4 6 9 / 5 10 12 / 3 11 13")
  solution = solve(times)
  expect solution.steps.map(step => values_of(step.sheet)) == [
    "4 6 9 / 5 10 12 / 3 11 13",
    "0 2 5 / 0 5 7 / 0 8 10",
    "0 0 0 / 0 3 2 / 0 6 5",
    "0 0 0 / 0 3 2 / 0 6 5",  // The first pair.
    "0 0 0 / 0 3 2 / 0 6 5",  // The second, for which the first row moves over.
    "0 0 0 / 0 3 2 / 0 6 5",  // Lines through the first row and the first column.
    "2 0 0 / 0 1 0 / 0 4 3",
    "2 0 0 / 0 1 0 / 0 4 3",  // The third pair.
    "2 0 0 / 0 1 0 / 0 4 3",
  ]
  expect solution.plan.couriers == [2, 0, 1]
  expect solution.plan.total(times) == 3 + 6 + 12
}

test "a table of one cell still goes through the moves in order" {
  expect solve(times_of(each("0", "7", "x"))).steps.map(step => step.move)
    == [:start, :subtract_rows, :subtract_columns, :pair, :finish]
}

test "one more order is served, however long that takes" {
  expect solve(times_of("0 999 / 999 x")).plan.couriers == [1, 0]
}

test "if two orders share their only courier, the quicker one is served" {
  expect solve(times_of("9 4 7 / x x 5 / x x 3")).plan.couriers == [none, 0, 2]
}

test "the method sends nobody if everything is crossed out" {
  expect solve(times_of("x x / x x / x x")).plan.couriers == [none, none]
}

// Tries every plan for the orders from `order` on. Returns how few go unserved, and the least
// total.
fn brute_force(times: Times, order: Size, taken: [Size]) -> (Int, Int) {
  if order == times.orders { return (0, 0) }
  skipping = brute_force(times, order + 1, taken)
  var best = (skipping.0 + 1, skipping.1)
  for courier, row in times.rows {
    if taken.has(courier) { continue }
    minutes = row[order] else continue
    (unserved, total) = brute_force(times, order + 1, taken + [courier])
    if (unserved, total + minutes) < best { best = (unserved, total + minutes) }
  }

  best
}

test "the method does as well as trying every plan" (
  couriers: SmallCount,
  orders: SmallCount,
  seed: u32,
) {
  times = random_times(couriers, orders, seed)
  plan = solve(times).plan
  expect (orders - plan.served(), plan.total(times)) == brute_force(times, 0, [])
}

test "the lines cover every zero, and there's one for each pair" (
  couriers: SmallCount,
  orders: SmallCount,
  seed: u32,
) {
  for step in solve(random_times(couriers, orders, seed)).steps {
    :cover(cover) = step.move else continue
    expect (cover.lines.rows + cover.lines.columns).count(it => it) == step.sheet.pairs.served()
    for row in 0..step.sheet.side {
      for column in 0..step.sheet.side {
        if cover.lines.miss(row, column) {
          expect step.sheet.value(row, column) >= cover.amount > 0
        }
      }
    }
  }
}
