import ../rules/examples { Example }
import ../rules/forcing { solve_forced }
import ../rules/helpers { SmallCount, csv_of, random_times }
import ../rules/hungarian { solve }
import ../rules/spreadsheet/reading { read_board }
import ../rules/times { Pair }

fn story(board: Board) -> List<Narration> {
  steps = solve(board.times()).steps
  List.filled_by(steps.size, index => narrate(board, steps[max(index, 1) - 1].sheet, steps[index]))
}

test "the dinner rush is told from start to finish" {
  told = story(Example.dinner_rush.board())
  expect told.map(step => step.title) == [
    "Start with the delivery times",
    "Subtract each row's minimum",
    "Subtract each column's minimum",
    "Match Ana with Priya",
    "Match Cleo with Quinn",
    "Make room for Ben",
    "Cover the zeros with 3 lines",
    "Adjust the table by 2",
    "Match Dev with Tom",
    "Cover the zeros with 4 lines",
    "Adjust the table by 2",
    "Make room for Eli",
    "Read the total from the original table",
  ]
  expect told[5].detail.contains("So Ben takes Priya, while Ana moves to Sam")
  expect told[5].detail.ends_with("That makes 3 of 5 pairs.")
  expect told[6].detail.ends_with("can't give 5 pairs. The smallest number left uncovered is 2.")
  expect told[10].detail.ends_with("a new zero opens between Eli and Quinn.")
  expect told[12].detail.ends_with("9 + 15 + 8 + 11 + 8 = 51 minutes. Every order is served.")
}

test "the last step names whoever isn't served" {
  last = story(Example.one_van.board()).reversed()[0]
  expect last.detail.ends_with("18 + 9 + 12 = 39 minutes. There's no courier for Wedding.")
  expect story(Example.blank.board()).last()?.detail == "No pairing can be used, so nobody is sent."
}

test "room is only made for a courier with no zero in a free column" (
  couriers: SmallCount,
  orders: SmallCount,
  seed: u32,
) {
  steps = solve(random_times(couriers, orders, seed)).steps
  for index, step in steps {
    if step.move is not :pair { continue }
    before = steps[index - 1].sheet
    [(newcomer, _), _, ..] = chain_of_moves(before, step.sheet) else continue
    for column in 0..before.side {
      expect before.is_paired(column) or before.value(newcomer, column) > 0
    }
  }
}

test "a match names every pair that's new, and no other" (seed: u32) {
  steps = solve(random_times(each(5, 12), each(6, 12), seed)).steps
  for index, step in steps {
    if step.move is not :pair { continue }
    before = steps[index - 1].sheet
    fresh = step.sheet.pairs.list().filter(it => not before.pairs.has(it))
    expect chain_of_moves(before, step.sheet).sorted()
      == fresh.map(it => (it.courier, it.order)).sorted()
  }
}

test "a tie is only said to be broken if fewer customers' couriers then change" {
  var ties = 0
  for seed in 0..300 {
    times = random_times(5, 5, u32(seed))
    if not times.allows(1, 0) { continue }
    best = solve(times).plan
    steps = solve_forced(times, Pair { courier: 1, order: 0 }, best).steps
    index = steps.find_where(step => step.move is :break_tie) else continue
    changes = steps[index - 1..index + 1].map(step => {
      List
        .filled_by(5, order => order)
        .count(order => step.sheet.real_courier(order) != best.couriers[order])
    })

    expect changes[1] < changes[0]
    ties += 1
  }

  expect ties > 0
}

test "the first step mentions a forced pairing, M and stand-ins just when there are some" {
  aim = "The aim is one cell in each row and each column, with the lowest sum."
  price = "A crossed-out cell counts as M, which is more than any real total."
  var board = read_board(",Ida,Jon\nKit,1,2\nLou,3,4")
  expect start(board).detail == aim
  expect start(read_board("1,x\n3,4")).detail == "{aim} {price}"
  expect start(read_board(each("1,2", "1\n2"))).detail
    == "{aim} Stand-ins make the table square, and whoever gets one is left over."
  board.force(Pair { courier: 0, order: 1 })
  expect start(board).detail
    == "{aim} Kit has to take Jon, so the rest of that row and column are crossed out. {price}"
}

// Returns whether the rows, and then the columns, are said to need nothing subtracted.
fn needs_nothing(csv: Str) -> List<Bool> {
  story(read_board(csv))[1..3].map(step => step.detail.ends_with("there's nothing to subtract."))
}

expect needs_nothing("0,2\n0,3") == [true, false] and needs_nothing("1,2\n4,3") == [false, true]

expect story(read_board("7")).last()?.detail
  == "The zeros only chose the pairs. Their real times come to 7 minutes. Every order is served."

test "when real pairs move to make room for a stand-in's, only that one is said to hold a place" {
  told = story(read_board("Courier,Priya,Sam\nAna,4,5\nBen,4,x\nCleo,9,9"))
  expect told.first_where(step => step.title == "Make room for Cleo")?.detail
    == "Cleo has no zero in a free column. So Cleo takes Stand-in 1, while Ben moves to Priya and Ana moves to Sam, still on a zero. That makes 3 of 3 pairs. Cleo's pair with Stand-in 1 only holds a place."
}

test "a match ends by naming just those of its pairs that only hold a place" (
  couriers: SmallCount,
  orders: SmallCount,
  seed: u32,
) {
  times = random_times(couriers, orders, seed)
  (steps, told) = (solve(times).steps, story(read_board(csv_of(times))))
  for index, step in steps {
    if step.move is not :pair { continue }
    ending = told[index].detail.cut_text("That makes").1 else panic("a match counts its pairs")
    var holders = 0
    for Pair { courier, order } in step.sheet.pairs.list() {
      is_new = steps[index - 1].sheet.pairs.couriers[order] != courier
      is_real = courier < couriers and order < orders and times.rows[courier][order] is not none
      rider = if courier < couriers {
        "Courier {courier + 1}"
      } else {
        "Stand-in {courier - couriers + 1}"
      }

      customer = if order < orders { "Order {order + 1}" } else { "Stand-in {order - orders + 1}" }
      expect ending.contains("{rider}'s pair with {customer} only holds a place")
        == (is_new and not is_real)
      if is_new and not is_real { holders += 1 }
    }

    // Besides the count of pairs, there's a sentence for each of those and no other.
    expect ending.bytes.count(byte => byte == '.') == 1 + holders
  }
}
