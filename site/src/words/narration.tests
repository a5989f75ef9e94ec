import ../rules/examples { Example }
import ../rules/helpers { SmallCount, random_times }
import ../rules/hungarian { solve }

fn story(board: Board) -> List<Narration> {
  steps = solve(board.times()).steps
  List.filled_by(steps.size, index => narrate(board, steps[max(index, 1) - 1].sheet, steps[index]))
}

test "the dinner rush is told from start to finish" {
  told = story(Example.dinner_rush.board())
  expect told.map(step => step.title) == [
    "Start with the delivery times",
    "Subtract each row's minimum",
    "Subtract each column's minimum",
    "Match Ana with Priya",
    "Match Cleo with Quinn",
    "Make room for Ben",
    "Cover the zeros with 3 lines",
    "Adjust the table by 2",
    "Match Dev with Tom",
    "Cover the zeros with 4 lines",
    "Adjust the table by 2",
    "Make room for Eli",
    "Read the total from the original table",
  ]
  expect told[5].detail.contains("So Ben takes Priya, while Ana moves to Sam")
  expect told[10].detail.ends_with("a new zero opens between Eli and Quinn.")
  expect told[12].detail.ends_with("9 + 15 + 8 + 11 + 8 = 51 minutes. Every order is served.")
}

test "the last step names whoever isn't served" {
  last = story(Example.one_van.board()).reversed()[0]
  expect last.detail.ends_with("18 + 9 + 12 = 39 minutes. There's no courier for Wedding.")
  expect story(Example.blank.board()).last()?.detail == "No pairing can be used, so nobody is sent."
}

test "room is only made for a courier with no zero in a free column" (
  couriers: SmallCount,
  orders: SmallCount,
  seed: u32,
) {
  steps = solve(random_times(couriers, orders, seed)).steps
  for index, step in steps {
    if step.move is not :pair { continue }
    before = steps[index - 1].sheet
    [(newcomer, _), _, ..] = chain_of_moves(before, step.sheet) else continue
    for column in 0..before.side {
      expect before.is_paired(column) or before.value(newcomer, column) > 0
    }
  }
}
