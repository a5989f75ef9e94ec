// What to say about each step of the method.
import ../rules/board { Board }
import ../rules/working { Cover, Step }
import ../rules/worksheet { Worksheet }
import ./phrases { count_of_m, listed, minutes_text, value_text }

pub data Narration { title: Text, detail: Text }

// A worksheet's rows or columns go on past the real names, if it has stand-ins.
pub fn name_at(names: [Text], index: Size) -> Text {
  names.get(index) else "Stand-in {index - names.size + 1}"
}

// `before` is the worksheet as the previous step left it.
pub fn narrate(board: Board, before: Worksheet, step: Step) -> Narration {
  match step.move {
    :start => start(board)
    :subtract_rows => Narration {
      title: "Subtract each row's minimum",
      detail: if before.row_cuts == step.sheet.row_cuts {
        "Every row already has a zero, so there's nothing to subtract."
      } else {
        "Every plan uses one cell from each row, so this lowers all plans alike, and the best stays the best. Each row now has a zero."
      },
    }
    :subtract_columns => Narration {
      title: "Subtract each column's minimum",
      detail: if before.column_cuts == step.sheet.column_cuts {
        "Every column already has a zero, so there's nothing to subtract."
      } else {
        "Each column now has a zero too. No cell is below zero, so a plan that uses only zeros can't be beaten."
      },
    }
    :pair => pair(board, before, step.sheet)
    :cover(cover) => covering(step.sheet, cover)
    :adjust(cover) => adjustment(board, cover)
    :break_tie => Narration {
      title: "Break a tie",
      detail: if board.forced is none {
        "Another set of zeros is just as quick, and is closer to the real dispatch. Use that one, so that dispatch isn't blamed for a choice that was just as good."
      } else {
        "Another set of zeros is just as quick, and changes fewer customers' couriers. Use that one, so that the forced pairing is blamed only for what it causes."
      },
    }
    :finish => finish(board, step.sheet)
  }
}

fn start(board: Board) -> Narration {
  var sentences: List<Text> = [
    "The aim is one cell in each row and each column, with the lowest sum.",
  ]
  if board.forced is some(forced) {
    sentences.push(
      "{board.couriers[forced.courier]} has to take {board.orders[forced.order]}, so the rest of that row and column are crossed out."
    )
  }

  if board.forced is not none or board.times().rows.any(row => row.has(none)) {
    sentences.push("A crossed-out cell counts as M, which is more than any real total.")
  }

  if board.couriers.size != board.orders.size {
    sentences.push("Stand-ins make the table square, and whoever gets one is left over.")
  }

  Narration { title: "Start with the delivery times", detail: sentences.join(" ") }
}

fn pair(board: Board, before: Worksheet, after: Worksheet) -> Narration {
  moves = chain_of_moves(before, after)
  (row, column) = moves[0]
  (courier, order) = (name_at(board.couriers, row), name_at(board.orders, column))
  progress = "That makes {after.pairs.served()} of {after.side.with_noun("pair", "pairs")}."
  caveat = moves.map(((r, c)) => place_holding(board, after, r, c)).join("")

  if moves.size == 1 {
    return Narration {
      title: "Match {courier} with {order}",
      detail: "Their cell is a zero, and both are free. {progress}{caveat}",
    }
  }

  others =
    moves[1..].map(((r, c)) => "{name_at(board.couriers, r)} moves to {name_at(board.orders, c)}")
  Narration {
    title: "Make room for {courier}",
    detail: "{courier} has no zero in a free column. So {courier} takes {order}, while {listed(others)}, still on a zero. {progress}{caveat}",
  }
}

// Returns a sentence to add if this pair only holds a place, and nothing if it's a real one.
fn place_holding(board: Board, sheet: Worksheet, row: Size, column: Size) -> Text {
  if sheet.times.allows(row, column) { return "" }
  (courier, order) = (name_at(board.couriers, row), name_at(board.orders, column))
  is_crossed = row < board.couriers.size and column < board.orders.size
  reason = if is_crossed { ", since its cell is crossed out" } else { "" }
  " {courier}'s pair with {order} only holds a place{reason}."
}

// Returns each row that moved and its new column. The newcomer is first, and each of the others was
// displaced by the one before it.
pub fn chain_of_moves(before: Worksheet, after: Worksheet) -> List<(Size, Size)> {
  var moves = List<(Size, Size)>()
  var moving =
    after.pairs.couriers.filter_map(row => row).first_where(row => not before.pairs.is_busy(row))
  while moving is some(row) {
    column = after.pairs.couriers.find(row) else panic("a row that was paired stays paired")
    moves.push((row, column))
    moving = before.pairs.couriers[column]
  }

  moves
}

fn covering(sheet: Worksheet, cover: Cover) -> Narration {
  count = sheet.pairs.served()
  warning = if count_of_m(cover.amount) == 0 {
    ""
  } else {
    " M is the price of a crossed-out cell, so the crosses are going to cost an order."
  }

  Narration {
    title: "Cover the zeros with {count.with_noun("line", "lines")}",
    detail: "Every zero is under a line, and a line can hold only one pair, so these zeros can't give {sheet.side} pairs. The smallest number left uncovered is {value_text(cover.amount)}.{warning}",
  }
}

fn adjustment(board: Board, cover: Cover) -> Narration {
  amount = value_text(cover.amount)
  courier = name_at(board.couriers, cover.smallest.courier)
  order = name_at(board.orders, cover.smallest.order)
  Narration {
    title: "Adjust the table by {amount}",
    detail: "Subtract {amount} from each uncovered cell, and add it wherever two lines cross. The pairs so far stay on zeros, and a new zero opens between {courier} and {order}.",
  }
}

fn finish(board: Board, sheet: Worksheet) -> Narration {
  (plan, times) = (sheet.real_pairs(), board.times())
  var terms = List<Text>(), unserved = List<Text>()
  for order, name in board.orders {
    if plan.wait(times, order) is some(minutes) {
      terms.push("{minutes}")
    } else {
      unserved.push(name)
    }
  }

  title = "Read the total from the original table"
  if terms.is_empty() {
    return Narration { title, detail: "No pairing can be used, so nobody is sent." }
  }

  sum = if terms.size == 1 { "" } else { "{terms.join(" + ")} = " }
  outcome = if unserved.is_empty() {
    "Every order is served."
  } else {
    "There's no courier for {listed(unserved)}."
  }

  Narration {
    title,
    detail: "The zeros only chose the pairs. Their real times come to {sum}{minutes_text(plan.total(times))}. {outcome}",
  }
}
