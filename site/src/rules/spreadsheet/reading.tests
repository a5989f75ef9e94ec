// These read a paste from end to end, so they also test splitting, guessing and building.
import ../helpers { csv_of, random_times, times_of }
import ../times { Count }

test "names and times are read, whatever separates them" {
  board = read_board(
    ",Priya,Quinn,Rosa\r\nAna,4,x,8\r\nBen,,9,0\r\n\r\n".replace(",", each(",", "\t", ";"))
  )
  expect board.couriers == ["Ana", "Ben"] and board.orders == ["Priya", "Quinn", "Rosa"]
  expect board.times() == times_of("4 x 8 / x 9 0")
}

test "a bare grid of times gets numbered names" {
  board = read_board("x\t5\n6\t7")
  expect board.couriers == ["Courier 1", "Courier 2"] and board.orders == ["Order 1", "Order 2"]
  expect board.times() == times_of("x 5 / 6 7")
}

test "a blank row in a bare grid keeps its place, so no time moves to another courier" {
  expect read_board("1\t2\n\t\n3\t4").times() == times_of("1 2 / x x / 3 4")
  expect read_board("\t\n1\t2").times() == times_of("x x / 1 2")
  expect read_board("1\r\n\r\n3\r\n").times() == times_of("1 / x / 3")
}

test "a blank line that's no courier's row is skipped, and so is a byte order mark" {
  text = each("\n1,2\n\n3,4\n,\n\n", "\u{feff}\"1\",2\n3,4", ",,\n,Ida,Jon\nKit,1,2\n,,\nLou,3,4")
  expect read_board(text).times() == times_of("1 2 / 3 4")
}

test "any table that's allowed is read back as it was written" (
  couriers: Count,
  orders: Count,
  seed: u32,
) {
  times = random_times(couriers, orders, seed)
  separator = each(",", "\t", ";")
  expect read_board(csv_of(times).replace(",", separator)).times() == times

  // These names count down, so they clash with those that new rows and columns get at first.
  customers = List.filled_by(orders, order => "Order {orders - order}")
  riders = List.filled_by(couriers, courier => "Courier {couriers - courier}")
  var text = ",{customers.join(",")}"
  for index, line in csv_of(times).replace("x", each("x", "")).split('\n').list() {
    text.add("\n{riders[index]},{line}")
  }

  board = read_board(text.replace(",", separator))
  expect board.couriers == riders and board.orders == customers and board.times() == times
}

test "whatever a table starts with, it's read as the boxes say" (
  couriers: Count,
  orders: Count,
  seed: u32,
) {
  headings = Headings { has_order_names: each(true, false), has_courier_names: each(true, false) }
  times = random_times(couriers, orders, seed)
  (corner, separator) = (["", "2027", "x", "n/a"][seed % 4], [",", "\t", ";"][seed % 3])
  var riders = numbered("Courier", couriers), customers = numbered("Order", orders)
  var lines: List<Text> = csv_of(times).lines().map(line => "{line}")
  if headings.has_courier_names {
    riders = List.filled_by(couriers, courier => "{courier + 7}")
    for courier, name in riders { lines[courier] = "{name},{lines[courier]}" }
  }

  if headings.has_order_names {
    customers = List.filled_by(orders, order => "{order + 101}")
    lines.insert(0, customers.join(","))
    if headings.has_courier_names { lines[0] = "{corner},{lines[0]}" }
  }

  board = read_board(lines.join("\n").replace(",", separator), chosen: headings)
  expect board.couriers == riders and board.orders == customers and board.times() == times
}

const only_orders = Headings { has_order_names: true, has_courier_names: false }
const only_couriers = Headings { has_order_names: false, has_courier_names: true }

test "a blank row is skipped among named couriers and above the orders, but not among numbered ones" {
  expect read_board(",,\nKit,1,2\n,,\n\nLou,3,4\n,,", chosen: only_couriers).times()
    == times_of("1 2 / 3 4")
  expect read_board(",\n\nIda,Jon\n,\n1,2\n\n,\n3,4\n,", chosen: only_orders).times()
    == times_of("x x / 1 2 / x x / 3 4")
  expect read_board("\nIda\n1\n\n3\n", chosen: only_orders).times() == times_of("1 / x / 3")
}

test "names on one side are refused without times, or if one is missing" {
  no_times = "There are names here, but no times."
  expect problem_with("Ida,Jon\n,", chosen: only_orders) == no_times
  expect problem_with("Kit\nLou", chosen: only_couriers) == no_times
  expect problem_with(",Jon\n1,2", chosen: only_orders) == "Each order needs a name."
  expect problem_with(",1\nLou,2", chosen: only_couriers) == "Each courier needs a name."
}

test "a name may have quotation marks in it" {
  (name, separator) = (each(`12" pizza`, `Joe "Speedy" Lee`, `"Speedy" Joe`), each(",", "\t", ";"))
  board = read_board(",{name},Sam\n{name},,4\nBen,9,5".replace(",", separator))
  expect board.couriers == [name, "Ben"] and board.orders == [name, "Sam"]
  expect board.times() == times_of("x 4 / 9 5")
}

test "a quoted cell may have spaces round it, and keeps its place beside a blank one" {
  board = read_board(
    each(
      `, "Lee, J" , Sam|Ana, , "4"|Ben, "9", `.replace("|", "\n"),
      `,"Lee; J",Sam|Ana,,"4"|Ben,"9",`.replace(",", "\t").replace(";", ",").replace("|", "\n"),
    )
  )
  expect board.orders == ["Lee, J", "Sam"] and board.times() == times_of("x 4 / 9 x")
}

test "order numbers can be names" {
  corner = each("Courier", "", "2027-01-08", "18:30")
  expect read_board("{corner},101,102\n7,4,5").orders == ["101", "102"]
}

fn problem_with(text: Str, chosen: Headings? = none) -> Text {
  _ = read_board(text, chosen: chosen) catch refusal { return refusal.message }
  "none"
}

test "a table that can't be used is refused with the reason" {
  expect problem_with(" \n") == "There's no table here yet."
  expect problem_with(",Priya") == "There are names here, but no times."
  expect problem_with("1,2\n3") == "Row 2 has 1 cell, but the first row has 2."
  expect problem_with(",Sam,Sam\nAna,1,2") == "Two orders can't both be called Sam."
  expect problem_with(",Sam\n,1") == "Each courier needs a name."
  expect problem_with(",Sam,\u{200b}\nAna,1,2") == "Each order needs a name."
  expect problem_with(",Sam\nAna,7.5").starts_with("Ana to Sam: “7.5” isn't a time.")
  expect problem_with(",Sam\n\"Ana,7") == "Line 2 can't be read. Check its quotation marks."
  expect problem_with("1\n".repeat(13)) == "The table has room for 12 couriers."
}

test "a mistyped first time doesn't turn a bare grid's first row and column into names" {
  expect problem_with("7.5\t8\t3\n6\t9\t4").starts_with("Courier 1 to Order 1: “7.5” isn't a time.")
}

test "a number that isn't a time is refused wherever it is in a bare grid" (seed: u32) {
  number = each("7.5", " 7,5 ", "1000", "-3", "1,200")
  (couriers, orders) = each((1, 1), (1, 3), (3, 1), (2, 2), (3, 4))
  lines = csv_of(random_times(couriers, orders, seed)).lines()
  for courier in 0..couriers {
    for order in 0..orders {
      var cells: List<Row> = lines.map(line => line.split(',').list().map(cell => "{cell}"))
      cells[courier][order] = "\"{number}\""
      expect problem_with(cells.map(row => row.join("\t")).join("\n"))
        .starts_with("Courier {courier + 1} to Order {order + 1}: “{number.trim()}” isn't a time.")
    }
  }
}

test "no pasted text makes the reader panic" (text: Text, chosen: Headings?) {
  _ = problem_with(text, chosen: chosen)
}

test "a second star is refused with that person's name, wherever the two are" {
  (first, second) = (each(0..9), each(0..9))
  if first == second { return }
  cells = List.filled_by(9, at => if at == first or at == second { "5*" } else { "5" })
  expect problem_with(cells.chunks(3).map(row => row.join(",")).join("\n"))
    == if first / 3 == second / 3 {
      "Courier {first / 3 + 1} has two stars, but a courier takes only one order."
    } else if first % 3 == second % 3 {
      "Order {first % 3 + 1} has two stars, but an order gets only one courier."
    } else {
      "none"
    }
}

test "a misplaced star in the first cell doesn't turn a bare grid's times into names" {
  first = each("x*", "4 *", "4**", "*4", "7.5*")
  expect problem_with("{first},5\n6,9").starts_with("Courier 1 to Order 1: “{first}” isn't a time.")
}

expect read_board("*,Sam\nAna,4").orders == ["Sam"]
