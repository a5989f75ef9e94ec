import json
import test_tabs { BrowserTab, css, open_tab }
import ./helpers { marks, open_example, paste_table, real_summary, start_paste, summary }

with test_tabs

test "a mistake is pointed out, and the table is replaced once it's mended" {
  tab = open_tab("/")
  tab.click("Force Ana to Priya")
  tab.click("Paste")
  tab.type("Cells", ",Ida,Jon\nKit,4,5.5\nLou,6,20")
  expect tab.is_disabled("Replace the table") and tab.has_text(css("#reading"), "Kit to Jon: “5.5”")
  tab.type("Cells", ",Ida,Jon\nKit,4,5\nLou,6,20")
  expect tab.is_visible("Couriers: Kit and Lou. Orders: Ida and Jon.")
  tab.click("Replace the table")
  expect summary(tab) == "2 of 2 served in 11 minutes" and tab.is_visible("Nothing is forced")
}

test "cells that are pasted into the table open the dialog, and Cancel changes nothing" {
  tab = open_tab("/")
  tab.paste("Ben to Priya", "1\t2\n3\t4\n")
  expect tab.value("Cells") == "1\t2\n3\t4\n"
  tab.click("Cancel")
  expect tab.value("Ben to Priya") == "9" and tab.is_disabled("Undo")
}

test "CSV that's pasted into the table can replace it" {
  tab = open_tab("/")
  tab.paste("Ana to Priya", ",Ida,Jon\nKit,4,5\nLou,6,20")
  tab.click("Replace the table")
  expect summary(tab) == "2 of 2 served in 11 minutes"
}

test "a single cell that's pasted leaves the rest of the table alone" {
  tab = open_tab("/")
  tab.type("Dev to Tom", "")
  tab.paste("Dev to Tom", "7\n")
  tab.press("enter")
  expect summary(tab) == "5 of 5 served in 50 minutes"
}

test "a pasted row that's blank but for one time isn't taken for a single cell" {
  tab = open_tab("/")
  tab.paste("Ben to Priya", "\t\t7\t\t\n")
  expect tab.value("Ben to Priya") == "9" and tab.is_visible("Paste from a spreadsheet")
}

test "of a block of cells, only the first is ever pasted straight into a field" {
  (row, column) = (each(0..3), each(0..3))
  lines = List.filled_by(3, r => {
    List.filled_by(3, c => if (r, c) == (row, column) { "7" } else { "" }).join("\t")
  })

  tab = open_tab("/")
  tab.type("Ben to Priya", "")
  tab.paste("Ben to Priya", lines.join("\r\n"))
  is_first = (row, column) == (0, 0)
  expect tab.value("Ben to Priya").trim() == if is_first { "7" } else { "" }
  expect tab.is_visible("Paste from a spreadsheet") == not is_first
}

test "the largest table is solved" {
  // Each time is its row's number times its column's, so the best plan is the rising diagonal.
  rows =
    List.filled_by(12, row => List.filled_by(12, column => "{(row + 1) * (column + 1)}").join(","))
  tab = open_tab("/")
  paste_table(tab, rows.join(" / "))
  expect tab.texts(css("#nearest dd"))
    == ["12 of 12 served in 364 minutes", "12 of 12 served in 650 minutes"]
  tab.click("Add order")
  expect tab.is_visible("The table has room for 12 orders.")
}

const orders_box = "First row has order names"
const couriers_box = "First column has courier names"

fn boxes(tab: BrowserTab) -> List<Bool> { [orders_box, couriers_box].map(it => tab.is_checked(it)) }

fn reading(tab: BrowserTab) -> Text { tab.texts(css("#reading"))[0] }

test "a paste with only couriers' names keeps its first row" {
  tab = open_tab("/")
  start_paste(tab, "Ana,4,5 / Ben,6,9 / Cleo,1,2")
  expect boxes(tab) == [true, true]
  tab.click(orders_box)
  expect reading(tab) == "Couriers: Ana, Ben and Cleo. Orders: Order 1 and Order 2."
  tab.click("Replace the table")
  expect summary(tab) == "2 of 2 served in 6 minutes"
}

test "a paste with only orders' names keeps its first column" {
  tab = open_tab("/")
  start_paste(tab, "Priya,Sam / 4,5 / 6,9")
  tab.click(couriers_box)
  expect reading(tab) == "Couriers: Courier 1 and Courier 2. Orders: Priya and Sam."
  tab.click("Replace the table")
  expect summary(tab) == "2 of 2 served in 11 minutes"
}

test "a bare grid may start with a blank, but not with a word" {
  tab = open_tab("/")
  start_paste(tab, "n/a,5,7 / 6,1,2 / 3,4,9")
  for box in [orders_box, couriers_box] { tab.click(box) }
  expect reading(tab).starts_with("Courier 1 to Order 1: “n/a” isn't a time.")
  expect tab.is_disabled("Replace the table")
  tab.type("Cells", ",5,7\n6,1,2\n3,4,9")
  tab.click("Replace the table")
  expect tab.count(css("#times .cell")) == 9 and tab.value("Courier 1 to Order 1") == ""
  expect summary(tab) == "3 of 3 served in 10 minutes"
}

test "a number in the corner is ignored once both boxes are on" {
  tab = open_tab("/")
  start_paste(tab, "2027,101,102 / 7,4,5 / 8,6,9")
  expect boxes(tab) == [false, false] and tab.is_disabled("Replace the table")
  for box in [orders_box, couriers_box] { tab.click(box) }
  expect reading(tab) == "Couriers: 7 and 8. Orders: 101 and 102."
  tab.click("Replace the table")
  expect summary(tab) == "2 of 2 served in 11 minutes"
}

test "the boxes follow the guess until one is changed, and then both stay until the dialog closes" {
  tab = open_tab("/")
  start_paste(tab, "1,2")
  expect boxes(tab) == [false, false]
  tab.type("Cells", "Ana,2")
  expect boxes(tab) == [true, true]
  tab.click(orders_box)
  tab.type("Cells", "1,2")
  expect boxes(tab) == [false, true] and reading(tab) == "Couriers: 1. Orders: Order 1."
  tab.click(orders_box)
  tab.type("Cells", "3,4")
  expect boxes(tab) == [true, true]
  tab.click("Cancel")
  start_paste(tab, "1,2")
  expect boxes(tab) == [false, false]
}

// Copies a table, and pastes it over an example, into the dialog or else into a cell.
fn expect_copied_back(name: Str, through_clipboard: fn(Str) -> Text) {
  tab = open_tab("/")
  tab.store(
    :local,
    "board",
    `{"couriers":["Lou"],"orders":[NAME],"cells":[[{"minutes":2}]]}`.replace(
      "NAME",
      json.encode(name),
    ),
  )
  tab.click("Copy table")
  copied = tab.copied() else ""
  expect copied.contains(name)
  open_example(tab, "Bridge closed")
  if each(true, false) {
    start_paste(tab, through_clipboard(copied))
  } else {
    tab.paste("Femi to Uma", through_clipboard(copied))
  }

  tab.click("Replace the table")
  tab.click("Copy table")
  expect tab.copied() == copied and summary(tab) == "1 of 1 served in 2 minutes"
}

test "a copied name keeps its kind of line break" {
  expect_copied_back(each("Ida\nFlat 2", "Ida\r\nFlat 2", "Ida\rFlat 2"), text => text)
}

test "a copied name keeps its line break though the clipboard makes it CR LF, as on Windows" {
  expect_copied_back("Ida\nFlat 2", text => text.replace("\n", "\r\n"))
}

test "a copied table can be edited in the dialog" {
  tab = open_tab("/")
  start_paste(tab, "Courier\tIda\nLou\t2\n")
  tab.type("Cells", "Courier,Jon\nLou,2\n")
  expect reading(tab) == "Couriers: Lou. Orders: Jon."
}

test "a starred time counts as a number for the guess, and is marked" {
  tab = open_tab("/")
  start_paste(tab, "4*,5 / 6,9*")
  expect boxes(tab) == [false, false]
  tab.click("Replace the table")
  expect real_summary(tab) == "2 of 2 served in 13 minutes"
  expect summary(tab) == "2 of 2 served in 11 minutes"
}

test "two stars for one person are refused, and so is a star without a time" {
  tab = open_tab("/")
  for (cells, reason) in [
    ("4*,5* / 6,9", "Courier 1 has two stars"),
    ("4*,5 / 6*,9", "Order 1 has two stars"),
    ("4,x* / 6,9", "Courier 1 to Order 2: “x*” isn't a time."),
    ("4,* / 6,9", "Courier 1 to Order 2: “*” isn't a time."),
  ] {
    start_paste(tab, cells)
    expect reading(tab).starts_with(reason) and tab.is_disabled("Replace the table")
    tab.click("Cancel")
  }
}

test "a star in a name marks nothing" {
  tab = open_tab("/")
  paste_table(tab, "Courier,Sam* / Ana*,4")
  expect tab.value("Ana* to Sam*") == "4" and marks(tab) == []
}

test "a copied table comes back with its marks" {
  tab = open_tab("/")
  paste_table(tab, "Courier,Priya,Sam / Ana,4,5* / Ben,6*,x")
  tab.click("Copy table")
  open_example(tab, "Bridge closed")
  expect marks(tab) == []
  paste_table(tab, tab.copied() else "")
  expect marks(tab) == ["Ana to Sam", "Ben to Priya"]
}

test "an apostrophe before a number or a formula stays in CSV, and comes off tab-separated cells" {
  (separator, order, courier) = each((",", "'007", "'=Ana"), ("\t", "007", "=Ana"))
  tab = open_tab("/")
  paste_table(tab, "Courier,'007 / '=Ana,4".replace(",", separator))
  expect tab.value("Name of order 1") == order and tab.value("Name of courier 1") == courier
}
