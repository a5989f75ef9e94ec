import test_tabs { css, open_tab }
import ./helpers { summary }

with test_tabs

test "a mistake is pointed out, and the table is replaced once it's mended" {
  tab = open_tab("/")
  tab.click("Force Ana to Priya")
  tab.click("Paste")
  tab.type("Cells", ",Ida,Jon\nKit,4,5.5\nLou,6,20")
  expect tab.is_disabled("Replace the table") and tab.has_text(css("#reading"), "Kit to Jon: “5.5”")
  tab.type("Cells", ",Ida,Jon\nKit,4,5\nLou,6,20")
  expect tab.is_visible("Couriers: Kit and Lou. Orders: Ida and Jon.")
  tab.click("Replace the table")
  expect summary(tab) == "2 of 2 served in 11 minutes" and tab.is_visible("Nothing is forced")
}

test "cells that are pasted into the table open the dialog, and Cancel changes nothing" {
  tab = open_tab("/")
  tab.paste("Ben to Priya", "1\t2\n3\t4\n")
  expect tab.value("Cells") == "1\t2\n3\t4\n"
  tab.click("Cancel")
  expect tab.value("Ben to Priya") == "9" and tab.is_disabled("Undo")
}

test "a single cell that's pasted leaves the rest of the table alone" {
  tab = open_tab("/")
  tab.type("Dev to Tom", "")
  tab.paste("Dev to Tom", "7\n")
  tab.press("enter")
  expect summary(tab) == "5 of 5 served in 50 minutes"
}

test "a pasted row that's blank but for one time isn't taken for a single cell" {
  tab = open_tab("/")
  tab.paste("Ben to Priya", "\t\t7\t\t\n")
  expect tab.value("Ben to Priya") == "9" and tab.is_visible("Paste from a spreadsheet")
}

test "of a block of cells, only the first is ever pasted straight into a field" {
  (row, column) = (each(0..3), each(0..3))
  lines = List.filled_by(3, r => {
    List.filled_by(3, c => if (r, c) == (row, column) { "7" } else { "" }).join("\t")
  })

  tab = open_tab("/")
  tab.type("Ben to Priya", "")
  tab.paste("Ben to Priya", lines.join("\r\n"))
  is_first = (row, column) == (0, 0)
  expect tab.value("Ben to Priya").trim() == if is_first { "7" } else { "" }
  expect tab.is_visible("Paste from a spreadsheet") == not is_first
}

test "the largest table is solved" {
  // Each time is its row's number times its column's, so the best plan is the rising diagonal.
  rows =
    List.filled_by(12, row => List.filled_by(12, column => "{(row + 1) * (column + 1)}").join(","))
  tab = open_tab("/")
  tab.click("Paste")
  tab.type("Cells", rows.join("\n"))
  tab.click("Replace the table")
  expect tab.texts(css("#nearest dd"))
    == ["12 of 12 served in 364 minutes", "12 of 12 served in 650 minutes"]
  tab.click("Add order")
  expect tab.is_visible("The table has room for 12 orders.")
}
