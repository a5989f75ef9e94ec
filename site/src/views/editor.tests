import test_tabs { css, open_tab }
import ./helpers {
  enter, mark, mark_dinner_rush, marks, open_example, paste_table, real_summary, summary,
}

with test_tabs

test "the best plan is marked in the table, and follows a new time" {
  tab = open_tab("/")
  expect summary(tab) == "5 of 5 served in 51 minutes"
  enter(tab, "Ben to Sam", "1")
  expect summary(tab) == "5 of 5 served in 36 minutes"
  tab.click("Cross out")
  expect tab.texts(css("#times .cell.best")) == ["4", "1", "8", "8", "15"]
}

test "a crossed-out pairing isn't used, and comes back with its minutes" {
  tab = open_tab("/")
  enter(tab, "Ana to Sam", "x")
  expect tab.value("Ana to Sam") == "✕" and summary(tab) == "5 of 5 served in 63 minutes"
  tab.click("Cross out")
  tab.click("Cross out Ana to Sam")
  expect summary(tab) == "5 of 5 served in 51 minutes"
}

test "what isn't whole minutes is refused, and the cell keeps its time" {
  typed = each("7.5", "-2", "1000", "soon")
  tab = open_tab("/")
  enter(tab, "Ben to Priya", typed)
  expect tab.has_text(css(".toast"), "“{typed}” isn't a time.")
  expect tab.value("Ben to Priya") == "9" and summary(tab) == "5 of 5 served in 51 minutes"
}

test "Enter and the arrows keep what was typed, and move on" {
  tab = open_tab("/")
  enter(tab, "Ben to Priya", "8")
  expect tab.is_focused("Cleo to Priya")
  tab.type("Cleo to Rosa", "6")
  tab.press("right")
  expect tab.is_focused("Cleo to Sam")
  enter(tab, "Eli to Quinn", "11")
  expect tab.is_focused("Eli to Quinn") and summary(tab) == "5 of 5 served in 44 minutes"
}

test "a new courier is only used once they have a time" {
  tab = open_tab("/")
  tab.click("Add courier")
  expect tab.is_focused("Name of courier 6") and tab.screen().contains("5 cells are blank.")
  expect summary(tab) == "5 of 5 served in 51 minutes"
  enter(tab, "Name of courier 6", "Ana")
  expect tab.value("Name of courier 6") == "Courier 6"
  enter(tab, "Name of courier 6", "Fay")
  enter(tab, "Fay to Tom", "2")
  expect summary(tab) == "5 of 5 served in 42 minutes"
}

test "removing people shrinks the table, and starts the method again" {
  tab = open_tab("/")
  tab.click("Total")
  for name in ["Ana", "Ben", "Cleo", "Dev"] { tab.click("Remove courier {name}") }
  tab.click("Remove order Priya")
  expect tab.is_disabled("Remove courier Eli") and summary(tab) == "1 of 4 served in 12 minutes"
  expect tab.value("Step") == "1"
}

test "an example replaces the table" {
  tab = open_tab("/")
  open_example(tab, "Blank table")
  expect summary(tab) == "0 of 3 served in 0 minutes"
  open_example(tab, "Only one van")
  expect summary(tab) == "3 of 4 served in 39 minutes"
  open_example(tab, "Wrong courier")
  expect real_summary(tab) == "5 of 5 served in 54 minutes"
}

test "a copied table comes back whole after an example has replaced it" {
  couriers: List<Text> = ["Lee, Jo", "7"]
  orders: List<Text> = [`12" pizza`, `"Sam"`, "x"]
  tab = open_tab("/")
  paste_table(tab, "4,x, / ,7,2")
  for index, name in couriers { enter(tab, "Name of courier {index + 1}", name) }
  for index, name in orders { enter(tab, "Name of order {index + 1}", name) }
  tab.click("Copy table")
  expect tab.is_visible("The table is copied.")
  open_example(tab, "Bridge closed")
  paste_table(tab, tab.copied() else "")
  expect tab.texts(css("#nearest .matrix th")) == orders + couriers
  expect couriers.flat_map(courier => orders.map(order => tab.value("{courier} to {order}")))
    == ["4", "✕", "", "", "7", "2"]
  expect summary(tab) == "2 of 3 served in 6 minutes"
}

test "marks follow a new mark, Undo, a new time, a cross, a removal and a reload" {
  tab = open_tab("/")
  mark_dinner_rush(tab)
  mark(tab, ["Ana to Sam"])
  expect marks(tab) == ["Ana to Sam", "Ben to Rosa", "Cleo to Quinn", "Eli to Tom"]
  expect real_summary(tab) == "4 of 5 served in 57 minutes"
  tab.click("Undo")
  expect real_summary(tab) == "5 of 5 served in 71 minutes"
  enter(tab, "Ben to Rosa", "20")
  expect real_summary(tab) == "5 of 5 served in 68 minutes"
  tab.click("Cross out")
  for _ in 0..2 { tab.click("Cross out Ben to Rosa") }
  expect real_summary(tab) == "4 of 5 served in 48 minutes"
  tab.click("Remove courier Ana")
  tab.reload()
  expect real_summary(tab) == "3 of 5 served in 44 minutes"
  expect marks(tab) == ["Cleo to Quinn", "Dev to Sam", "Eli to Tom"]
  mark(tab, ["Dev to Quinn"])
  expect tab.is_visible("Dev to Quinn is crossed out, so it can't be marked as sent.")
  expect marks(tab) == ["Cleo to Quinn", "Dev to Sam", "Eli to Tom"]
}

test "a second pick unmarks a cell, and so does blanking it, after which it can't be marked" {
  tab = open_tab("/")
  mark(tab, ["Ana to Sam", "Ben to Tom", "Ana to Sam"])
  expect marks(tab) == ["Ben to Tom"]
  enter(tab, "Ben to Tom", "")
  mark(tab, ["Ben to Tom"])
  expect tab.is_visible("Ben to Tom is blank, so it can't be marked as sent.")
  enter(tab, "Ben to Tom", "20")
  expect marks(tab) == [] and real_summary(tab) is none
}

test "a star that's typed after a time marks it, and one without a time is refused" {
  tab = open_tab("/")
  enter(tab, "Ana to Sam", "11*")
  expect marks(tab) == ["Ana to Sam"] and tab.value("Ana to Sam") == "11"
  enter(tab, "Ben to Sam", "9*")
  enter(tab, "Ben to Sam", each("*", "x*"))
  expect tab.has_text(css(".toast"), "A star goes straight after whole minutes")
  expect marks(tab) == ["Ben to Sam"] and tab.value("Ben to Sam") == "9"
  tab.click("Undo")
  expect marks(tab) == ["Ana to Sam"] and tab.value("Ben to Sam") == "✕"
}

test "Clear marks takes them all off, in one step" {
  tab = open_tab("/")
  expect tab.is_disabled("Clear marks")
  mark_dinner_rush(tab)
  tab.click("Clear marks")
  expect marks(tab) == [] and summary(tab) == "5 of 5 served in 51 minutes"
  tab.click("Undo")
  expect real_summary(tab) == "5 of 5 served in 71 minutes"
}

test "the toolbar is one row on a laptop" {
  set_time_limit(2m)
  tab = open_tab("/")
  tab.resize(each(1024, 1280), 800)
  buttons = tab.bounding_boxes(css("#toolbar button"))
  middle = buttons[0].y + buttons[0].height / 2.0
  expect buttons.size == 9 and buttons.all(it => it.y < middle < it.y + it.height)
  expect not tab.overflows_horizontally(css("html, #toolbar"))
}
