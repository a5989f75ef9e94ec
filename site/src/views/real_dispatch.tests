import test_tabs { BrowserTab, css, open_tab }
import ./helpers { mark_dinner_rush, paste_table }

with test_tabs

fn overview(tab: BrowserTab) -> List<Text> { tab.texts(css("#real :is(hgroup > *, dd)")) }

test "with no marks, the real dispatch's section says how to make some" {
  tab = open_tab("/")
  expect tab.has_text(css("#real"), "Choose “Mark sent”") and overview(tab) == []
  mark_dinner_rush(tab)
  expect not tab.has_text(css("#real"), "Choose “Mark sent”")
}

test "each customer's real wait is shown beside the best plan's" {
  tab = open_tab("/")
  mark_dinner_rush(tab)
  expect overview(tab) == [
    "The real dispatch adds 20 minutes",
    "Rosa, Sam and Tom wait longer.",
    "5 of 5 served in 51 minutes",
    "5 of 5 served in 71 minutes",
  ]
  expect tab.texts(css("#real .picked:has(.mark)")) == ["4", "23", "11", "21", "12"]
  expect tab.texts(css("#real .cell.best")) == ["11", "9", "8", "8", "15"]
  expect tab.texts(css("#real .delivery.best"))
    == ["Ben, 9 min", "Eli, 15 min", "Cleo, 8 min", "Ana, 11 min", "Dev, 8 min"]
  expect tab.texts(css("#real .delivery.rival"))
    == ["Ana, 4 min", "Cleo, 11 min", "Ben, 23 min", "Dev, 21 min", "Eli, 12 min"]
}

test "a real dispatch that ties does just as well, and nobody waits longer" {
  tab = open_tab("/")
  paste_table(tab, "Courier,Priya,Sam / Ana,4,5* / Ben,6*,7")
  expect overview(tab) == [
    "The real dispatch does just as well",
    "Nobody waits longer.",
    "2 of 2 served in 11 minutes",
    "2 of 2 served in 11 minutes",
  ]
}

test "an order with no mark wasn't served" {
  tab = open_tab("/")
  paste_table(tab, "Courier,Priya,Sam / Ana,4,9 / Ben,6,5 / Cleo,8*,7")
  expect overview(tab) == [
    "The real dispatch serves 1 order fewer",
    "Priya waits longer. Sam is no longer served.",
    "2 of 2 served in 9 minutes",
    "1 of 2 served in 8 minutes",
  ]
  expect tab.texts(css("#real .delivery.rival")) == ["Cleo, 8 min", "not served"]
}
