import test_tabs { css, open_tab }
import ./rules/examples { Example }
import ./views/helpers { enter, open_example, summary }

with test_tabs

test "keys step through the method, except while typing" {
  tab = open_tab("/")
  for key in ["b", "n", "n", "b", "p"] { tab.press(key) }
  expect tab.is_visible("Step 2 of 13") and tab.is_visible("Pause")
  tab.press_in("Name of courier 1", "n")
  expect tab.is_visible("Step 2 of 13")
}

test "keys undo and redo" {
  tab = open_tab("/")
  tab.click("Remove order Quinn")
  tab.press("ctrl+z")
  expect summary(tab) == "5 of 5 served in 51 minutes"
  tab.press("ctrl+shift+z")
  expect summary(tab) == "4 of 4 served in 33 minutes"
}

test "the key for Undo takes back an entry, though the focus is still in the table" {
  tab = open_tab("/")
  enter(tab, "Ben to Priya", "3")
  tab.press("ctrl+z")
  expect tab.value("Ben to Priya") == "9" and summary(tab) == "5 of 5 served in 51 minutes"
}

test "the key for Undo doesn't give one courier's old time to another" {
  tab = open_tab("/")
  enter(tab, "Cleo to Priya", "6")
  tab.click("Remove courier Ana")
  tab.press_in("Eli to Quinn", "ctrl+z")
  expect tab.value("Dev to Priya") == "6" and tab.value("Name of courier 1") == "Ana"
}

test "clicking and typing at random breaks nothing" {
  set_time_limit(10m)
  tab = open_tab("/")
  simulate(only: [], () => tab.run_random_steps(40))
}

test "every example fits a phone" {
  set_time_limit(120s)
  tab = open_tab("/")
  tab.resize(390, 800)
  for example in Example.all {
    open_example(tab, example.title)
    expect not tab.overflows_horizontally(css("html"))
    expect not tab.overflows_horizontally(css("#method .scroller"))
    expect not tab.overflows_horizontally(css("#nearest .waits"))
  }
}
