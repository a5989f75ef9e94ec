import test_tabs { css, open_tab }
import ./helpers { open_example }

with test_tabs

test "each customer's two waits are shown side by side" {
  tab = open_tab("/")
  expect tab.texts(css("#nearest :is(hgroup > *, dd)")) == [
    "Nearest-first adds 20 minutes",
    "Rosa, Sam and Tom wait longer.",
    "5 of 5 served in 51 minutes",
    "5 of 5 served in 71 minutes",
  ]
  expect tab.texts(css("#nearest .picked")) == ["4", "23", "11", "21", "12"]
  expect tab.texts(css("#nearest .cell.best")) == ["11", "9", "8", "8", "15"]
  expect tab.texts(css("#nearest .delivery.best"))
    == ["Ben, 9 min", "Eli, 15 min", "Cleo, 8 min", "Ana, 11 min", "Dev, 8 min"]
  expect tab.texts(css("#nearest .delivery.rival"))
    == ["Ana, 4 min", "Cleo, 11 min", "Ben, 23 min", "Dev, 21 min", "Eli, 12 min"]
  expect tab.texts(css("#nearest .badge"))
    == ["5 min sooner", "4 min sooner", "15 min longer", "10 min longer", "4 min longer"]
}

test "the bars are drawn to one scale" {
  tab = open_tab("/")
  for (percent, label) in [(100, "Ben, 23 min"), (65, "Eli, 15 min"), (17, "Ana, 4 min")] {
    expect tab.texts(css("#nearest .delivery:has([style*='{percent}'])")) == [label]
  }
}

test "a stranded customer is shown, and sorts as the worst off" {
  tab = open_tab("/")
  open_example(tab, "Bridge closed")
  expect tab.texts(css("#nearest :is(hgroup > *, dd)")) == [
    "Nearest-first serves 1 order fewer",
    "Yara is no longer served.",
    "4 of 4 served in 42 minutes",
    "3 of 4 served in 18 minutes",
  ]
  for _ in 0..2 { tab.click("Change") }
  expect tab.texts(css("#nearest .badge"))
    == ["no longer served", "no change", "3 min sooner", "4 min sooner"]
}
