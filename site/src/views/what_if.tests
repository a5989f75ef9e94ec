import test_tabs { css, open_tab, role, wait }
import ./helpers { enter, mark_dinner_rush, open_example, paste_table, summary }

with test_tabs

test "the nearest courier is forced, and the replay ends with who waits longer" {
  tab = open_tab("/")
  tab.click("Total")
  tab.click("Force it and replay")
  expect tab.value("Step") == "1" and tab.is_focused("Pause")
  expect tab.texts(css(".notice p"))
    == ["Forced: Ana to Priya. That adds 12 minutes. Rosa and Sam wait longer."]
  expect tab.texts(css("#worksheet .value"))[..7] == ["4", "✕", "✕", "✕", "✕", "✕", "22"]
  wait(2m)
  expect tab.attribute(css("path.forced"), "d") == "M0 50 C45 50 55 50 100 50"
  expect tab.texts(css("#worksheet .value"))[..7] == ["4", "25", "25", "11", "26", "9", "22"]
  expect tab.has_text(css(".narration"), "4 + 15 + 23 + 13 + 8 = 63 minutes")
  expect tab.texts(css("#drawing .wait"))
    == ["4 min (−5)", "15 min", "23 min (+15)", "13 min (+2)", "8 min"]
  expect tab.texts(css("#force .badge"))
    == ["5 min sooner", "no change", "15 min longer", "2 min longer", "no change"]
  expect summary(tab) == "5 of 5 served in 51 minutes"

  tab.click("Release")
  expect tab.is_visible("Step 1 of 13") and tab.is_visible("Nothing is forced")
}

test "each cell says what forcing it would cost" {
  tab = open_tab("/")
  open_example(tab, "Blank table")
  for (courier, order, minutes) in [(1, 1, 4), (1, 2, 5), (2, 1, 6), (3, 1, 8)] {
    enter(tab, "Courier {courier} to Order {order}", "{minutes}")
  }

  expect tab.texts(css("#force .cell small")) == ["−1 order", "best", "best", "+2 min"]
  expect tab.texts(css("#force .cell.best")) == ["5 best", "6 best"]
  enter(tab, "Courier 3 to Order 1", "6")
  expect tab.texts(css("#force .cell small")).sorted() == ["best", "best", "tie", "−1 order"]
}

test "only one pairing is forced at a time, and a second click releases it" {
  tab = open_tab("/")
  tab.click("Force Ana to Priya")
  tab.click("Force Dev to Tom")
  expect tab.count(css("#force .picked")) == 1
  expect tab.texts(css("#force hgroup > *"))
    == ["Sending Dev to Tom does just as well", "Nobody waits longer."]
  tab.click("Force Dev to Tom")
  expect tab.is_visible("Nothing is forced") and tab.is_disabled("Replay with it forced")
}

test "a forced pairing can be crossed out or removed in the middle of its replay" {
  tab = open_tab("/")
  tab.click("Force Eli to Tom")
  tab.click("Replay with it forced")
  wait(10s)
  match each(0..3) {
    0 => enter(tab, "Eli to Tom", "x")
    1 => tab.click("Remove courier Eli")
    else => tab.click("Remove order Tom")
  }

  expect tab.is_visible("Nothing is forced") and tab.value("Step") == "1"
}

test "a tie elsewhere in the table isn't blamed on the forced pairing" {
  tab = open_tab("/")
  paste_table(tab, "23,x,15,x / x,x,12,x / 17,x,x,1 / x,x,x,1")
  tab.click("Force Courier 1 to Order 1")
  expect tab.texts(css("#force tr:last-child .delivery"))
    == ["Courier 4, 1 min", "Courier 4, 1 min"]
  tab.click("Total")
  tab.click("Back")
  expect tab.is_visible("Break a tie")
}

// The courier's row and the order's column differ here, so that a swap of the two would show.
test "a pairing off the diagonal is forced, and marked wherever it's shown" {
  tab = open_tab("/")
  paste_table(tab, ",Ida,Jon,Kit / Lou,5,4,30 / Max,20,6,40")
  tab.click(role(:tab, "Jon"))
  tab.click(each("Force it and replay", "Force Lou to Jon"))
  expect tab.texts(css(".notice p"))
    == ["Forced: Lou to Jon. That adds 13 minutes. Ida waits longer."]
  expect tab.texts(css("#force .picked")) == ["4 +13 min"]
  expect tab.texts(css("#worksheet .value")) == ["✕", "4", "✕", "20", "✕", "40", "0", "0", "0"]
  expect tab.texts(css("#worksheet .forced .value")) == ["4"]

  tab.click("Total")
  expect tab.attribute(css("path.forced"), "d") == "M0 50 C45 50 55 150 100 150"
  expect tab.texts(css("#drawing .worse")) == ["20 min (+15)", "not served"]
  expect tab.texts(css("#force .badge.danger")) == ["15 min longer"]
  expect tab.texts(css("#force .badge.success")) == ["2 min sooner"]
}

test "forcing and nearest-first compare with the best plan, whatever is marked" {
  tab = open_tab("/")
  mark_dinner_rush(tab)
  tab.click("Force Ana to Priya")
  expect tab.texts(css(":is(#force, #nearest) hgroup > *")) == [
    "Sending Ana to Priya adds 12 minutes",
    "Rosa and Sam wait longer.",
    "Nearest-first adds 20 minutes",
    "Rosa, Sam and Tom wait longer.",
  ]
}
