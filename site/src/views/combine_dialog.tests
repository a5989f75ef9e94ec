import test_tabs { BrowserTab, css, open_tab, role }
import ./helpers {
  combine, enter, mark, marks, names, paste_table, pick_orders, real_summary, summary,
}

with test_tabs

const dinner_orders: List<Text> = ["Priya", "Quinn", "Rosa", "Sam", "Tom"]

fn column(tab: BrowserTab, order: Int) -> List<Text> {
  List.filled_by(tab.count(css("#times tbody tr")), row => tab.value(css("#time-{row}-{order}")))
}

fn preview(tab: BrowserTab) -> Text { tab.texts(css("#combination"))[0] }

fn forced(tab: BrowserTab) -> Text? { tab.attribute(css("#force .picked button"), "aria-label") }

test "two orders become one, which the answer turns to, in one step of Undo" {
  tab = open_tab("/")
  tab.click(role(:tab, each("Priya", "Rosa", "Tom")))
  combine(tab, "Priya", "Tom")
  expect names(tab, :orders) == ["Priya + Tom", "Quinn", "Rosa", "Sam"]
  expect column(tab, 0) == ["26", "20", "21", "8", "12"]
  expect summary(tab) == "4 of 4 served in 42 minutes"
  expect tab.texts(css("#nearest h3")) == ["Nearest-first adds 11 minutes"]
  expect tab.texts(css("#answer h3")) == ["Priya + Tom did get the nearest courier"]
  tab.click("Undo")
  expect names(tab, :orders) == dinner_orders and summary(tab) == "5 of 5 served in 51 minutes"
  expect tab.is_disabled("Undo")
  tab.click("Redo")
  expect summary(tab) == "4 of 4 served in 42 minutes"
}

test "a combined order's names are in the table's order, whichever is picked first" {
  tab = open_tab("/")
  pick_orders(tab, "Sam", "Quinn")
  expect preview(tab) == "The combined order will be Quinn + Sam."
  tab.click("Combine")
  expect names(tab, :orders) == ["Priya", "Quinn + Sam", "Rosa", "Tom"]
  expect column(tab, 1) == ["25", "✕", "13", "✕", "23"]
  expect summary(tab) == "4 of 4 served in 43 minutes"
  expect tab.has_text(css("#answer"), "Quinn + Sam waits 23 minutes for Eli.")
}

test "a time that's hidden under a cross counts, and a blank leaves no time" {
  tab = open_tab("/")
  paste_table(tab, "Courier,Priya,Sam / Ana,4,6 / Ben,7,5 / Cleo,3,")
  enter(tab, "Ana to Sam", "x")
  combine(tab, "Priya", "Sam")
  expect column(tab, 0) == ["✕", "7", ""] and summary(tab) == "1 of 1 served in 7 minutes"
  expect tab.is_disabled("Combine orders")
  tab.click("Cross out")
  tab.click("Cross out Ana to Priya + Sam")
  tab.click("Type minutes")
  expect column(tab, 0) == ["6", "7", ""] and summary(tab) == "1 of 1 served in 6 minutes"
}

test "a mark moves to the combined order, which is saved and copied like any other" {
  tab = open_tab("/")
  paste_table(tab, "Courier,Priya,Sam,Tom / Ana,4,6*,3 / Ben,7,5,8*")
  expect real_summary(tab) == "2 of 3 served in 14 minutes"
  combine(tab, "Priya", "Sam")
  tab.reload()
  expect real_summary(tab) == "2 of 2 served in 14 minutes"
  expect summary(tab) == "2 of 2 served in 10 minutes"
  tab.click(role(:tab, "Tom"))
  expect tab.has_text(css("#answer"), "Ana was nearest, 3 minutes away, but went to Priya + Sam.")
  expect tab.has_text(css("#answer"), "Dispatch got this wrong")
  tab.click("Copy table")
  expect tab.copied() == "Courier\tPriya + Sam\tTom\nAna\t6*\t3\nBen\t7\t8*\n"
}

test "the forced pairing moves to the combined order, and back on Undo" {
  tab = open_tab("/")
  tab.click("Force Eli to Tom")
  expect tab.texts(css("#force h3")) == ["Sending Eli to Tom adds 8 minutes"]
  combine(tab, "Priya", "Tom")
  expect tab.texts(css("#force h3")) == ["Sending Eli to Priya + Tom adds 11 minutes"]
  tab.click("Undo")
  expect forced(tab) == "Force Eli to Tom"
}

test "one Undo brings back the saved table exactly, with its hidden times, marks and forcing" {
  tab = open_tab("/")
  paste_table(tab, "Courier,Priya,Sam,Tom / Ana,4,6*,3 / Ben,7,5,8* / Cleo,,2,9 / Dev,1,2,3")
  enter(tab, "Dev to Sam", "x")
  tab.click("Force Ben to Sam")
  before = tab.stored(:local, "board")
  combine(tab, "Sam", "Priya")
  expect tab.stored(:local, "board") != before
  tab.click("Undo")
  expect tab.stored(:local, "board") == before
}

test "a combined order can be combined again, renamed and removed" {
  tab = open_tab("/")
  tab.click("Force Ana to Tom")
  combine(tab, "Priya", "Rosa")
  expect forced(tab) == "Force Ana to Tom"
  combine(tab, "Priya + Rosa", "Tom")
  expect names(tab, :orders) == ["Priya + Rosa + Tom", "Quinn", "Sam"]
  expect column(tab, 0) == ["26", "23", "21", "26", "✕"]
  expect forced(tab) == "Force Ana to Priya + Rosa + Tom"
  enter(tab, "Name of order 1", "Mill House")
  expect tab.has_text(css("#answer h3"), "Mill House")
  tab.click("Remove order Mill House")
  expect names(tab, :orders) == ["Quinn", "Sam"]
}

test "picking an order twice is refused with the reason, and canceling leaves nothing to undo" {
  tab = open_tab("/")
  pick_orders(tab, "Priya", "Priya")
  expect preview(tab) == "Priya is picked twice. Pick two different orders."
  expect tab.is_disabled("Combine")
  tab.type("Second order", "Tom")
  expect not tab.is_disabled("Combine")
  if each(true, false) { tab.click("Cancel") } else { tab.press("escape") }
  expect names(tab, :orders) == dinner_orders and summary(tab) == "5 of 5 served in 51 minutes"
  expect tab.is_disabled("Undo")
  tab.click("Combine orders")
  expect preview(tab) == "Pick two orders." and tab.is_disabled("Combine")
}

test "a combination that would lose a mark is refused with the reason" {
  tab = open_tab("/")
  paste_table(tab, "Courier,Priya,Sam,Tom / Ana,4*,6,x / Ben,7,5*,8")
  pick_orders(tab, "Priya", "Sam")
  expect preview(tab).contains("an order gets only one courier") and tab.is_disabled("Combine")
  tab.type("Second order", "Tom")
  expect preview(tab).contains("but can't take Tom") and tab.is_disabled("Combine")
  tab.click("Cancel")
  expect marks(tab) == ["Ana to Priya", "Ben to Sam"]
}

test "the picks stay with their orders while another tab changes the table" {
  (first, second) = (open_tab("/"), open_tab("/"))
  pick_orders(first, "Quinn", "Sam")
  second.click("Remove order Priya")
  expect preview(first) == "The combined order will be Quinn + Sam."
  combine(second, "Sam", "Tom")
  expect first.value("First order") == "Quinn" and first.value("Second order") == ""
  expect first.is_disabled("Combine")
  first.type("Second order", "Sam + Tom")
  first.click("Combine")
  expect names(second, :orders) == ["Quinn + Sam + Tom", "Rosa"]
}

test "orders can be combined by keyboard alone, and the focus is never lost" {
  set_time_limit(2m)
  tab = open_tab("/")
  paste_table(tab, "Courier,Priya,Sam,Tom / Ana,4,6,3")
  tab.focus("Add order")
  for key in ["tab", "enter", "down", "tab", "down", "down", "down", "tab", "tab", "enter"] {
    tab.press(key)
  }

  expect names(tab, :orders) == ["Priya + Tom", "Sam"] and tab.is_focused("Combine orders")
  for key in ["enter", "down", "ctrl+z", "escape"] { tab.press(key) }
  expect names(tab, :orders) == ["Priya + Tom", "Sam"] and tab.is_focused("Combine orders")
  for key in ["enter", "down", "down", "tab", "down", "tab", "tab", "enter"] { tab.press(key) }
  expect names(tab, :orders) == ["Priya + Tom + Sam"] and tab.is_focused("Add order")
  tab.press("ctrl+z")
  expect names(tab, :orders) == ["Priya + Tom", "Sam"]
}

test "Combine orders is beside Add order, on a laptop and on a phone" {
  set_time_limit(2m)
  tab = open_tab("/")
  tab.resize(each(1280, 390, 360), 800)
  (add, button) = (tab.bounding_box("Add order"), tab.bounding_box("Combine orders"))
  expect button.y == add.y and button.x > add.x
}

test "an order can be picked even if its name has a line break or a run of spaces" {
  set_time_limit(2m)
  tab = open_tab("/")
  paste_table(tab, "\t\"Ida\nFlat 2\"\tIda Flat 2\tIda  Flat 2\nLou\t1\t2\t3")
  tab.click("Combine orders")
  for key in ["down", "tab", "down", "down", "down"] { tab.press(key) }
  tab.click("Combine")
  expect column(tab, 0) == ["3"] and column(tab, 1) == ["2"]
}

fn expect_refused(tab: BrowserTab, one: Str, other: Str, reason: Str) {
  pick_orders(tab, one, other)
  expect preview(tab) == reason and tab.is_disabled("Combine")
  tab.click("Cancel")
}

test "of several reasons not to combine, the name comes first, then the marks, then the forcing" {
  tab = open_tab("/")
  paste_table(tab, "Courier,Ida,Jon,Ida + Jon / Ana,1*,x,3 / Ben,4,5*,6")
  tab.click("Force Ana to Ida")
  expect_refused(tab, "Ida", "Jon", "Two orders can't both be called Ida + Jon. Rename one first.")
  enter(tab, "Name of order 3", "Kit")
  expect_refused(
    tab,
    "Ida",
    "Jon",
    "Ana is marked as sent to Ida, and Ben to Jon, but an order gets only one courier. "
      + "Take off a mark first.",
  )
  mark(tab, ["Ben to Jon"])
  expect_refused(
    tab,
    "Ida",
    "Jon",
    "Ana is marked as sent to Ida, but can't take Jon. Take off the mark first.",
  )
  tab.click("Clear marks")
  expect_refused(
    tab,
    "Ida",
    "Jon",
    "Ana is forced to Ida, but can't take Jon. Release the forced pairing first.",
  )
  tab.click("Release")
  combine(tab, "Ida", "Jon")
  expect summary(tab) == "2 of 2 served in 8 minutes"
}
