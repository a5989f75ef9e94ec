import test_tabs { BrowserTab, css, open_tab, wait }
import ./views/helpers { enter, open_example, summary }

with test_tabs

test "the table and the forced pairing outlast a reload" {
  tab = open_tab("/")
  enter(tab, "Dev to Tom", "7")
  tab.click("Force Ana to Priya")
  tab.reload()
  expect tab.texts(css("#force dd"))
    == ["5 of 5 served in 50 minutes", "5 of 5 served in 62 minutes"]
}

test "Undo brings back a table that an example replaced, and skips a refused entry" {
  tab = open_tab("/")
  enter(tab, "Dev to Tom", "7")
  enter(tab, "Dev to Tom", "soon")
  open_example(tab, "Blank table")
  tab.click("Undo")
  expect tab.value("Dev to Tom") == "7"
  tab.click("Undo")
  expect tab.value("Dev to Tom") == "8" and tab.is_disabled("Undo")
  tab.click("Redo")
  expect summary(tab) == "5 of 5 served in 50 minutes"
}

test "two tabs share the table, and neither can undo the other's work" {
  (first, second) = (open_tab("/"), open_tab("/"))
  second.type("Ben to Priya", "7")
  enter(first, "Dev to Tom", "7")
  second.press("enter")
  expect [summary(first), summary(second)].all(text => text == "5 of 5 served in 48 minutes")
  expect first.is_disabled("Undo")
}

test "a saved table that breaks the rules is set aside, and the page says so" {
  tab = open_tab("/")
  tab.store(
    :local,
    "board",
    each(
      "not JSON",
      `{"couriers":["A"],"orders":["B"],"cells":[[]]}`,
      `{"couriers":["A"],"orders":["B"],"cells":[[{"minutes":-1}]]}`,
      `{"couriers":["A"],"orders":["B"],"cells":[[{}]],"forced":{"courier":0,"order":0}}`,
      `{"couriers":[""],"orders":["Sam","Sam"],"cells":[[{"minutes":2},{}]]}`,
      `{"couriers":["A"],"orders":["Sam","Sam"],"cells":[[{},{}]]}`,
      `{"couriers":["A"],"orders":["Sam","Sam "],"cells":[[{},{}]]}`,
      `{"couriers":["A","A"],"orders":["B"],"cells":[[{}],[{}]]}`,
      `{"couriers":[""],"orders":["B"],"cells":[[{}]]}`,
      `{"couriers":["A"],"orders":[" "],"cells":[[{}]]}`,
    ),
  )
  tab.reload()
  expect summary(tab) == "5 of 5 served in 51 minutes" and tab.is_visible(unreadable_message)
}

test "a saved table is set aside if someone has two marks, or a marked cell can't be used" {
  text = each(
    `{"couriers":["A"],"orders":["B","C"],"cells":[[MARKED,MARKED]]}`,
    `{"couriers":["A","B"],"orders":["C"],"cells":[[MARKED],[MARKED]]}`,
    `{"couriers":["A"],"orders":["B"],"cells":[[{"is_marked":true}]]}`,
    `{"couriers":["A"],"orders":["B"],"cells":[[{"minutes":2,"is_crossed":true,"is_marked":true}]]}`,
  )
  tab = open_tab("/")
  tab.store(:local, "board", text.replace("MARKED", `{"minutes":2,"is_marked":true}`))
  tab.reload()
  expect summary(tab) == "5 of 5 served in 51 minutes" and tab.is_visible(unreadable_message)
}

test "a saved table that keeps the rules is opened, even if a courier has a customer's name" {
  tab = open_tab("/")
  tab.store(:local, "board", `{"couriers":["Sam"],"orders":["Sam"],"cells":[[{"minutes":2}]]}`)
  tab.reload()
  expect summary(tab) == "1 of 1 served in 2 minutes" and not tab.is_visible(unreadable_message)
}

test "the page still works if nothing can be saved" {
  tab = open_tab("/")
  tab.set_storage_full(true)
  enter(tab, "Dev to Tom", "7")
  enter(tab, "Ben to Priya", "7")
  expect summary(tab) == "5 of 5 served in 48 minutes"
}

const unreadable_message = "Your saved table couldn't be read, so this is the first example."
const two_sams = `{"couriers":["A"],"orders":["Sam","Sam"],"cells":[[{},{}]]}`

fn open_unreadable() -> BrowserTab {
  tab = open_tab("/")
  tab.store(:local, "board", two_sams)
  tab.reload()
  tab
}

test "the page says that a saved table couldn't be read, until the table is changed" {
  tab = open_unreadable()
  expect summary(tab) == "5 of 5 served in 51 minutes" and tab.is_visible(unreadable_message)
  enter(tab, "Ben to Priya", "7")
  expect not tab.is_visible(unreadable_message)
}

test "a first visit has no message about an unreadable table" {
  expect not open_tab("/").is_visible(unreadable_message)
}

test "the message about an unreadable table outlasts time and all that leaves the table alone" {
  tab = open_unreadable()
  enter(tab, "Ben to Priya", "soon")
  for button in ["Next", "Copy table", "Copy answer", "Copy table", "Paste", "Cancel"] {
    tab.click(button)
  }

  tab.hover(css("h1"))
  wait(1h)
  expect tab.is_visible(unreadable_message) and tab.stored(:local, "board") == two_sams
}

test "the message about an unreadable table goes when it's dismissed, or at any change, saved or not" {
  tab = open_unreadable()
  tab.set_storage_full(each(false, true))
  expect tab.is_visible(unreadable_message)
  button = each("OK", "Dismiss", "Add order", "Remove courier Ana", "Force Ana to Priya")
  tab.click(button)
  expect not tab.is_visible(unreadable_message)
}

test "only a tab that's on the first example tells of an unreadable table, until another saves" {
  first = open_tab("/")
  enter(first, "Ben to Priya", "7")
  second = open_unreadable()
  expect summary(first) == "5 of 5 served in 49 minutes"
    and not first.is_visible(unreadable_message)
  expect second.is_visible(unreadable_message)
  enter(first, "Dev to Tom", "7")
  expect summary(second) == "5 of 5 served in 48 minutes"
    and not second.is_visible(unreadable_message)
}
