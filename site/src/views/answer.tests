import random
import test_tabs { BrowserTab, css, open_tab, role }
import ./helpers { enter, start_paste }

with test_tabs

test "the page opens on the customer with most to complain of" {
  tab = open_tab("/")
  expect tab.texts(css("#answer :is(h3, p, li)")) == [
    "Why didn't Priya get Ana?",
    "Ana is nearest, 4 minutes away, but goes to Sam. Priya waits 9 minutes for Ben.",
    "If Ana went to Priya, then at best:",
    "Priya gets Ana 5 min sooner",
    "Rosa gets Ben 15 min longer",
    "Sam gets Cleo 2 min longer",
    "The total wait would rise from 51 to 63 minutes.",
  ]
}

test "the answer stays with its customer as the table changes" {
  tab = open_tab("/")
  tab.click(role(:tab, "Rosa"))
  tab.click("Remove order Priya")
  expect tab.is_visible("Rosa did get the nearest courier")
  enter(tab, "Ana to Rosa", "7")
  expect tab.is_visible("Why didn't Rosa get Ana?")
  tab.click("Remove order Rosa")
  expect tab.is_visible("Why didn't Tom get Cleo?")
}

test "the answer stays with a customer whose name is corrected" {
  tab = open_tab("/")
  tab.click(role(:tab, "Rosa"))
  enter(tab, "Name of order 3", "Rose")
  expect tab.texts(css("#answer h3")) == ["Rose did get the nearest courier"]
}

test "the answer stays with its customer through any change to the orders, and its undoing" {
  set_time_limit(120s)
  var rng = random.new(each(1, 2, 3)), asking = 2, count = 5
  tab = open_tab("/")
  tab.click(role(:tab, "Rosa"))
  for turn in 0..7 {
    (was, column) = (asking, rng.below(count))
    match rng.below(4) {
      0 => enter(tab, "Name of order {asking + 1}", "New {turn}")
      1 => enter(tab, "Name of order {column + 1}", "New {turn}")
      2 if column != asking => {
        tab.click("Remove order {tab.value("Name of order {column + 1}")}")
        count -= 1
        if column < asking { asking -= 1 }
      }
      else => {
        tab.click("Add order")
        count += 1
      }
    }

    expect is_answering(tab, asking)
    tab.click("Undo")
    expect is_answering(tab, was)
    tab.click("Redo")
    expect is_answering(tab, asking)
  }
}

fn is_answering(tab: BrowserTab, column: Int) -> Bool {
  name = tab.value("Name of order {column + 1}")
  tab.texts(css("[role=tab][aria-selected=true]")) == [name]
    and tab.has_text(css("#answer h3"), name)
}

test "the answer can be copied" {
  tab = open_tab("/")
  tab.click(role(:tab, "Sam"))
  tab.click("Copy answer")
  expect tab.copied()
    == "Sam did get the nearest courier\n"
      + "Sam waits 11 minutes for Ana. Nobody who can take this order is nearer."
}

test "a copied answer says plainly who is no longer served" {
  tab = open_tab("/")
  start_paste(tab, "Courier,Priya,Sam / Ana,4,3")
  tab.click("Replace the table")
  tab.click(role(:tab, "Priya"))
  tab.click("Copy answer")
  expect (tab.copied() else "").contains(
    "\n- Priya gets Ana: now served\n- Sam is no longer served\n"
  )
}
