import random
import test_tabs { BrowserTab, css, open_tab, role }
import ./rules/board { Board }
import ./rules/examples { Example }
import ./rules/hungarian { solve }
import ./rules/times { Pair }
import ./views/helpers { combine, enter, mark_dinner_rush, open_example }
import ./words/explanation { Explanation, explain }

with test_tabs

test "with marks, the page opens on who really had most to complain of" {
  tab = open_tab("/")
  mark_dinner_rush(tab)
  expect tab.texts(css("#answer h3")) == ["Why didn't Rosa get Cleo?"]
}

test "the answer stays with its customer as the table changes" {
  tab = open_tab("/")
  tab.click(role(:tab, "Rosa"))
  tab.click("Remove order Priya")
  expect tab.is_visible("Rosa did get the nearest courier")
  enter(tab, "Ana to Rosa", "7")
  expect tab.is_visible("Why didn't Rosa get Ana?")
  tab.click("Remove order Rosa")
  expect tab.is_visible("Why didn't Tom get Cleo?")
}

test "the answer stays with a customer whose name is corrected" {
  tab = open_tab("/")
  tab.click(role(:tab, "Rosa"))
  enter(tab, "Name of order 3", "Rose")
  expect tab.texts(css("#answer h3")) == ["Rose did get the nearest courier"]
}

test "the answer stays with its customer through any change to the orders, and its undoing" {
  set_time_limit(120s)
  var rng = random.new(each(1, 2, 3)), asking = 2, count = 5
  tab = open_tab("/")
  tab.click(role(:tab, "Rosa"))
  for turn in 0..7 {
    (was, column) = (asking, rng.below(count))
    match rng.below(4) {
      0 => enter(tab, "Name of order {asking + 1}", "New {turn}")
      1 => enter(tab, "Name of order {column + 1}", "New {turn}")
      2 if column != asking => {
        tab.click("Remove order {tab.value("Name of order {column + 1}")}")
        count -= 1
        if column < asking { asking -= 1 }
      }
      else => {
        tab.click("Add order")
        count += 1
      }
    }

    expect is_answering(tab, asking)
    tab.click("Undo")
    expect is_answering(tab, was)
    tab.click("Redo")
    expect is_answering(tab, asking)
  }
}

fn is_answering(tab: BrowserTab, column: Int) -> Bool {
  name = tab.value("Name of order {column + 1}")
  tab.texts(css("[role=tab][aria-selected=true]")) == [name]
    and tab.has_text(css("#answer h3"), name)
}

fn title(tab: BrowserTab) -> Text { tab.texts(css("#answer h3"))[0] }

test "picking the customer who's already showing holds" {
  tab = open_tab("/")
  tab.click(role(:tab, "Priya"))
  enter(tab, "Ana to Priya", "40")
  expect title(tab) == "Why didn't Priya get Eli?"
}

test "Copy answer copies for whoever was showing, though the entry that it finishes would turn the panel" {
  tab = open_tab("/")
  tab.type("Ana to Priya", "40")
  tab.click("Copy answer")
  copied = tab.copied() else ""
  expect copied.starts_with("Why didn't Priya get Eli?")
  expect copied.ends_with("The total wait would rise from 51 to 55 minutes.")
  expect title(tab) == "Why didn't Priya get Eli?"
}

test "until someone is picked, the panel follows whoever has most to complain of" {
  tab = open_tab("/")
  enter(tab, "Ana to Priya", "40")
  expect title(tab) == "Why didn't Quinn get Cleo?"
}

fn worst_off(board: Board) -> Size {
  most_aggrieved(board.times(), board.real_dispatch() else solve(board.times()).plan)
}

fn answer_for(board: Board, order: Size) -> Explanation {
  explain(board, solve(board.times()).plan, order)
}

data Entry { field: Text, text: Text, after: Board }

// Draws an entry that would turn the panel to someone else, if nobody were picked.
fn turning_entry(board: Board, edit rng: random.Rng) -> Entry {
  loop {
    (courier, order) = (Size(rng.below(board.couriers.size)), Size(rng.below(board.orders.size)))
    text = "{rng.below(50)}"
    var after = board
    after.type_in(Pair { courier, order }, text)
    if worst_off(after) != worst_off(board) {
      return Entry { field: "{board.couriers[courier]} to {board.orders[order]}", text, after }
    }
  }
}

test "however and whenever the customer who's showing is picked, the panel and the copy are theirs" {
  set_time_limit(2m)
  example = each(Example.dinner_rush, Example.short_staffed, Example.wrong_courier)
  (board, order) = (example.board(), worst_off(example.board()))
  control = each(board.orders[order], "Copy answer", "Force it and replay")
  var rng = random.new(each(1, 2))
  entry = turning_entry(board, edit rng)
  tab = open_tab("/")
  open_example(tab, example.title)
  way = each("click", "enter", "click in mid-entry")
  if way == "click" { tab.click(control) }
  if way == "enter" { tab.press_in(control, "enter") }
  tab.type(entry.field, entry.text)
  if way == "click in mid-entry" { tab.click(control) } else { tab.press("enter") }

  answer = answer_for(entry.after, order)
  expect title(tab) == answer.title
  if way == "click in mid-entry" and control == "Copy answer" {
    expect tab.copied() == answer.plain_text()
  }

  if way == "click in mid-entry" and control == "Force it and replay" {
    forced = answer.alternative.map(it => board.couriers[it.pair.courier])
    expect tab.count(css("#force .picked")) == if forced is none { 0 } else { 1 }
    if forced is some(courier) {
      expect tab.has_text(css("#force h3"), "Sending {courier} to {board.orders[order]} ")
    }
  }
}

test "a key that picks a tab holds even if that tab was showing, and one that passes by doesn't" {
  (key, after) = each(("home", "Priya"), ("space", "Priya"), ("tab", "Quinn"))
  tab = open_tab("/")
  tab.press_in(role(:tab, "Priya"), key)
  enter(tab, "Ana to Priya", "40")
  expect title(tab).contains(after)
}

test "a pick comes back when Undo brings its customer back, and is forgotten at a reload" {
  tab = open_tab("/")
  tab.click(role(:tab, "Sam"))
  open_example(tab, "Bridge closed")
  expect title(tab) == "Why didn't Uma get Femi?"
  tab.click("Undo")
  expect title(tab) == "Sam did get the nearest courier"
  tab.reload()
  expect title(tab) == "Why didn't Priya get Ana?"
}

test "combining picks the combined order, which Undo takes away and Redo brings back" {
  tab = open_tab("/")
  tab.click(role(:tab, "Rosa"))
  combine(tab, "Quinn", "Sam")
  expect title(tab) == "Why didn't Quinn + Sam get Cleo?"
  tab.click("Undo")
  expect title(tab) == "Why didn't Priya get Ana?"
  tab.click("Redo")
  expect title(tab) == "Why didn't Quinn + Sam get Cleo?"
}

test "Copy answer picks the customer whose new name it finishes" {
  tab = open_tab("/")
  tab.type("Name of order 1", "Pia")
  tab.click("Copy answer")
  expect (tab.copied() else "").starts_with("Why didn't Pia get Ana?")
  enter(tab, "Ana to Pia", "40")
  expect title(tab) == "Why didn't Pia get Eli?"
}
