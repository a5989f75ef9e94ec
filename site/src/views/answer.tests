import random
import test_tabs { BrowserTab, css, open_tab, role }
import ../rules/board { Board }
import ../rules/examples { Example }
import ../rules/hungarian { solve }
import ../words/explanation { Explanation }
import ./helpers { combine, enter, mark, mark_dinner_rush, open_example, paste_table, start_paste }

with test_tabs

test "the page opens on the customer with most to complain of" {
  tab = open_tab("/")
  expect tab.texts(css("#answer :is(h3, p, li)")) == [
    "Why didn't Priya get Ana?",
    "Ana is nearest, 4 minutes away, but goes to Sam. Priya waits 9 minutes for Ben.",
    "If Ana went to Priya, then at best:",
    "Priya gets Ana 5 min sooner",
    "Rosa gets Ben 15 min longer",
    "Sam gets Cleo 2 min longer",
    "The total wait would rise from 51 to 63 minutes.",
  ]
}

test "the answer stays with its customer as the table changes" {
  tab = open_tab("/")
  tab.click(role(:tab, "Rosa"))
  tab.click("Remove order Priya")
  expect tab.is_visible("Rosa did get the nearest courier")
  enter(tab, "Ana to Rosa", "7")
  expect tab.is_visible("Why didn't Rosa get Ana?")
  tab.click("Remove order Rosa")
  expect tab.is_visible("Why didn't Tom get Cleo?")
}

test "the answer stays with a customer whose name is corrected" {
  tab = open_tab("/")
  tab.click(role(:tab, "Rosa"))
  enter(tab, "Name of order 3", "Rose")
  expect tab.texts(css("#answer h3")) == ["Rose did get the nearest courier"]
}

test "the answer stays with its customer through any change to the orders, and its undoing" {
  set_time_limit(120s)
  var rng = random.new(each(1, 2, 3)), asking = 2, count = 5
  tab = open_tab("/")
  tab.click(role(:tab, "Rosa"))
  for turn in 0..7 {
    (was, column) = (asking, rng.below(count))
    match rng.below(4) {
      0 => enter(tab, "Name of order {asking + 1}", "New {turn}")
      1 => enter(tab, "Name of order {column + 1}", "New {turn}")
      2 if column != asking => {
        tab.click("Remove order {tab.value("Name of order {column + 1}")}")
        count -= 1
        if column < asking { asking -= 1 }
      }
      else => {
        tab.click("Add order")
        count += 1
      }
    }

    expect is_answering(tab, asking)
    tab.click("Undo")
    expect is_answering(tab, was)
    tab.click("Redo")
    expect is_answering(tab, asking)
  }
}

fn is_answering(tab: BrowserTab, column: Int) -> Bool {
  name = tab.value("Name of order {column + 1}")
  tab.texts(css("[role=tab][aria-selected=true]")) == [name]
    and tab.has_text(css("#answer h3"), name)
}

fn title(tab: BrowserTab) -> Text { tab.texts(css("#answer h3"))[0] }

test "picking the customer who's already showing holds" {
  tab = open_tab("/")
  tab.click(role(:tab, "Priya"))
  enter(tab, "Ana to Priya", "40")
  expect title(tab) == "Why didn't Priya get Eli?"
}

test "Copy answer copies for whoever was showing, though the entry that it finishes would turn the panel" {
  tab = open_tab("/")
  tab.type("Ana to Priya", "40")
  tab.click("Copy answer")
  copied = tab.copied() else ""
  expect copied.starts_with("Why didn't Priya get Eli?")
  expect copied.ends_with("The total wait would rise from 51 to 55 minutes.")
  expect title(tab) == "Why didn't Priya get Eli?"
}

test "until someone is picked, the panel follows whoever has most to complain of" {
  tab = open_tab("/")
  enter(tab, "Ana to Priya", "40")
  expect title(tab) == "Why didn't Quinn get Cleo?"
}

fn worst_off(board: Board) -> Size {
  most_aggrieved(board.times(), board.real_dispatch() else solve(board.times()).plan)
}

fn answer_for(board: Board, order: Size) -> Explanation {
  explain(board, solve(board.times()).plan, order)
}

data Entry { field: Text, text: Text, after: Board }

// Draws an entry that would turn the panel to someone else, if nobody were picked.
fn turning_entry(board: Board, edit rng: random.Rng) -> Entry {
  loop {
    (courier, order) = (Size(rng.below(board.couriers.size)), Size(rng.below(board.orders.size)))
    text = "{rng.below(50)}"
    var after = board
    after.type_in(Pair { courier, order }, text)
    if worst_off(after) != worst_off(board) {
      return Entry { field: "{board.couriers[courier]} to {board.orders[order]}", text, after }
    }
  }
}

test "however and whenever the customer who's showing is picked, the panel and the copy are theirs" {
  set_time_limit(2m)
  example = each(Example.dinner_rush, Example.short_staffed, Example.wrong_courier)
  (board, order) = (example.board(), worst_off(example.board()))
  control = each(board.orders[order], "Copy answer", "Force it and replay")
  var rng = random.new(each(1, 2))
  entry = turning_entry(board, edit rng)
  tab = open_tab("/")
  open_example(tab, example.title)
  way = each("click", "enter", "click in mid-entry")
  if way == "click" { tab.click(control) }
  if way == "enter" { tab.press_in(control, "enter") }
  tab.type(entry.field, entry.text)
  if way == "click in mid-entry" { tab.click(control) } else { tab.press("enter") }

  answer = answer_for(entry.after, order)
  expect title(tab) == answer.title
  if way == "click in mid-entry" and control == "Copy answer" {
    expect tab.copied() == answer.plain_text()
  }

  if way == "click in mid-entry" and control == "Force it and replay" {
    forced = answer.alternative.map(it => board.couriers[it.pair.courier])
    expect tab.count(css("#force .picked")) == if forced is none { 0 } else { 1 }
    if forced is some(courier) {
      expect tab.has_text(css("#force h3"), "Sending {courier} to {board.orders[order]} ")
    }
  }
}

test "a key that picks a tab holds even if that tab was showing, and one that passes by doesn't" {
  (key, after) = each(("home", "Priya"), ("space", "Priya"), ("tab", "Quinn"))
  tab = open_tab("/")
  tab.press_in(role(:tab, "Priya"), key)
  enter(tab, "Ana to Priya", "40")
  expect title(tab).contains(after)
}

test "the answer can be copied" {
  tab = open_tab("/")
  tab.click(role(:tab, "Sam"))
  tab.click("Copy answer")
  expect tab.copied()
    == "Sam did get the nearest courier\n"
      + "Sam waits 11 minutes for Ana. Nobody who can take this order is nearer."
}

test "a copied answer says plainly who is no longer served" {
  tab = open_tab("/")
  start_paste(tab, "Courier,Priya,Sam / Ana,4,3")
  tab.click("Replace the table")
  tab.click(role(:tab, "Priya"))
  tab.click("Copy answer")
  expect (tab.copied() else "").contains(
    "\n- Priya gets Ana: now served\n- Sam is no longer served\n"
  )
}

fn answer_to(tab: BrowserTab, customer: Str) -> List<Text> {
  tab.click(role(:tab, customer))
  tab.texts(css("#answer :is(h3, p, li)"))
}

test "with marks, the page opens on who really had most to complain of" {
  tab = open_tab("/")
  mark_dinner_rush(tab)
  expect tab.texts(css("#answer h3")) == ["Why didn't Rosa get Cleo?"]
}

test "an answer says who really came, and that dispatch got it wrong" {
  tab = open_tab("/")
  mark_dinner_rush(tab)
  expect answer_to(tab, "Priya")[0] == "Priya did get the nearest courier"
  expect answer_to(tab, "Sam") == [
    "Why didn't Sam get Ana?",
    "Ana was nearest, 11 minutes away, but went to Priya. Sam waited 21 minutes for Dev.",
    "If Ana had gone to Sam, then at best:",
    "Sam gets Ana 10 min sooner",
    "Priya gets Ben 5 min longer",
    "Quinn gets Eli 4 min longer",
    "Rosa gets Cleo 15 min sooner",
    "Tom gets Dev 4 min sooner",
    "The total wait would have fallen from 71 to 51 minutes.",
    "Dispatch got this wrong: every best plan gives Sam a nearest courier.",
  ]
}

test "an alternative may beat the real dispatch, and still not be a best plan" {
  tab = open_tab("/")
  mark_dinner_rush(tab)
  expect answer_to(tab, "Tom") == [
    "Why didn't Tom get Cleo?",
    "Cleo was nearest, 6 minutes away, but went to Quinn. Tom waited 12 minutes for Eli.",
    "If Cleo had gone to Tom, then at best:",
    "Tom gets Cleo 6 min sooner",
    "Priya gets Dev 2 min longer",
    "Quinn gets Eli 4 min longer",
    "Sam gets Ana 10 min sooner",
    "The total wait would have fallen from 71 to 61 minutes.",
    "Dispatch got this wrong: every best plan reaches Tom sooner, though none sends a nearest courier.",
  ]
}

test "whoever really lost a tie is told that it was one" {
  tab = open_tab("/")
  paste_table(tab, "Courier,Priya,Sam / Ana,4,5* / Ben,6*,7")
  expect answer_to(tab, "Priya")[3..] == [
    "Priya gets Ana 2 min sooner",
    "Sam gets Ben 2 min longer",
    "The total wait would have stayed at 11 minutes.",
    "It's a tie: some best plans give Priya a nearest courier, and some don't.",
  ]
  mark(tab, ["Ana to Priya", "Ben to Sam"])
  expect answer_to(tab, "Priya")[0] == "Priya did get the nearest courier"
  expect answer_to(tab, "Sam").last()
    == "It's a tie: some best plans give Sam a nearest courier, and some don't."
}

fn finding(tab: BrowserTab, customer: Str) -> Text? { answer_to(tab, customer).last() }

fn tie_for(customer: Str) -> Text {
  "It's a tie: some best plans give {customer} a nearest courier, and some don't."
}

test "it's no tie for a customer whom every best plan reaches sooner" {
  tab = open_tab("/")
  paste_table(tab, "Courier,Ida,Jon / Ana,1,2 / Ben,2,3* / Cy,50*,50")
  expect finding(tab, "Ida")
    == "Dispatch got this wrong: every best plan reaches Ida sooner, and some send a nearest courier."
  expect finding(tab, "Jon") == tie_for("Jon")
}

test "dispatch can fail a customer to whom no best plan sends a nearest courier" {
  tab = open_tab("/")
  paste_table(tab, "Courier,Ida,Jon / Ana,1,2* / Ben,5,20 / Cy,50*,50")
  expect finding(tab, "Ida")
    == "Dispatch got this wrong: every best plan reaches Ida sooner, though none sends a nearest courier."
  mark(tab, ["Cy to Ida"])
  expect finding(tab, "Ida")
    == "Dispatch got this wrong: every best plan serves Ida, though none sends a nearest courier."
  mark(tab, ["Ben to Ida"])
  expect finding(tab, "Ida") == "No best plan gives Ida a nearest courier."
}

test "going unserved is only a tie if some best plan leaves that customer out too" {
  tab = open_tab("/")
  paste_table(tab, "Courier,Ida,Jon / Ana,1,1*")
  expect finding(tab, "Ida") == tie_for("Ida")
  paste_table(tab, "Courier,Ida,Jon / Ana,1,2 / Ben,2,3*")
  expect finding(tab, "Ida")
    == "Dispatch got this wrong: every best plan serves Ida, and some send a nearest courier."
}

test "the example with marks blames dispatch for Cal and Dot, and not for Abe" {
  tab = open_tab("/")
  open_example(tab, "Wrong courier")
  expect finding(tab, "Cal")
    == "Dispatch got this wrong: every best plan reaches Cal sooner, though none sends a nearest courier."
  expect finding(tab, "Abe") == tie_for("Abe")
  expect finding(tab, "Dot")
    == "Dispatch got this wrong: every best plan gives Dot a nearest courier."
}

test "a customer may have gone unserved while the nearest courier stood idle" {
  tab = open_tab("/")
  paste_table(tab, "Courier,Priya,Sam / Ana,4,9 / Ben,6,5 / Cleo,8*,7")
  expect answer_to(tab, "Sam")[1..] == [
    "Ben was nearest, 5 minutes away, but wasn't sent anywhere. Sam wasn't served.",
    "If Ben had gone to Sam, then at best:",
    "Sam gets Ben now served",
    "Priya gets Ana 4 min sooner",
    "2 orders could have been served, rather than 1.",
    "Dispatch got this wrong: every best plan gives Sam a nearest courier.",
  ]
  tab.click("Clear marks")
  expect answer_to(tab, "Sam")[0] == "Sam did get the nearest courier"
}

test "a copied answer tells what really happened, and ends with the finding" {
  tab = open_tab("/")
  paste_table(tab, "Courier,Priya,Sam / Ana,4,5* / Ben,6*,x")
  expect answer_to(tab, "Sam")[0] == "Sam did get the nearest courier"
  tab.click(role(:tab, "Priya"))
  tab.click("Copy answer")
  expect tab.copied() == """
      Why didn't Priya get Ana?
      Ana was nearest, 4 minutes away, but went to Sam. Priya waited 6 minutes for Ben.
      If Ana had gone to Priya, then at best:
      - Priya gets Ana: 2 min sooner
      - Sam is no longer served
      Only 1 order could have been served, rather than 2.
      No best plan gives Priya a nearest courier.
      """
}

fn copy_answer_to(tab: BrowserTab, customer: Str) -> Text {
  tab.click(role(:tab, customer))
  tab.click("Copy answer")
  tab.copied() else panic("nothing was copied")
}

test "an answer is in the past tense with a finding, until the marks are cleared" {
  tab = open_tab("/")
  paste_table(tab, "Courier,Ida,Jon / Ana,4,5* / Ben,6*,20")
  expect copy_answer_to(tab, "Ida") == """
      Why didn't Ida get Ana?
      Ana was nearest, 4 minutes away, but went to Jon. Ida waited 6 minutes for Ben.
      If Ana had gone to Ida, then at best:
      - Ida gets Ana: 2 min sooner
      - Jon gets Ben: 15 min longer
      The total wait would have risen from 11 to 24 minutes.
      No best plan gives Ida a nearest courier.
      """
  tab.click("Clear marks")
  expect copy_answer_to(tab, "Ida") == """
      Why didn't Ida get Ana?
      Ana is nearest, 4 minutes away, but goes to Jon. Ida waits 6 minutes for Ben.
      If Ana went to Ida, then at best:
      - Ida gets Ana: 2 min sooner
      - Jon gets Ben: 15 min longer
      The total wait would rise from 11 to 24 minutes.
      """
}

test "an answer about the real dispatch writes both totals with commas" {
  tab = open_tab("/")
  paste_table(tab, "Courier,Ida,Jon / Ana,600*,610 / Ben,630,700*")
  expect answer_to(tab, "Jon")[5..] == [
    "The total wait would have fallen from 1,300 to 1,240 minutes.",
    "Dispatch got this wrong: every best plan gives Jon a nearest courier.",
  ]
}

test "an answer says 0 minutes, but 1 minute" {
  tab = open_tab("/")
  paste_table(tab, "Courier,Ida / Ana,0 / Ben,1*")
  told = answer_to(tab, "Ida")
  expect told[1]
    == "Ana was nearest, 0 minutes away, but wasn't sent anywhere. Ida waited 1 minute for Ben."
  expect told[4] == "The total wait would have fallen from 1 to 0 minutes."
}

test "a pick comes back when Undo brings its customer back, and is forgotten at a reload" {
  tab = open_tab("/")
  tab.click(role(:tab, "Sam"))
  open_example(tab, "Bridge closed")
  expect title(tab) == "Why didn't Uma get Femi?"
  tab.click("Undo")
  expect title(tab) == "Sam did get the nearest courier"
  tab.reload()
  expect title(tab) == "Why didn't Priya get Ana?"
}

test "combining picks the combined order, which Undo takes away and Redo brings back" {
  tab = open_tab("/")
  tab.click(role(:tab, "Rosa"))
  combine(tab, "Quinn", "Sam")
  expect title(tab) == "Why didn't Quinn + Sam get Cleo?"
  tab.click("Undo")
  expect title(tab) == "Why didn't Priya get Ana?"
  tab.click("Redo")
  expect title(tab) == "Why didn't Quinn + Sam get Cleo?"
}

test "Copy answer picks the customer whose new name it finishes" {
  tab = open_tab("/")
  tab.type("Name of order 1", "Pia")
  tab.click("Copy answer")
  expect (tab.copied() else "").starts_with("Why didn't Pia get Ana?")
  enter(tab, "Ana to Pia", "40")
  expect title(tab) == "Why didn't Pia get Eli?"
}
