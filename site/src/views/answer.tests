import test_tabs { BrowserTab, css, open_tab, role }
import ./helpers { mark, mark_dinner_rush, open_example, paste_table, start_paste }

with test_tabs

fn answer_to(tab: BrowserTab, customer: Str) -> List<Text> {
  tab.click(role(:tab, customer))
  tab.texts(css("#answer :is(h3, p, li)"))
}

fn copy_answer_to(tab: BrowserTab, customer: Str) -> Text {
  tab.click(role(:tab, customer))
  tab.click("Copy answer")
  tab.copied() else panic("nothing was copied")
}

test "the page opens on the customer with most to complain of" {
  tab = open_tab("/")
  expect tab.texts(css("#answer :is(h3, p, li)")) == [
    "Why didn't Priya get Ana?",
    "Ana is nearest, 4 minutes away, but goes to Sam. Priya waits 9 minutes for Ben.",
    "If Ana went to Priya, then at best:",
    "Priya gets Ana 5 min sooner",
    "Rosa gets Ben 15 min longer",
    "Sam gets Cleo 2 min longer",
    "The total wait would rise from 51 to 63 minutes.",
  ]
}

test "the answer can be copied" {
  tab = open_tab("/")
  expect copy_answer_to(tab, "Sam")
    == "Sam did get the nearest courier\n"
      + "Sam waits 11 minutes for Ana. Nobody who can take this order is nearer."
}

test "a copied answer says plainly who is no longer served" {
  tab = open_tab("/")
  paste_table(tab, "Courier,Priya,Sam / Ana,4,3")
  expect copy_answer_to(tab, "Priya")
    .contains("\n- Priya gets Ana: now served\n- Sam is no longer served\n")
}

test "an answer says who really came, and that dispatch got it wrong" {
  tab = open_tab("/")
  mark_dinner_rush(tab)
  expect answer_to(tab, "Priya")[0] == "Priya did get the nearest courier"
  expect answer_to(tab, "Sam") == [
    "Why didn't Sam get Ana?",
    "Ana was nearest, 11 minutes away, but went to Priya. Sam waited 21 minutes for Dev.",
    "If Ana had gone to Sam, then at best:",
    "Sam gets Ana 10 min sooner",
    "Priya gets Ben 5 min longer",
    "Quinn gets Eli 4 min longer",
    "Rosa gets Cleo 15 min sooner",
    "Tom gets Dev 4 min sooner",
    "The total wait would have fallen from 71 to 51 minutes.",
    "Dispatch got this wrong: every best plan gives Sam a nearest courier.",
  ]
}

test "an alternative may beat the real dispatch, and still not be a best plan" {
  tab = open_tab("/")
  mark_dinner_rush(tab)
  expect answer_to(tab, "Tom") == [
    "Why didn't Tom get Cleo?",
    "Cleo was nearest, 6 minutes away, but went to Quinn. Tom waited 12 minutes for Eli.",
    "If Cleo had gone to Tom, then at best:",
    "Tom gets Cleo 6 min sooner",
    "Priya gets Dev 2 min longer",
    "Quinn gets Eli 4 min longer",
    "Sam gets Ana 10 min sooner",
    "The total wait would have fallen from 71 to 61 minutes.",
    "Dispatch got this wrong: every best plan reaches Tom sooner, though none sends a nearest courier.",
  ]
}

test "whoever really lost a tie is told that it was one" {
  tab = open_tab("/")
  paste_table(tab, "Courier,Priya,Sam / Ana,4,5* / Ben,6*,7")
  expect answer_to(tab, "Priya")[3..] == [
    "Priya gets Ana 2 min sooner",
    "Sam gets Ben 2 min longer",
    "The total wait would have stayed at 11 minutes.",
    "It's a tie: some best plans give Priya a nearest courier, and some don't.",
  ]
  mark(tab, ["Ana to Priya", "Ben to Sam"])
  expect answer_to(tab, "Priya")[0] == "Priya did get the nearest courier"
  expect answer_to(tab, "Sam").last()
    == "It's a tie: some best plans give Sam a nearest courier, and some don't."
}

fn finding(tab: BrowserTab, customer: Str) -> Text? { answer_to(tab, customer).last() }

fn tie_for(customer: Str) -> Text {
  "It's a tie: some best plans give {customer} a nearest courier, and some don't."
}

test "it's no tie for a customer whom every best plan reaches sooner" {
  tab = open_tab("/")
  paste_table(tab, "Courier,Ida,Jon / Ana,1,2 / Ben,2,3* / Cy,50*,50")
  expect finding(tab, "Ida")
    == "Dispatch got this wrong: every best plan reaches Ida sooner, and some send a nearest courier."
  expect finding(tab, "Jon") == tie_for("Jon")
}

test "dispatch can fail a customer to whom no best plan sends a nearest courier" {
  tab = open_tab("/")
  paste_table(tab, "Courier,Ida,Jon / Ana,1,2* / Ben,5,20 / Cy,50*,50")
  expect finding(tab, "Ida")
    == "Dispatch got this wrong: every best plan reaches Ida sooner, though none sends a nearest courier."
  mark(tab, ["Cy to Ida"])
  expect finding(tab, "Ida")
    == "Dispatch got this wrong: every best plan serves Ida, though none sends a nearest courier."
  mark(tab, ["Ben to Ida"])
  expect finding(tab, "Ida") == "No best plan gives Ida a nearest courier."
}

test "going unserved is only a tie if some best plan leaves that customer out too" {
  tab = open_tab("/")
  paste_table(tab, "Courier,Ida,Jon / Ana,1,1*")
  expect finding(tab, "Ida") == tie_for("Ida")
  paste_table(tab, "Courier,Ida,Jon / Ana,1,2 / Ben,2,3*")
  expect finding(tab, "Ida")
    == "Dispatch got this wrong: every best plan serves Ida, and some send a nearest courier."
}

test "the example with marks blames dispatch for Cal and Dot, and not for Abe" {
  tab = open_tab("/")
  open_example(tab, "Wrong courier")
  expect finding(tab, "Cal")
    == "Dispatch got this wrong: every best plan reaches Cal sooner, though none sends a nearest courier."
  expect finding(tab, "Abe") == tie_for("Abe")
  expect finding(tab, "Dot")
    == "Dispatch got this wrong: every best plan gives Dot a nearest courier."
}

test "a customer may have gone unserved while the nearest courier stood idle" {
  tab = open_tab("/")
  paste_table(tab, "Courier,Priya,Sam / Ana,4,9 / Ben,6,5 / Cleo,8*,7")
  expect answer_to(tab, "Sam")[1..] == [
    "Ben was nearest, 5 minutes away, but wasn't sent anywhere. Sam wasn't served.",
    "If Ben had gone to Sam, then at best:",
    "Sam gets Ben now served",
    "Priya gets Ana 4 min sooner",
    "2 orders could have been served, rather than 1.",
    "Dispatch got this wrong: every best plan gives Sam a nearest courier.",
  ]
  tab.click("Clear marks")
  expect answer_to(tab, "Sam")[0] == "Sam did get the nearest courier"
}

test "a copied answer tells what really happened, and ends with the finding" {
  tab = open_tab("/")
  paste_table(tab, "Courier,Priya,Sam / Ana,4,5* / Ben,6*,x")
  expect answer_to(tab, "Sam")[0] == "Sam did get the nearest courier"
  expect copy_answer_to(tab, "Priya") == """
      Why didn't Priya get Ana?
      Ana was nearest, 4 minutes away, but went to Sam. Priya waited 6 minutes for Ben.
      If Ana had gone to Priya, then at best:
      - Priya gets Ana: 2 min sooner
      - Sam is no longer served
      Only 1 order could have been served, rather than 2.
      No best plan gives Priya a nearest courier.
      """
}

// This is README.md's worked example, so keep the two alike.
test "an answer is in the past tense with a finding, until the marks are cleared" {
  tab = open_tab("/")
  start_paste(tab, "Courier,Ida,Jon / Ana,4,5* / Ben,6*,20")
  expect tab.is_visible("Couriers: Ana and Ben. Orders: Ida and Jon.")
  tab.click("Replace the table")
  expect tab.is_visible("Best plan: 2 of 2 served in 11 minutes")
  expect copy_answer_to(tab, "Ida") == """
      Why didn't Ida get Ana?
      Ana was nearest, 4 minutes away, but went to Jon. Ida waited 6 minutes for Ben.
      If Ana had gone to Ida, then at best:
      - Ida gets Ana: 2 min sooner
      - Jon gets Ben: 15 min longer
      The total wait would have risen from 11 to 24 minutes.
      No best plan gives Ida a nearest courier.
      """
  tab.click("Clear marks")
  expect copy_answer_to(tab, "Ida") == """
      Why didn't Ida get Ana?
      Ana is nearest, 4 minutes away, but goes to Jon. Ida waits 6 minutes for Ben.
      If Ana went to Ida, then at best:
      - Ida gets Ana: 2 min sooner
      - Jon gets Ben: 15 min longer
      The total wait would rise from 11 to 24 minutes.
      """
}

test "an answer about the real dispatch writes both totals with commas" {
  tab = open_tab("/")
  paste_table(tab, "Courier,Ida,Jon / Ana,600*,610 / Ben,630,700*")
  expect answer_to(tab, "Jon")[5..] == [
    "The total wait would have fallen from 1,300 to 1,240 minutes.",
    "Dispatch got this wrong: every best plan gives Jon a nearest courier.",
  ]
}

test "an answer says 0 minutes, but 1 minute" {
  tab = open_tab("/")
  paste_table(tab, "Courier,Ida / Ana,0 / Ben,1*")
  told = answer_to(tab, "Ida")
  expect told[1]
    == "Ana was nearest, 0 minutes away, but wasn't sent anywhere. Ida waited 1 minute for Ben."
  expect told[4] == "The total wait would have fallen from 1 to 0 minutes."
}
