import test_tabs { BrowserTab, css, open_tab }
import ./helpers { mark, open_example, paste_table }

with test_tabs

fn values(tab: BrowserTab) -> List<Text> {
  tab.texts(css("#worksheet .value"))
    .chunks(tab.count(css("#worksheet tbody tr")))
    .map(row => row.join(" "))
}

fn step_on(tab: BrowserTab, steps: Int) {
  for _ in 0..steps { tab.click("Next") }
}

test "the worksheet shows what working by hand gives" {
  tab = open_tab("/")
  expect tab.is_disabled("Back") and tab.is_visible("Step 1 of 13")
  step_on(tab, 1)
  expect tab.texts(css(".cut")) == ["−4", "−9", "−6", "−6", "−6"]
  expect values(tab) == ["0 21 21 7 22", "0 13 14 ✕ 11", "15 5 2 7 0", "0 ✕ 20 15 2", "0 9 ✕ 17 6"]
  step_on(tab, 1)
  expect tab.texts(css("#worksheet tfoot td")) == ["", "", "−5", "−2", "−7", "", ""]
  expect values(tab) == ["0 16 19 0 22", "0 8 12 ✕ 11", "15 0 0 0 0", "0 ✕ 18 8 2", "0 4 ✕ 10 6"]

  step_on(tab, 4)
  expect tab.texts(css("tr:has(.row-line) th")) == ["Ana", "Cleo"]
  expect tab.texts(css(".column-line .value")) == ["0", "0", "15", "0", "0"]
  expect tab.texts(css(".smallest .value")) == ["2"]
  step_on(tab, 1)
  expect values(tab) == ["2 16 19 0 22", "0 6 10 ✕ 9", "17 0 0 0 0", "0 ✕ 16 6 0", "0 2 ✕ 8 4"]
  expect tab.texts(css(".zero .value")) == List.filled(9, "0")
  expect tab.texts(css(".crossed .value")) == ["✕", "✕", "✕"]
  expect tab.texts(css(".column-line del")) == ["0", "15"]
}

test "the last step goes back to the original times" {
  tab = open_tab("/")
  original = values(tab)
  step_on(tab, 12)
  expect tab.is_disabled("Next") and values(tab) == original
  expect tab.texts(css(".paired .value")) == ["11", "9", "8", "8", "15"]
  tab.click("Back")
  expect tab.is_visible("Make room for Eli")
}

// Reads from the paths' own coordinates which courier is joined to which order.
fn joined(tab: BrowserTab, kind: Str) -> List<Text> {
  var links = List<Text>()
  for row, courier in tab.texts(css("#worksheet tbody th")) {
    for column, order in tab.texts(css("#worksheet thead th")) {
      path = css("path.{kind}[d^='M0 {row * 100 + 50} '][d$=' {column * 100 + 50}']")
      if tab.count(path) > 0 { links.push("{courier}-{order}") }
    }
  }

  links
}

test "the drawing follows the pairs as they change" {
  tab = open_tab("/")
  expect joined(tab, "pair") == []
  step_on(tab, 1)
  expect joined(tab, "zero") == ["Ana-Priya", "Ben-Priya", "Cleo-Tom", "Dev-Priya", "Eli-Priya"]
  step_on(tab, 3)
  expect joined(tab, "pair") == ["Ana-Priya", "Cleo-Quinn"]
  expect tab.attribute(css("#drawing"), "aria-label") == "Ana with Priya and Cleo with Quinn"
  step_on(tab, 1)
  expect joined(tab, "pair") == ["Ana-Sam", "Ben-Priya", "Cleo-Quinn"]
  expect tab.texts(css(".paired .name")) == ["Ana", "Ben", "Cleo", "Priya", "Quinn", "Sam"]
  expect joined(tab, "dropped") == ["Ana-Priya"]
  expect tab.texts(css("tr:has(.paired > .newest) th")) == ["Ben"]
  step_on(tab, 7)
  expect joined(tab, "pair") == ["Ana-Sam", "Ben-Priya", "Cleo-Rosa", "Dev-Tom", "Eli-Quinn"]
  expect tab.texts(css("#drawing .wait")) == ["9 min", "15 min", "8 min", "11 min", "8 min"]
}

test "when the crosses cost an order, M is shown, and its pair is dropped at the end" {
  tab = open_tab("/")
  open_example(tab, "Only one van")
  step_on(tab, 8)
  expect values(tab) == ["0 0 0 7", "M−28 M−22 0 0", "M−32 M−26 3 0", "M−38 M−32 0 3"]
  expect tab.has_text(css(".narration"), "the crosses are going to cost an order")
  step_on(tab, 2)
  expect joined(tab, "placeholder") == ["Pax-Wedding"]
  expect tab.has_text(
    css(".narration"),
    "Pax's pair with Wedding only holds a place, since its cell is crossed out.",
  )
  step_on(tab, 1)
  expect joined(tab, "pair") == ["Max (van)-Office", "Noor-Tess", "Otto-Zoe"]
  expect tab.texts(css("#drawing .wait")) == ["not served", "18 min", "9 min", "12 min"]
}

test "stand-ins fill out a short side, and are gone from the answer" {
  tab = open_tab("/")
  open_example(tab, "Short-staffed")
  expect tab.texts(css(".couriers .name")) == ["Jo", "Kai", "Lea", "Stand-in 1", "Stand-in 2"]
  tab.click("Total")
  expect tab.texts(css(".couriers .name")) == ["Jo", "Kai", "Lea"]
  expect joined(tab, "pair") == ["Jo-Raj", "Kai-Pia", "Lea-Omar"]
}

test "the whole page uses the best plan that's closest to the marks, and the replay ends on it" {
  tab = open_tab("/")
  paste_table(tab, "Courier,Priya,Sam / Ana,4,5* / Ben,6*,7")
  tab.click("Total")
  expect joined(tab, "pair") == ["Ana-Sam", "Ben-Priya"]
  expect tab.texts(css("#force .cell.best")) == ["5 best", "6 best"]
  expect tab.texts(css("#nearest .cell.best")) == ["5", "6"]
  tab.click("Back")
  expect tab.is_visible("Break a tie")
    and tab.has_text(css(".narration"), "closer to the real dispatch")
  expect tab.texts(css("tr:has(.paired > .newest) th")) == ["Ben"]

  tab.click("Next")
  mark(tab, ["Ana to Priya", "Ben to Sam"])
  expect tab.is_disabled("Next") and joined(tab, "pair") == ["Ana-Priya", "Ben-Sam"]
  expect tab.texts(css("#nearest .cell.best")) == ["4", "7"]

  // This brings back the step that breaks the tie, and the replay stays at its end.
  tab.click("Total")
  mark(tab, ["Ana to Sam", "Ben to Priya"])
  expect tab.is_disabled("Next") and joined(tab, "pair") == ["Ana-Sam", "Ben-Priya"]
}
