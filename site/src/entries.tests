import test_tabs { BrowserTab, css, open_tab, role }
import ./views/helpers { Device, enter, names, open_on, paste_table }

with test_tabs

test "the key for Undo drops an unfinished entry first, and nothing else" {
  (field, was) = each(("Dev to Tom", "8"), ("Ben to Sam", "✕"), ("Name of order 2", "Quinn"))
  tab = open_tab("/")
  enter(tab, "Ben to Priya", "3")
  tab.type(field, "77")
  tab.press("ctrl+z")
  expect tab.value(field) == was and tab.value("Ben to Priya") == "3"
  tab.press("tab")
  expect tab.value(field) == was
  tab.press("ctrl+z")
  expect tab.value("Ben to Priya") == "9" and tab.is_disabled("Undo")
}

test "a name with a line break isn't mistaken for an unfinished entry" {
  tab = open_tab("/")
  paste_table(tab, "\t\"Ida\nFlat 2\"\nLou\t11")
  tab.press_in("Name of order 1", "ctrl+z")
  expect tab.value("Name of order 1") == "Priya"
}

test "Undo can take away the very column whose name is being typed" {
  tab = open_tab("/")
  tab.click("Add order")
  tab.type("Name of order 6", "Uma")
  tab.press("ctrl+z")
  expect names(tab, :orders).last() == "Order 6"
  tab.press("ctrl+z")
  expect names(tab, :orders) == ["Priya", "Quinn", "Rosa", "Sam", "Tom"]
}

// Unlike `type`, this leaves it to the page whether the keys replace what's in the field.
fn key_in(tab: BrowserTab, text: Str) {
  for key in text.chars { tab.press("{key}") }
}

test "a second entry in the last row replaces the first" {
  tab = open_tab("/")
  tab.click("Eli to Tom")
  for key in ["7", "enter", "9", "enter"] { tab.press(key) }
  expect tab.value("Eli to Tom") == "9"
  tab.click("Undo")
  expect tab.value("Eli to Tom") == "7"
}

test "a second name replaces the first" {
  tab = open_tab("/")
  tab.click("Name of courier 1")
  for name in ["Al", "Bo"] {
    key_in(tab, name)
    tab.press("enter")
  }

  expect tab.value("Name of courier 1") == "Bo"
}

test "whatever was entered, and wherever Enter leaves the focus, the next key replaces what's there" {
  set_time_limit(2m)
  field = each("Ben to Tom", "Eli to Tom", "Name of courier 1", "Name of order 5")
  key = each("enter", "shift+enter", "ctrl+enter")
  tab = open_tab("/")

  // Between them, these are accepted, unchanged, respelled and refused, as times and as names.
  for entry in ["7", "7", "007", "x", "9*", "8 ", "Ben", "Sam", "", "007", "", "7"] {
    tab.type(field, entry)
    for pressed in [key, "5"] { tab.press(pressed) }
    expect (entry, tab.value(css("#times input:focus"))) == (entry, "5")
  }
}

// The rest are of a click or a tap in the middle of an entry. They need layout, so they run in
// Chromium.

// Unlike `click` and `tap`, this goes on if the control moves, which a select may do once it's
// open.
fn press(tab: BrowserTab, device: Device, control: Str) {
  tab.hover(control)
  if device == :phone {
    place = tab.bounding_box(control)
    tab.finger_down(control, place.width / 2.0, place.height / 2.0)
    tab.finger_up()
  } else {
    tab.pointer_down()
    tab.pointer_up()
  }
}

// This entry makes Quinn's answer longer, which moves all that's below it.
fn open_mid_entry(device: Device) -> BrowserTab {
  tab = open_on(device)
  tab.click(role(:tab, "Quinn"))
  tab.type("Eli to Priya", "30")
  tab
}

test "the press that finishes an entry copies the answer" {
  set_time_limit(2m)
  device = each(Device.laptop, Device.phone)
  tab = open_mid_entry(device)
  press(tab, device, "Copy answer")
  copied = tab.copied() else ""
  expect copied.starts_with("Why didn't Quinn get Cleo?")
  expect copied.ends_with("The total wait would rise from 51 to 63 minutes.")
}

test "the press that finishes an entry forces the pairing" {
  set_time_limit(2m)
  device = each(Device.laptop, Device.phone)
  tab = open_mid_entry(device)
  press(tab, device, "Force it and replay")
  expect tab.texts(css("#force h3")) == ["Sending Cleo to Quinn adds 12 minutes"]
}

test "the press that finishes an entry adds an order, as a change of its own" {
  set_time_limit(2m)
  device = each(Device.laptop, Device.phone)
  tab = open_mid_entry(device)
  press(tab, device, "Add order")
  expect tab.count(css("#times thead th")) == 6 and tab.is_focused("Name of order 6")
  tab.click("Undo")
  expect tab.count(css("#times thead th")) == 5 and tab.value("Eli to Priya") == "30"
}

test "the press that finishes an entry opens the dialog that combines orders" {
  set_time_limit(2m)
  device = each(Device.laptop, Device.phone)
  tab = open_mid_entry(device)
  press(tab, device, "Combine orders")
  expect tab.is_visible("Combine two orders")
}

test "the press that finishes an entry copies for whoever was showing, and not whoever it turns to" {
  set_time_limit(2m)
  device = each(Device.laptop, Device.phone)
  tab = open_on(device)
  tab.type("Ana to Priya", "40")
  press(tab, device, "Copy answer")
  expect (tab.copied() else "").starts_with("Why didn't Priya get Eli?")
}

test "the click that finishes a name doesn't miss, whether the name is accepted or refused" {
  set_time_limit(2m)
  tab = open_tab("/")
  tab.type(each("Name of courier 1", "Name of order 1"), each("Maximilian Weber", "", "Rosa"))
  tab.click("Remove order Quinn")
  expect tab.count(css("#times thead th")) == 4
}

// Picks Quinn, forces a pairing and begins the replay, so that most controls can be pressed.
fn start_afresh(tab: BrowserTab) {
  tab.store(:local, "board", none)
  tab.set_clipboard("")
  tab.reload()
  for control in ["Quinn", "Force Ana to Priya", "Next"] { tab.click(control) }
}

// All that the analyst could notice.
fn outcome(tab: BrowserTab) -> (Text, Text?, Text?) {
  (tab.screen(), tab.copied(), tab.stored(:local, "board"))
}

// One press must do what Enter and then a press would, or just what Enter would if that takes the
// control away.
fn expect_same_as_after_enter(
  tab: BrowserTab,
  device: Device,
  field: Str,
  text: Str,
  control: Str,
) {
  start_afresh(tab)
  enter(tab, field, text)
  if tab.count(control) == 1 and tab.is_enabled(control) { press(tab, device, control) }
  after_enter = outcome(tab)

  start_afresh(tab)
  tab.type(field, text)
  press(tab, device, control)
  expect (control, outcome(tab)) == (control, after_enter)
}

// Reads the buttons from the screen, so that one that's added later is tried too. Of those that
// begin with the same two words, such as the couriers' bins, it keeps the first.
fn buttons(tab: BrowserTab) -> List<Text> {
  var kinds = Map<Text, Text>()
  for piece in tab.screen().split('[').list()[1..] {
    label = piece.cut(']').0.cut(',').0.cut(':').0
    words = label.words().list()
    kind = words[..min(words.size, 2)].join(" ")
    if not kinds.has(kind) and tab.count(label) == 1 and tab.is_enabled(label) {
      kinds[kind] = label
    }
  }

  kinds.values()
}

test "every control does the same in the middle of an entry as it does after Enter" {
  set_time_limit(10m)
  device = each(Device.laptop, Device.phone)
  tab = open_on(device)
  start_afresh(tab)
  controls =
    buttons(tab) + ["Step", "Speed", "Dev to Tom", css("#nearest th button", text: "Change")]
  expect controls.has("Copy answer") and controls.has("Release")
  for control in controls {
    expect_same_as_after_enter(tab, device, "Eli to Priya", "30", control)
  }
}

test "a control that an entry changes, disables or takes away does the same as after Enter" {
  set_time_limit(2m)
  (field, text, control) = each(
    ("Cleo to Quinn", "1", "Force it and replay"),
    ("Cleo to Quinn", "1", "Copy answer"),
    ("Ben to Quinn", "10", "Force it and replay"),
    ("Ana to Priya", "x", "Release"),
    ("Ana to Priya", "x", "Replay with it forced"),
    ("Ben to Tom", "x", "Force Ben to Tom"),
    ("Ben to Tom", "", "Add courier"),
    ("Ben to Tom", "soon", "Copy answer"),
    ("Ben to Tom", "1", "Back"),
    ("Ben to Tom", "1", "Next"),
    ("Ben to Tom", "1", "Step"),
    ("Name of order 2", "Quentin of the Grand Hotel", "Copy answer"),
    ("Name of order 3", "Rosalind", css("[role=tab]:nth-child(3)")),
    ("Name of courier 2", "Benedict", css("tbody tr:nth-child(2) .remove")),
  )
  device = each(Device.laptop, Device.phone)
  expect_same_as_after_enter(open_on(device), device, field, text, control)
}

// A test's finger refuses a disabled button, so this is only tried with a mouse.
test "a button that an entry enables does the same as after Enter" {
  set_time_limit(2m)
  expect_same_as_after_enter(open_on(:laptop), :laptop, "Ben to Tom", "9*", "Clear marks")
}
