// A click or a tap while an entry is unfinished. These tests need layout, so they run in Chromium.
import test_tabs { BrowserTab, css, open_blank_tab, role }

with test_tabs

type Device = laptop | phone

fn open_on(device: Device) -> BrowserTab {
  tab = open_blank_tab()
  if device == :phone { tab.add_touch_screen() }
  tab.resize(if device == :phone { 390 } else { 1280 }, 800)
  tab.visit("/")

  // Asking about layout keeps a test out of the simulated browser, where nothing moves.
  expect tab.bounding_box(css("main")).width > 0.0
  tab
}

fn press(tab: BrowserTab, device: Device, control: Str) {
  if device == :phone { tab.tap(control) } else { tab.click(control) }
}

// This entry makes Quinn's answer longer, which moves all that's below it.
fn open_mid_entry(device: Device) -> BrowserTab {
  tab = open_on(device)
  tab.click(role(:tab, "Quinn"))
  tab.type("Eli to Priya", "30")
  tab
}

test "the press that finishes an entry copies the answer" {
  set_time_limit(2m)
  device = each(Device.laptop, Device.phone)
  tab = open_mid_entry(device)
  press(tab, device, "Copy answer")
  copied = tab.copied() else ""
  expect copied.starts_with("Why didn't Quinn get Cleo?")
  expect copied.ends_with("The total wait would rise from 51 to 63 minutes.")
}

test "the press that finishes an entry forces the pairing" {
  set_time_limit(2m)
  device = each(Device.laptop, Device.phone)
  tab = open_mid_entry(device)
  press(tab, device, "Force it and replay")
  expect tab.texts(css("#force h3")) == ["Sending Cleo to Quinn adds 12 minutes"]
}

test "the press that finishes an entry adds an order, as a change of its own" {
  set_time_limit(2m)
  device = each(Device.laptop, Device.phone)
  tab = open_mid_entry(device)
  press(tab, device, "Add order")
  expect tab.count(css("#times thead th")) == 6 and tab.is_focused("Name of order 6")
  tab.click("Undo")
  expect tab.count(css("#times thead th")) == 5 and tab.value("Eli to Priya") == "30"
}

test "the press that finishes an entry opens the dialog that combines orders" {
  set_time_limit(2m)
  device = each(Device.laptop, Device.phone)
  tab = open_mid_entry(device)
  press(tab, device, "Combine orders")
  expect tab.is_visible("Combine two orders")
}
