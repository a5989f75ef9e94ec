// How the worksheet scrolls. These tests need layout, so they run in Chromium.
import test_tabs { BrowserTab, css, wait }
import ./helpers { is_within, open_diagonal, order_numbers }

with test_tabs

// The worksheet's cell is within its scroller, and isn't behind the couriers' names.
fn is_in_view(tab: BrowserTab, row: Int, column: Int) -> Bool {
  wait(100ms)
  line = "#worksheet tbody tr:nth-child({row + 1})"
  cell = tab.bounding_box(css("{line} td:nth-of-type({column + 1})"))
  name = tab.bounding_box(css("{line} th"))
  is_within(cell, tab.bounding_box(css("#method .scroller")))
    and name.x + name.width <= cell.x + 1.0
}

test "the cell that a step pairs is kept in view, forward and back, and the page stays still" {
  set_time_limit(3m)
  tab = open_diagonal(each(1280, 390))
  tab.focus(css("#play"))
  heading = tab.bounding_box(css("h1"))
  for _ in 0..2 { tab.press("n") }
  for place in 0..12 {
    tab.press("n")
    expect tab.is_visible("Match Courier {place + 1} with {order_numbers[place]}")
    expect is_in_view(tab, place, place) and tab.bounding_box(css("h1")) == heading
  }

  expect not is_in_view(tab, 0, 0)
  for place in reverse 0..11 {
    tab.press("b")
    expect is_in_view(tab, place, place) and tab.bounding_box(css("h1")) == heading
  }
}

test "the cell that a step pairs stays in view when the window narrows" {
  set_time_limit(3m)
  tab = open_diagonal(1280)
  tab.type("Step", "15")
  tab.resize(390, 800)
  expect is_in_view(tab, 11, 11)
}
