// Whether names can be read. These tests need layout, so they run in Chromium.
import test_tabs { BrowserTab, css, open_tab }
import ./helpers { start_paste }

with test_tabs

fn open_with(couriers: [Text], orders: [Text], width: Int) -> BrowserTab {
  var lines: List<Text> = ["Courier,{orders.join(",")}"]
  for row, name in couriers {
    times = List.filled_by(orders.size, column => "{(row + 1) * (column + 1)}")
    lines.push("{name},{times.join(",")}")
  }

  tab = open_tab("/")
  tab.resize(width, 800)
  start_paste(tab, lines.join("\n"))
  tab.click("Replace the table")
  tab
}

test "twelve couriers and twelve order numbers can all be read" {
  set_time_limit(2m)
  couriers = List.filled_by(12, index => "Courier {index + 1}")
  orders = List.filled_by(12, index => "ORD-{482_100 + index}")
  tab = open_with(couriers, orders, each(1280, 390))
  for table in ["#times", "#worksheet", "#force .matrix", "#nearest .matrix"] {
    expect not tab.overflows_horizontally(css("{table} :is(th, th *)"))
    expect tab.texts(css("{table} th")) == orders + couriers
  }

  expect tab.texts(css("#drawing .name")) == couriers + orders
  expect not tab.overflows_horizontally(css("#drawing .name"))
  expect not tab.overflows_horizontally(css("html"))
}
