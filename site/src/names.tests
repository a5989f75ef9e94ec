// Whether names can be read. These tests need layout, so they run in Chromium.
import test_tabs { BoundingBox, BrowserTab, css, open_tab, wait }
import ./views/helpers {
  combine, is_within, mark, open_diagonal, order_numbers, paste_table, pick_orders, start_paste,
}

with test_tabs

const tables = ["#times", "#worksheet", "#force .matrix", "#nearest .matrix", "#real .matrix"]

fn open_with(couriers: [Text], orders: [Text], width: Int) -> BrowserTab {
  var lines: List<Text> = ["Courier,{orders.join(",")}"]
  for row, name in couriers {
    times = List.filled_by(orders.size, column => "{(row + 1) * (column + 1)}")
    lines.push("{name},{times.join(",")}")
  }

  tab = open_tab("/")
  tab.resize(width, 800)
  paste_table(tab, lines.join("\n"))
  mark(tab, ["{couriers[0]} to {orders[0]}"])
  tab
}

test "twelve couriers and twelve order numbers can all be read" {
  set_time_limit(2m)
  couriers = List.filled_by(12, index => "Courier {index + 1}")
  tab = open_with(couriers, order_numbers, each(1280, 390))
  for table in tables {
    expect not tab.overflows_horizontally(css("{table} :is(th, th *)"))
    expect tab.texts(css("{table} th")) == order_numbers + couriers
  }

  expect tab.texts(css("#drawing .name")) == couriers + order_numbers
  expect not tab.overflows_horizontally(css("#drawing .name"))
  expect not tab.overflows_horizontally(css("html"))
}

// Each name is the stem and one more letter. There's an order too many, so that one goes unserved.
fn open_named(stem: Str, width: Int) -> BrowserTab {
  names = List.filled_by(5, index => "{stem}{["M", "W", "Q", "O", "G"][index]}")
  tab = open_with(names[..4], names, width)
  tab.click("Force {stem}M to {stem}G")
  tab.click("Total")
  tab
}

test "any name is whole, in its own place, and in view beside the couriers" {
  set_time_limit(5m)
  stem = each(
    "Maximilian Webe",
    "W".repeat(15),
    "WW WWWWWWWWWW W",
    "🛵".repeat(15),
    "The Grand Hotel by the river in room ",
    "W".repeat(120),
  )
  tab = open_named(stem, each(1280, 390))
  expect not tab.overflows_horizontally(css("html, .panel, .waits, #drawing, #customers"))
  expect not tab.overflows_horizontally(css("th, th span, .person, .person span, .waits td"))
  for place in [".matrix th", ".person"] {
    (names, places) = (tab.bounding_boxes(css("{place} .name")), tab.bounding_boxes(css(place)))
    expect names.size == places.size
    for index, name in names { expect is_within(name, places[index]) }
  }

  for table in tables {
    scroller = css(".scroller:has(:is({table}))")
    tab.scroll_by(scroller, 5000.0, 0.0)
    wait(1s)
    in_view = tab.bounding_box(scroller)
    last_order = tab.bounding_box(css("{table} thead th:last-of-type .name"))
    expect is_within(last_order, in_view)
    for courier in tab.bounding_boxes(css("{table} tbody th")) {
      expect is_within(courier, in_view) and courier.x + courier.width <= last_order.x + 1.0
    }
  }
}

test "a long name stays within the paste dialog on a phone" {
  tab = open_tab("/")
  tab.resize(390, 800)
  start_paste(tab, ",{"W".repeat(120)} / Ana,4")
  expect not tab.overflows_horizontally(css("dialog, dialog form"))
}

test "long names stay within the dialog that combines orders, on a phone" {
  set_time_limit(2m)
  stem = "W".repeat(120)
  tab = open_with(["Ana"], ["{stem}M", "{stem}Q"], 390)
  pick_orders(tab, "{stem}M", "{stem}{each("M", "Q")}")
  expect not tab.overflows_horizontally(css("dialog, dialog form"))
  expect is_within(tab.bounding_box(css("dialog")), BoundingBox {
    x: 0.0,
    y: 0.0,
    width: 390.0,
    height: 800.0,
  })
}

test "the name of three combined orders can be read whole on a phone" {
  set_time_limit(2m)
  tab = open_tab("/")
  tab.resize(390, 800)
  tab.click("Force Ana to Tom")
  combine(tab, "Priya", "Rosa")
  combine(tab, "Priya + Rosa", "Tom")
  name = css("#times thead th:first-of-type .name")
  expect tab.texts(name) == ["Priya + Rosa + Tom"]
  expect is_within(tab.bounding_box(name), tab.bounding_box(css(".scroller:has(#times)")))
  expect not tab.overflows_horizontally(css("html, .panel, .waits, #customers, th, .name"))
}

test "the arrows never leave the focus in a cell that's behind the couriers' names" {
  set_time_limit(2m)
  tab = open_named("Maximilian Webe", 390)
  tab.focus(css("#time-0-4"))
  for order in reverse 0..4 {
    tab.press("left")
    names = tab.bounding_box(css("#times .corner"))
    expect tab.bounding_box(css("#time-0-{order}")).x + 1.0 >= names.x + names.width
  }
}

test "every name can be read in the real dispatch of twelve orders" {
  set_time_limit(3m)
  tab = open_diagonal(each(1280, 390))
  mark(tab, ["Courier 1 to ORD-482111"])
  expect tab.texts(css("#real .rival dd")) == ["1 of 12 served in 9 minutes"]
  expect tab.texts(css("#real .waits .name")) == order_numbers
  expect not tab.overflows_horizontally(css("#real :is(.panel, .waits, th, .name, .waits td)"))
  expect not tab.overflows_horizontally(css("html"))
}
