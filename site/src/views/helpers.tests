import test_tabs { BoundingBox, BrowserTab, css, open_blank_tab, open_tab }
import ../rules/board { Side }

pub type Device = laptop | phone

pub fn open_on(device: Device) -> BrowserTab {
  tab = open_blank_tab()
  if device == :phone { tab.add_touch_screen() }
  tab.resize(if device == :phone { 390 } else { 1280 }, 800)
  tab.visit("/")

  // This needs Chromium, so it keeps a test out of the simulated browser, where nothing moves.
  tab.set_reduced_motion(true)
  tab
}

pub fn enter(tab: BrowserTab, field: Str, text: Str) {
  tab.type(field, text)
  tab.press("enter")
}

pub fn open_example(tab: BrowserTab, title: Str) {
  tab.click("Examples")
  tab.click(title)
}

pub fn names(tab: BrowserTab, side: Side) -> List<Text> {
  tab.texts(css(if side == :couriers { "#times tbody .name" } else { "#times thead .name" }))
}

pub fn summary(tab: BrowserTab) -> Text { tab.texts(css("#summary"))[0].replace("Best plan: ", "") }

// Opens the dialog and puts these cells in it. A slash stands for a new line.
pub fn start_paste(tab: BrowserTab, cells: Str) {
  tab.click("Paste")
  tab.paste("Cells", cells.replace(" / ", "\n"))
}

pub fn paste_table(tab: BrowserTab, cells: Str) {
  start_paste(tab, cells)
  tab.click("Replace the table")
}

pub const order_numbers: List<Text> = List.filled_by(12, index => "ORD-{482_100 + index}")

// Each courier is 1 minute from the order in the same place, and 9 from the rest.
pub fn open_diagonal(width: Int) -> BrowserTab {
  rows = List.filled_by(12, row => {
    times = List.filled_by(12, column => if row == column { "1" } else { "9" })
    "Courier {row + 1},{times.join(",")}"
  })

  tab = open_tab("/")
  tab.resize(width, 800)
  paste_table(tab, "Courier,{order_numbers.join(",")} / {rows.join(" / ")}")
  tab
}

pub fn pick_orders(tab: BrowserTab, one: Str, other: Str) {
  tab.click("Combine orders")
  tab.type("First order", one)
  tab.type("Second order", other)
}

pub fn combine(tab: BrowserTab, one: Str, other: Str) {
  pick_orders(tab, one, other)
  tab.click("Combine")
}

// Picks each of these cells, such as "Ana to Sam", in the mode for marking.
pub fn mark(tab: BrowserTab, cells: [Str]) {
  tab.click("Mark sent")
  for cell in cells { tab.click("Mark {cell}") }
  tab.click("Type minutes")
}

// Marks a dispatch in the first example that takes 20 minutes more than the best plan.
pub fn mark_dinner_rush(tab: BrowserTab) {
  mark(tab, ["Ana to Priya", "Cleo to Quinn", "Ben to Rosa", "Dev to Sam", "Eli to Tom"])
}

// Returns the cells that have a star, row by row.
pub fn marks(tab: BrowserTab) -> List<Text> {
  List.filled_by(tab.count(css("#times tbody tr")), row => row).filter_map(row => {
    field = css("#times tbody tr:nth-child({row + 1}) .cell:has(.mark) input")
    if tab.count(field) == 0 { none } else { tab.attribute(field, "aria-label") }
  })
}

pub fn real_summary(tab: BrowserTab) -> Text? {
  tab.texts(css("#real-summary")).first()?.replace("Real dispatch: ", "")
}

// A pixel is allowed for rounding.
pub fn is_within(inner: BoundingBox, outer: BoundingBox) -> Bool {
  inner.x + 1.0 >= outer.x
    and inner.y + 1.0 >= outer.y
    and inner.x + inner.width <= outer.x + outer.width + 1.0
    and inner.y + inner.height <= outer.y + outer.height + 1.0
}
