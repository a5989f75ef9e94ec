import test_tabs { BrowserTab, css }

pub fn enter(tab: BrowserTab, field: Str, text: Str) {
  tab.type(field, text)
  tab.press("enter")
}

pub fn open_example(tab: BrowserTab, title: Str) {
  tab.click("Examples")
  tab.click(title)
}

pub fn summary(tab: BrowserTab) -> Text { tab.texts(css("#summary"))[0].replace("Best plan: ", "") }

// Opens the dialog and puts these cells in it. A slash stands for a new line.
pub fn start_paste(tab: BrowserTab, cells: Str) {
  tab.click("Paste")
  tab.paste("Cells", cells.replace(" / ", "\n"))
}

pub fn paste_table(tab: BrowserTab, cells: Str) {
  start_paste(tab, cells)
  tab.click("Replace the table")
}

pub fn pick_orders(tab: BrowserTab, one: Str, other: Str) {
  tab.click("Combine orders")
  tab.type("First order", one)
  tab.type("Second order", other)
}

pub fn combine(tab: BrowserTab, one: Str, other: Str) {
  pick_orders(tab, one, other)
  tab.click("Combine")
}

// Picks each of these cells, such as "Ana to Sam", in the mode for marking.
pub fn mark(tab: BrowserTab, cells: [Str]) {
  tab.click("Mark sent")
  for cell in cells { tab.click("Mark {cell}") }
  tab.click("Type minutes")
}

// Marks a dispatch in the first example that takes 20 minutes more than the best plan.
pub fn mark_dinner_rush(tab: BrowserTab) {
  mark(tab, ["Ana to Priya", "Cleo to Quinn", "Ben to Rosa", "Dev to Sam", "Eli to Tom"])
}

// Returns the cells that have a star, row by row.
pub fn marks(tab: BrowserTab) -> List<Text> {
  List.filled_by(tab.count(css("#times tbody tr")), row => row).filter_map(row => {
    field = css("#times tbody tr:nth-child({row + 1}) .cell:has(.mark) input")
    if tab.count(field) == 0 { none } else { tab.attribute(field, "aria-label") }
  })
}

pub fn real_summary(tab: BrowserTab) -> Text? {
  tab.texts(css("#real-summary")).first()?.replace("Real dispatch: ", "")
}
