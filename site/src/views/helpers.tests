import test_tabs { BrowserTab, css }

pub fn enter(tab: BrowserTab, field: Str, text: Str) {
  tab.type(field, text)
  tab.press("enter")
}

pub fn open_example(tab: BrowserTab, title: Str) {
  tab.click("Examples")
  tab.click(title)
}

pub fn summary(tab: BrowserTab) -> Text { tab.texts(css("#summary"))[0].replace("Best plan: ", "") }

// Opens the dialog and puts these cells in it. A slash stands for a new line.
pub fn start_paste(tab: BrowserTab, cells: Str) {
  tab.click("Paste")
  tab.paste("Cells", cells.replace(" / ", "\n"))
}
