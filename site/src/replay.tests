import test_tabs { css, open_tab, wait }

with test_tabs

test "the replay plays to the end, stops there, and can be played again" {
  tab = open_tab("/")
  tab.click("Play")
  wait(7s)
  expect tab.is_visible("Step 3 of 13")
  tab.type("Speed", "Fast")
  wait(20s)
  expect tab.is_visible("Step 13 of 13")
  tab.click("Replay")
  expect tab.is_visible("Step 1 of 13") and tab.is_visible("Pause")
}

test "pausing holds the replay's step, and so does choosing one by hand" {
  (button, expected) = each(("Pause", 2), ("Next", 3), ("Back", 1), ("Cover", 7))
  tab = open_tab("/")
  tab.click("Play")
  wait(4s)
  tab.click(button)
  wait(1m)
  expect tab.is_visible("Step {expected} of 13")
}

test "a phase's button goes round its steps, and the slider goes to any" {
  tab = open_tab("/")
  for expected in [8, 11, 8] {
    tab.click("Adjust")
    expect tab.value("Step") == "{expected}"
  }

  tab.type("Step", "9")
  expect tab.is_visible("Match Dev with Tom")
  expect tab.texts(css(".phases [aria-pressed=true]")) == ["Match zeros"]
}
