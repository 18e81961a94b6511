import test_tabs { css, open_tab }

test "each key does what the guide says, except behind a dialog" with test_tabs {
  tab = open_tab("/")
  tab.press("?")
  expect tab.is_visible("Back to the counter")
  tab.press("n")
  tab.click("Back to the counter")
  tab.press("n")
  expect tab.texts(css("#clock")) == ["Tuesday 06:00 week 3 of 8"]
  tab.press("r")
  expect tab.is_checked("Peek at the real shelves")
  tab.press("p")
  expect tab.is_visible("Pause")
}

test "the guide explains leads and orders" with test_tabs {
  tab = open_tab("/")
  tab.press("?")
  expect tab.has_text(css("dialog"), "A walk-out can be a lead.")
  expect tab.has_text(css("dialog"), "Order now, and don't wait for morning. For £3,")
}
