import test_tabs { css, open_tab, wait }

with test_tabs

test "a season under way is only given up after asking, and the clock stops for the answer" {
  tab = open_tab("/")
  first_records = tab.texts(css(".bin .recorded"))
  tab.click("Next morning")
  tab.click("Play")
  tab.click("New season")
  wait(10s)
  tab.click("Keep this one")
  expect tab.texts(css("#clock")) == ["Tuesday 06:00 week 3 of 8"]
  tab.click("New season")
  tab.click("Start afresh")
  expect tab.texts(css("#clock")) == ["Monday 06:00 week 3 of 8"]
  expect tab.texts(css(".bin .recorded")) != first_records
}
