import test_tabs { css, open_tab, wait }

with test_tabs

test "the clock runs at the chosen speed, and stands still while paused" {
  tab = open_tab("/")
  tab.type("On a flagged morning", "Keep playing")
  wait(10s)
  expect tab.texts(css("#clock")) == ["Monday 06:00 week 3 of 8"]
  tab.click("Play")
  wait(3100ms)
  expect tab.texts(css("#clock")) == ["Monday 08:00 week 3 of 8"]
  tab.click("3×")
  wait(1600ms)
  tab.click("Pause")
  wait(10s)
  expect tab.texts(css("#clock")) == ["Monday 11:00 week 3 of 8"]
  tab.click("Next morning")
  expect tab.texts(css("#clock")) == ["Tuesday 06:00 week 3 of 8"]
}

test "a season under way is only given up after asking, and the clock stops for the answer" {
  tab = open_tab("/")
  first_records = tab.texts(css(".bin .recorded"))
  tab.click("Next morning")
  tab.click("Play")
  tab.click("New season")
  wait(10s)
  tab.click("Keep this one")
  expect tab.texts(css("#clock")) == ["Tuesday 06:00 week 3 of 8"]
  tab.click("New season")
  tab.click("Start afresh")
  expect tab.texts(css("#clock")) == ["Monday 06:00 week 3 of 8"]
  expect tab.texts(css(".bin .recorded")) != first_records
}
