import test_tabs { css, open_tab, wait }
import ./steps { rescue_the_solder, skip_days }

with test_tabs

test "a reload comes back to the same season" {
  tab = rescue_the_solder()
  tab.click("Count Isolating valve")
  before = tab.screen()
  tab.reload()
  expect tab.screen() == before

  tab.click("Play")
  wait(1600ms)
  tab.reload()
  expect tab.texts(css("#clock")) == ["Tuesday 07:00 week 3 of 8"]

  tab.click("New season")
  tab.click("Start afresh")
  tab.reload()
  expect tab.texts(css("#clock")) == ["Monday 06:00 week 3 of 8"]
}

test "a save that makes no sense gives the first season" {
  tab = open_tab("/")
  first_records = tab.texts(css(".bin .recorded"))
  tab.store(:local, "stock-watch", each("nonsense", `{"seed":9,"now":9999}`))
  tab.reload()
  expect tab.texts(css(".bin .recorded")) == first_records
}

test "the season goes on when it can't be saved" {
  tab = open_tab("/")
  tab.set_storage_full(true)
  skip_days(tab, 2)
  expect tab.texts(css("#clock")) == ["Wednesday 06:00 week 3 of 8"]
}

test "a save that can't be replayed is put aside, and the manager is told" {
  tab = open_tab("/")
  text = `{"seed":9,"now":500}`
  tab.store(:local, "stock-watch", text)
  tab.reload()
  notices = tab.texts(css("#unread-save"))
  tab.click("Next morning")
  expect tab.stored(:local, "stock-watch.unread") == text
  expect notices.size == 1 and tab.count(css("#unread-save")) == 0
}

test "a save that's erased isn't written back" {
  tab = rescue_the_solder()
  tab.store(:local, "stock-watch", none)
  expect tab.texts(css("#clock")) == ["Monday 06:00 week 3 of 8"]
  expect tab.stored(:local, "stock-watch") is none and tab.count(css(".toast")) == 0
}
