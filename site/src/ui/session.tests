import test_tabs { BrowserTab, css, open_tab, wait }
import ./steps { rescue_the_solder, skip_days }

with test_tabs

test "a reload comes back to the same season" {
  tab = rescue_the_solder()
  tab.click("Count Isolating valve")
  before = tab.screen()
  tab.reload()
  expect tab.screen() == before

  tab.click("Play")
  wait(1600ms)
  tab.reload()
  expect tab.texts(css("#clock")) == ["Tuesday 07:00 week 3 of 8"]

  tab.click("New season")
  tab.click("Start afresh")
  tab.reload()
  expect tab.texts(css("#clock")) == ["Monday 06:00 week 3 of 8"]
}

test "a save that makes no sense gives the first season" {
  tab = open_tab("/")
  first_records = tab.texts(css(".bin .recorded"))
  tab.store(:local, "stock-watch", each("nonsense", `{"seed":9,"now":9999}`))
  tab.reload()
  expect tab.texts(css(".bin .recorded")) == first_records
}

test "two tabs share one season, and only one of them runs the clock" {
  one = open_tab("/")
  other = open_tab("/")
  one.click("Count Solder reel")
  other.click("Count 32 mm bend")
  one.click("Play")
  wait(500ms)
  other.click("Play")
  wait(2600ms)
  for tab in [one, other] {
    expect tab.texts(css("#clock, #counts-left")) == ["Monday 08:00 week 3 of 8", "2 counts left"]
  }

  expect one.is_visible("Pause") and other.is_visible("Play")
}

test "two tabs can't both order for one shortage" {
  one = open_tab("/")
  other = open_tab("/")
  one.click("Count Solder reel")
  other.click("Order Solder reel")
  for tab in [one, other] {
    expect tab.is_disabled("Order Solder reel")
    expect tab.texts(css("#orders-left, [data-bin=solder] .coming")) == ["1 order left", "+15"]
  }
}

test "the season goes on when it can't be saved" {
  tab = open_tab("/")
  tab.set_storage_full(true)
  skip_days(tab, 2)
  expect tab.texts(css("#clock")) == ["Wednesday 06:00 week 3 of 8"]
}

test "a season that another tab starts doesn't inherit this tab's peek or its deputy" {
  one = open_tab("/")
  other = open_tab("/")
  one.click("Peek at the real shelves")
  one.type("On a flagged morning", "Let my deputy act")
  other.click("New season")
  other.click("Start afresh")
  expect one.count(css(".bin .real")) == 0
  one.click("Next morning")
  expect one.is_visible("0 counts, 0 transfers")
}

fn start_over(tab: BrowserTab, button: Str) {
  tab.click(button)
  if tab.is_visible("Start afresh") { tab.click("Start afresh") }
}

test "however a season starts, and in whichever tab, it looks as it would in a new one" {
  set_time_limit(120s)
  (hour, button) =
    each((120, "New season"), (468, "Start a new season"), (468, "Try this one again"))
  tab = open_tab("/")
  tab.store(:local, "stock-watch", "\{\"seed\":4,\"now\":{hour}}")
  tab.type("On a flagged morning", "Let my deputy act")
  tab.click("Peek at the real shelves")
  tab.click("Next morning")
  start_over(if each(true, false) { tab } else { open_tab("/") }, button)
  fresh = open_tab("/")
  expect tab.screen() == fresh.screen()
  expect tab.value("On a flagged morning") == fresh.value("On a flagged morning")
}

test "a peek and a deputy stay while another tab plays on in the same season" {
  one = open_tab("/")
  one.click("Peek at the real shelves")
  one.type("On a flagged morning", "Let my deputy act")
  open_tab("/").click("Next morning")
  expect one.texts(css("#clock")) == ["Tuesday 06:00 week 3 of 8"]
  expect one.count(css(".bin .real")) == 24 and one.value("On a flagged morning") == "delegate"
}

test "a save that can't be replayed is put aside, and the manager is told" {
  tab = open_tab("/")
  text = `{"seed":9,"now":500}`
  tab.store(:local, "stock-watch", text)
  tab.reload()
  notices = tab.texts(css("#unread-save"))
  tab.click("Next morning")
  expect tab.stored(:local, "stock-watch.unread") == text
  expect notices.size == 1 and tab.count(css("#unread-save")) == 0
}

test "whatever is wrong with another tab's save, neither it nor this tab's season is lost" {
  count = `{"hour":125,"errand":"count","fitting":"flux"}`
  text = each(
    "nonsense",
    `{"seed":9,"now":119}`,
    `{"seed":9,"now":124,"decisions":[` + count + "]}",
    `{"seed":9,"now":130,"decisions":[` + count + "," + count + "]}",
    `{"seed":9,"now":130,"decisions":[` + count.replace("flux", "putty") + "]}",
  )
  tab = rescue_the_solder()
  tab.store(:local, "stock-watch", text)
  expect tab.texts(css("#clock")) == ["Tuesday 06:00 week 3 of 8"]
  expect tab.count(css("#unread-save")) == 1
  tab.click("Next morning")
  tab.reload()
  expect tab.texts(css("#clock")) == ["Wednesday 06:00 week 3 of 8"]
  expect tab.stored(:local, "stock-watch.unread") == text
}

test "a new tab's errand stands after a save that couldn't be read, however many seasons came first" {
  old_tab = open_tab("/")
  start_over(old_tab, "New season")
  old_tab.store(:local, "stock-watch", "nonsense")
  new_tab = open_tab("/")
  new_tab.click("Count Solder reel")
  for tab in [old_tab, new_tab] {
    expect tab.texts(css(".finding")) == ["Bin empty. Record corrected by −15."]
  }
}

test "a save that's erased isn't written back" {
  tab = rescue_the_solder()
  tab.store(:local, "stock-watch", none)
  expect tab.texts(css("#clock")) == ["Monday 06:00 week 3 of 8"]
  expect tab.stored(:local, "stock-watch") is none and tab.count(css(".toast")) == 0
}
