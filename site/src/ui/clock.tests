import test_tabs { css, open_tab, wait }
import ../season/fixtures { after_the_first_counts }
import ./steps { open_season }

with test_tabs

// Speed and waiting

test "the clock runs at the chosen speed, and stands still while paused" {
  tab = open_tab("/")
  tab.type("On a flagged morning", "Keep playing")
  wait(10s)
  expect tab.texts(css("#clock")) == ["Monday 06:00 week 3 of 8"]
  tab.click("Play")
  wait(3100ms)
  expect tab.texts(css("#clock")) == ["Monday 08:00 week 3 of 8"]
  tab.click("3×")
  wait(1600ms)
  tab.click("Pause")
  wait(10s)
  expect tab.texts(css("#clock")) == ["Monday 11:00 week 3 of 8"]
  tab.click("Next morning")
  expect tab.texts(css("#clock")) == ["Tuesday 06:00 week 3 of 8"]
}

test "the clock waits while a sheet is open, and then goes on" {
  tab = open_tab("/")
  tab.click("Play")
  tab.click(css("[data-bin=flux]"))
  wait(10s)
  tab.press("escape")
  wait(1600ms)
  expect tab.texts(css("#clock")) == ["Monday 07:00 week 3 of 8"]
}

test "the clock waits while the guide is open, and then goes on without another press" {
  tab = open_tab("/")
  tab.click("Play")
  tab.click("How it works")
  wait(10s)
  expect tab.texts(css("#clock")) == ["Monday 06:00 week 3 of 8"]
  tab.click("Back to the counter")
  wait(1600ms)
  expect tab.texts(css("#clock")) == ["Monday 07:00 week 3 of 8"]
}

// Pauses

test "play pauses on a flagged morning, unless it's told to keep going" {
  tab = open_tab("/")

  // Monday's five walk-outs each stop the clock first.
  for _ in 0..5 {
    tab.click("Play")
    wait(1m)
  }

  tab.click("Play")
  wait(2s)
  expect tab.has_text(css(".toast"), "Paused for 3 flagged bins")
  wait(1m)
  expect tab.texts(css("#clock")) == ["Tuesday 06:00 week 3 of 8"]
  tab.type("On a flagged morning", "Keep playing")
  tab.click("Play")
  wait(20s)
  expect tab.texts(css("#clock")) == ["Wednesday 07:00 week 3 of 8"]
}

test "play pauses when a lead opens, and its suspects appear beneath the list" {
  tab = open_season(after_the_first_counts(240))
  tab.click("Count 22 mm elbow")
  tab.click("Play")
  wait(10s)
  expect tab.has_text(css(".toast"), "Paused for a lead. Tariq walked away")
  wait(1m)
  expect tab.texts(css("#clock")) == ["Monday 12:00 week 5 of 8"]
  expect tab.texts(css("#suggestions h3")) == ["22 mm tee", "22 mm elbow", "Gate valve"]
  expect tab.texts(css("#suspects h3")) == ["Fill valve", "Flush valve"]
}

test "a lead in the day's last hour pauses play once, in the morning" {
  tab = open_season(after_the_first_counts(238))
  tab.click("Play")
  wait(5s)
  expect tab.texts(css("#clock")) == ["Monday 06:00 week 5 of 8"] and tab.count(css(".toast")) == 1
}

test "a walk-out that the records explain doesn't pause play" {
  tab = open_tab("/")
  tab.click("Count Solder reel")
  tab.click("Count Isolating valve")
  tab.click("Play")
  wait(1m)
  expect tab.texts(css("#clock, .scoreboard .lost dt + dd")) == ["Tuesday 06:00 week 3 of 8", "5"]
}

test "Next morning runs through the day's leads, even during play" {
  tab = open_tab("/")
  if each(false, true) { tab.click("Play") }
  tab.click("Next morning")
  expect tab.texts(css("#clock")) == ["Tuesday 06:00 week 3 of 8"]
  expect not tab.screen().contains("Paused for a lead")
}
