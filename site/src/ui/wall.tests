import test_tabs { css, open_tab }
import ../floor/peek
import ../season/season { Season }

test "the wall shows the records, and the real shelves only for a peek" with test_tabs {
  bins = Season.at_handover(4).branch.bins
  tab = open_tab("/")
  expect tab.texts(css(".bin .recorded")) == bins.map(bin => "{bin.card.recorded}")
  expect tab.count(css(".bin .real")) == 0 and tab.count(css(".phantom")) == 0
  tab.click("Peek at the real shelves")
  expect tab.texts(css(".bin .real")) == bins.map(bin => "{peek.shelf(bin)} real")
  expect tab.count(css(".bare")) == 2 and tab.count(css(".phantom")) > 0
}

test "a silent bin is flagged until it's counted" with test_tabs {
  tab = open_tab("/")
  expect tab.texts(css(".flagged .name")) == ["Isolating valve", "Bottle trap", "Solder reel"]
  tab.click("Count Bottle trap")
  expect tab.texts(css(".flagged .name")) == ["Isolating valve", "Solder reel"]
}
