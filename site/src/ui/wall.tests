import test_tabs { BrowserTab, css, open_tab }
import ../floor/peek
import ../season/season { Season }
import ./steps { count_from_the_wall }

test "the wall shows the records, and the real shelves only for a peek" with test_tabs {
  bins = Season.at_handover(4).branch.bins
  tab = open_tab("/")
  expect tab.texts(css(".bin .recorded")) == bins.map(bin => "{bin.card.recorded}")
  expect tab.count(css(".bin .real")) == 0 and tab.count(css(".phantom")) == 0
  tab.click("Peek at the real shelves")
  expect tab.texts(css(".bin .real")) == bins.map(bin => "{peek.shelf(bin)} real")
  expect tab.count(css(".bare")) == 2 and tab.count(css(".phantom")) > 0
}

fn flags(tab: BrowserTab) -> Text {
  tab.texts(css(".flagged .concern, .points, .flagged .name")).join(", ")
}

test "a silent bin is flagged until it's counted" with test_tabs {
  tab = open_tab("/")
  expect tab.texts(css("[data-bin=bottle_trap].flagged .concern")) == ["Silent"]
  others = tab.texts(css(".flagged .name")).filter(it => it != "Bottle trap")
  count_from_the_wall(tab, :bottle_trap)
  expect tab.texts(css(".flagged .name")) == others
}

test "the wall shows each suspect's points as they change, and a peek changes none" with test_tabs {
  tab = open_tab("/")
  if each(false, true) { tab.click("Peek at the real shelves") }
  expect flags(tab)
    == [
      "Suspected, ½ point, 15 mm tee",
      "Suspected, 1 point, 15 mm coupler",
      "Suspected, 1½ points, Isolating valve",
      "Suspected, ½ point, Appliance valve",
      "Silent, Bottle trap",
      "Suspected, 1½ points, 32 mm bend",
      "Suspected, 4 points, Solder reel",
    ].join(", ")

  tab.click("Count 32 mm bend")
  tab.click("Count Solder reel")
  expect flags(tab)
    == [
      "Suspected, ½ point, 15 mm tee",
      "Suspected, 3 points, Isolating valve",
      "Suspected, ½ point, Appliance valve",
      "Silent, Bottle trap",
    ].join(", ")
}
