import test_tabs { css, open_tab }
import ./steps { count_from_the_wall, rescue_the_solder }

with test_tabs

test "the score adds up the sales that were saved, and what it cost to save them" {
  // The margin is 40% of £197.30.
  expect rescue_the_solder().texts(css(".scoreboard dd")) == [
    "3",
    "worth £175.80",
    "2",
    "against 5 without you",
    "£19.00",
    "1 count, 1 transfer",
    "£59.92",
    "extra margin, less spending",
  ]
}

test "counting a false alarm is a loss" {
  tab = open_tab("/")
  count_from_the_wall(tab, :bottle_trap)
  tab.click("Next morning")
  expect tab.texts(css(".scoreboard dt + dd")) == ["0", "5", "£4.00", "−£4.00"]
}
