import test_tabs { css, open_tab }
import ./steps { count_from_the_wall, order_for_the_empty_bins, rescue_the_solder, skip_days }

with test_tabs

test "the score adds up the sales that were saved, and what it cost to save them" {
  // The margin is 40% of £197.30.
  expect rescue_the_solder().texts(css(".scoreboard dd")) == [
    "3",
    "worth £175.80",
    "2",
    "against 5 without you",
    "£19.00",
    "1 count, 1 transfer",
    "£59.92",
    "extra margin, less spending",
  ]
}

test "counting a false alarm is a loss" {
  tab = open_tab("/")
  count_from_the_wall(tab, :bottle_trap)
  tab.click("Next morning")
  expect tab.texts(css(".scoreboard dt + dd")) == ["0", "5", "£4.00", "−£4.00"]
}

test "two orders are totalled and charged for, the count is thanked, and a reload keeps it all" {
  tab = order_for_the_empty_bins()
  skip_days(tab, 5)
  if each(false, true) { tab.reload() }
  figures = tab.texts(css(".scoreboard dd"))
  expect figures[..2] == ["7", "worth £360.60"]
  expect figures[4..7] == ["£14.00", "2 counts, 0 transfers, 2 orders", "£179.60"]
  sales = tab.texts(css("#books tbody tr")).filter(it => it.contains("Wed wk 3, 14:00"))
  expect sales.size == 1
    and sales[0].contains("Gosia")
    and sales[0].contains("The count on Mon wk 3")
}

test "the same two counts save less without their orders" {
  tab = open_tab("/")
  tab.click("Count Solder reel")
  tab.click("Count Isolating valve")
  skip_days(tab, 5)
  figures = tab.texts(css(".scoreboard dd"))
  expect figures[0] == "4" and figures[4..7] == ["£8.00", "2 counts, 0 transfers", "£84.88"]
}
