import test_tabs { BrowserTab, css, open_tab, wait }

with test_tabs

fn skip_days(tab: BrowserTab, days: Int) {
  for _ in 0..days { tab.click("Next morning") }
}

fn pence_in(money: Str) -> Int {
  digits = money.replace("−", "-").replace("£", "").replace(",", "").replace(".", "")
  digits.to_int() else panic("not money")
}

test "a manager who leaves it all to the deputy ties with the deputy, and her account adds up" {
  tab = open_tab("/")
  tab.type("On a flagged morning", "Let my deputy act")
  skip_days(tab, 29)
  tab.click("Play")
  wait(30s)
  expect tab.is_disabled("Play") and tab.is_disabled("Next morning")
  expect tab.texts(css("#report h2 b")) == ["{tab.count(css(".day .saved"))} whole sales"]

  sums = tab.texts(css("#report dd")).map(text => pence_in(text))
  expect sums[..5].sum() == sums[5]
  expect sums[4] == -(27 * 400 + 9 * 1500)
  profit = words.money(sums[5])
  expect tab.texts(css("#report .name"))[..2] == ["You {profit}", "The deputy {profit}"]

  // The rota's £2,213.92 is 82% of the deputy's £2,678.56.
  expect tab.texts(css("#report .name span")) == ["£2,678.56", "£2,678.56", "£2,213.92"]
  expect (tab.attribute(css("#report li:last-child .bar"), "style") else "").contains("82%")
}

test "a manager who does nothing comes last, sees the empty bins, and can try again" {
  tab = open_tab("/")
  first_screen = tab.screen()
  skip_days(tab, 30)
  expect tab.texts(css("#report .name")).last() == "You £0.00"
  expect tab.texts(css("#summary")) == [
    "141 plumbers walked away on your watch, against 141 at the twin. "
      + "You leave {tab.count(css(".bin .bare"))} bins secretly empty.",
  ]
  tab.click("Try this one again")
  expect tab.screen() == first_screen
}
