import json
import test_tabs { BrowserTab, css, open_tab, wait }
import ../season/diary { Diary }
import ../season/fixtures { left_alone }
import ./steps { open_season, skip_days }

with test_tabs

fn pence_in(money: Str) -> Int {
  digits = money.replace("−", "-").replace("£", "").replace(",", "").replace(".", "")
  digits.to_int() else panic("not money")
}

test "a manager who leaves it all to the deputy ties with the deputy, and her account adds up" {
  tab = open_tab("/")
  tab.type("On a flagged morning", "Let my deputy act")
  skip_days(tab, 29)
  tab.click("Play")
  wait(30s)
  expect tab.is_disabled("Play") and tab.is_disabled("Next morning")
  expect tab.texts(css("#report h2 b")) == ["{tab.count(css(".day .saved"))} whole sales"]

  sums = tab.texts(css("#report dd")).map(text => pence_in(text))
  expect sums[..5].sum() == sums[5]
  expect sums[4] == -(19 * 400 + 9 * 1500)
  expect tab.texts(css("#report li .note")).map(it => it.cut_last(',').1 else "")
    == [" 134 saved", " 134 saved", " 109 saved"]
  expect tab.texts(css("#summary"))[0].starts_with("11 plumbers walked away")
  profit = words.money(sums[5])
  expect tab.texts(css("#report .name"))[..2] == ["You {profit}", "The deputy {profit}"]

  // The rota's £2,213.92 is 78% of the deputy's £2,832.44.
  expect tab.texts(css("#report .name span")) == ["£2,832.44", "£2,832.44", "£2,213.92"]
  expect (tab.attribute(css("#report li:last-child .bar"), "style") else "").contains("78%")
}

test "the account of the deputy's first season has each sum" {
  tab = open_season(Routine.deputy.play(4))
  expect tab.texts(css("#report dl > div")) == [
    "Whole sales saved £6,958.80",
    "4 sales that only the twin made −£166.20",
    "Extras on other tickets £816.00",
    "Cost of those goods, at 60% −£4,565.16",
    "19 counts, 9 transfers −£211.00",
    "Profit added £2,832.44",
  ]
}

test "a manager who does nothing comes last, sees the empty bins, and can try again" {
  tab = open_tab("/")
  first_screen = tab.screen()
  skip_days(tab, 30)
  expect tab.texts(css("#report .name")).last() == "You £0.00"
  expect tab.texts(css("#summary")) == [
    "141 plumbers walked away on your watch, against 141 at the twin. "
      + "You leave {tab.count(css(".bin .bare"))} bins secretly empty.",
  ]
  tab.click("Try this one again")
  expect tab.screen() == first_screen
}

test "the deputy makes the same decisions under Play, under Next morning and in the report" {
  set_time_limit(120s)
  tab = open_tab("/")
  tab.type("On a flagged morning", "Let my deputy act")
  if each(true, false) {
    tab.click("12×")
    tab.click("Play")
    wait(1m)
  } else {
    skip_days(tab, 30)
  }

  expect tab.stored(:local, "stock-watch") == json.encode(Diary(Routine.deputy.play(4)))
}

test "her order is in her account and her standing, and her rivals have none" {
  var season = left_alone(455)
  season.run_errand(:count, :solder)
  season.run_errand(:order, :solder)
  season.run_until(480)
  tab = open_season(season)
  expect tab.texts(css("#report dl > div:nth-child(5) > *"))
    == ["1 count, 0 transfers, 1 order", "−£7.00"]
  notes = tab.texts(css("#report li .note"))
  expect notes[0].ends_with(": 19 counts, 9 transfers, 134 saved")
  expect notes[1].ends_with(" transfers, 109 saved")
  expect notes[2].starts_with("This season: 1 count, 0 transfers, 1 order, ")
}
