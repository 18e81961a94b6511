import test_tabs { BrowserTab, css, open_tab }
import ../calendar
import ../catalogue { Fitting }
import ../floor/peek
import ../season/fixtures { left_alone }
import ../season/routine { Routine }
import ./steps {
  count_from_the_wall, open_season, order_for_the_empty_bins, rescue_the_solder, search, skip_days,
}

with test_tabs

fn top_row(tab: BrowserTab) -> List<Text> { tab.texts(css("#books tbody tr:first-child td")) }

fn cells(tab: BrowserTab, column: Int) -> List<Text> {
  tab.texts(css("#books td:nth-child({column})"))
}

fn open_filter(tab: BrowserTab, label: Str) {
  tab.click(css("#books button:not(th *)", text: label))
}

fn choices(tab: BrowserTab) -> List<Text> { tab.texts(css("#books label:has([type=checkbox])")) }

fn a_week_after_ordering() -> BrowserTab {
  tab = order_for_the_empty_bins()
  skip_days(tab, 5)
  tab
}

// Saved and lost sales

test "each saved sale is listed whole, with what saved it" {
  tab = rescue_the_solder()
  expect tab.texts(css("#books td:last-child")) == ["£78.60", "£48.00", "£49.20"]
  expect top_row(tab) == [
    "Mon wk 3, 16:00",
    "Marek · Burst pipe",
    "8 × 15 mm coupler, 2 × Solder reel, 4 × 15 mm elbow, 1 × Flux paste, 1 × Stopcock",
    "Solder reel",
    "The transfer on Mon wk 3",
    "£78.60",
  ]
}

test "a sale that her own order saved is thanks to that order, even if she then counted the bin" {
  var season = left_alone(122, seed: 2)
  season.run_errand(:order, :solder)
  if each(false, true) { season.run_errand(:count, :solder) }
  season.run_until(155)
  row = top_row(open_season(season))
  expect row[0] == "Wed wk 3, 16:00" and row[1].starts_with("Kwame")
  expect row[4..] == ["The order on Mon wk 3", "£61.90"]
}

test "a count that led to her order still has the thanks" {
  expect cells(a_week_after_ordering(), 5) == List.filled(7, "The count on Mon wk 3")
}

test "a sale that no errand lies behind is still a knock-on effect" {
  rows = book_rows.saved(Routine.deputy.play(2))
  expect rows.size == 176
  expect rows
      .filter(it => it.when.value == 302 and it.plumber.starts_with("Imran"))
      .map(it => it.thanks)
    == ["A knock-on effect"]
}

test "a lost sale names the missing fitting only for a peek" {
  tab = rescue_the_solder()
  tab.click("Lost sales")
  expect top_row(tab) == [
    "Mon wk 3, 10:00",
    "Shona · Cloakroom",
    "2 × Isolating valve, 4 × 32 mm bend",
    "Didn't say",
    "£43.10",
  ]
  tab.click("Peek at the real shelves")
  expect top_row(tab)[3] == "Isolating valve"
}

// Leads

test "the book of leads has those from before she took over, whether or not she peeks" {
  tab = open_tab("/")
  if each(false, true) { tab.click("Peek at the real shelves") }
  tab.click("Leads")
  expect tab.texts(css("#books td:nth-child(4)")) == List<Text>.filled(9, "Open") + ["Cold"]
  expect tab.texts(css("#books tbody tr:nth-child(6) td")) == [
    "Wed wk 2, 16:00",
    "Kwame",
    "2 × Appliance valve, 2 × 15 mm tee",
    "Open",
    "Suspects Appliance valve, 15 mm tee",
  ]
  expect tab.texts(css("#books tbody tr:nth-child(9) td")) == [
    "Mon wk 2, 13:00",
    "Lorna",
    "3 × 15 mm coupler, 2 × Solder reel",
    "Open",
    "Suspects Solder reel",
  ]
  tab.click("Next page")
  expect tab.texts(css("#books td:is(:nth-child(1), :nth-child(4))")) == ["Fri wk 1, 12:00", "Cold"]
}

test "a solved lead names the count that did it" {
  tab = open_tab("/")
  tab.click("Leads")
  tab.click("Count Isolating valve")
  expect top_row(tab)[3..] == ["Solved", "The count of Isolating valve on Mon wk 3, 06:00 (−61)"]
  expect tab.texts(css("#books td:nth-child(4)")).count(it => it == "Solved") == 3
}

// Orders and counts

test "a shortage that lasts through two reviews is in the order book once" {
  tab = open_tab("/")
  tab.click("Count Solder reel")
  skip_days(tab, 2)
  tab.click("Orders")
  search(tab, "solder")
  expect tab.texts(css("#books td")) == [
    "Tue wk 3, 06:00",
    "Solder reel",
    "Supplier",
    "0",
    "0",
    "11",
    "1 carton of 15",
    "Due Thu wk 3, 06:00",
  ]
}

test "her own order is in the order book as the supplier's, and next morning adds no other" {
  tab = order_for_the_empty_bins()
  if each(false, true) { tab.click("Next morning") }
  tab.click("Orders")
  search(tab, "solder")
  expect tab.texts(css("#books td")) == [
    "Mon wk 3, 06:00",
    "Solder reel",
    "Supplier",
    "0",
    "0",
    "11",
    "1 carton of 15",
    "Due Wed wk 3, 06:00",
  ]
}

test "a transfer's line shows what the supplier was already bringing" {
  tab = open_tab("/")
  tab.click("Count Solder reel")
  tab.click("Next morning")
  expect tab.texts(css("#running-out h3")) == ["Solder reel"]
  tab.click("Transfer Solder reel")
  tab.click("Orders")
  search(tab, "urgent")
  expect top_row(tab)[2..]
    == ["Urgent transfer", "0", "15", "11", "1 carton of 15", "Due Tue wk 3, 08:00"]
}

test "the count log starts empty, and then has each correction" {
  tab = open_tab("/")
  tab.click("Count log")
  expect tab.is_visible("No bin has been counted yet.")
  count_from_the_wall(tab, :bottle_trap)
  expect tab.texts(css("#books td")) == ["Mon wk 3, 06:00", "Bottle trap", "16", "17", "+1"]
}

// Filters

test "each choice of what the twin lacked is one fitting, and has every sale that lacked it" {
  set_time_limit(120s)
  tab = open_season(Routine.deputy.play(2))
  open_filter(tab, "The twin lacked")
  expect choices(tab) == [
    "15 mm coupler 5", "15 mm tee 70", "22 mm coupler 23", "22 mm elbow 1", "32 mm bend 4",
    "Basin flexi 32", "Bottle trap 12", "Flush valve 20", "Radiator TRV 17", "Solder reel 9",
  ]
  for choice in ["Solder reel 9", "15 mm coupler 5"] {
    tab.click(css("#books label", text: choice))
    expect cells(tab, 4).sorted()
      == List<Text>.filled(5, "15 mm coupler, Solder reel") + List<Text>.filled(4, "Solder reel")
  }
}

test "in any season, what the twin lacked is counted and shown as the plumbers' calls have it" {
  set_time_limit(120s)
  season = each(Routine.deputy, :rota).play(each(5, 6, 8))
  saved = season.calls.filter(it => it.fate() == :saved).reversed()
  lacked = Fitting.all.filter(fitting => saved.any(it => peek.missing(it.twin).has(fitting)))
  labels = Map.of(lacked, fitting => {
    (fitting, "{fitting.label} {saved.count(it => peek.missing(it.twin).has(fitting))}")
  })

  tab = open_season(season)
  open_filter(tab, "The twin lacked")
  expect choices(tab).sorted() == labels.values().sorted()

  // Ticking all that the hardest sale lacked shows whether a sale can come up twice.
  hardest = saved.max_by(it => peek.missing(it.twin).size) else panic("nothing was saved")
  ticked = peek.missing(hardest.twin)
  expect ticked.size > 1
  for fitting in ticked { tab.click(css("#books label", text: labels[fitting])) }
  shown = saved.filter(call => peek.missing(call.twin).any(it => ticked.has(it)))
  first_page = shown[..min(shown.size, 10)]
  expect cells(tab, 1) == first_page.map(it => calendar.date_and_time(it.hour))
  expect cells(tab, 4)
    == first_page.map(call => peek.missing(call.twin).map(it => it.label).join(", "))
}

test "the filter of outcomes finds the sales that only the twin made" {
  set_time_limit(120s)
  tab = open_season(Routine.deputy.play(4))
  tab.click("Every plumber")
  open_filter(tab, "Outcome")
  tab.click(css("#books label", text: "Knock-on loss 4"))
  expect cells(tab, 2).map(it => it.cut(' ').0) == ["Val", "Jo", "Tariq", "Owen"]
  expect cells(tab, 4) == List.filled(4, "£0.00")
}

// Searches

test "a sale is found by its price as it's shown" {
  tab = rescue_the_solder()
  search(tab, "78.60")
  expect tab.texts(css("#books td:last-child")) == ["£78.60"]
}

test "in every book, a row is found by whatever any of its cells says" {
  set_time_limit(120s)
  tab = rescue_the_solder()
  tab.click(Book.all[each(0..Book.all.size)].label)
  row = tab.texts(css("#books tbody tr"))[0]
  for cell in top_row(tab) {
    search(tab, cell)
    expect tab.texts(css("#books tbody tr")).has(row)
  }
}

test "a search for a day or a week finds just its plumbers, and other words narrow that" {
  set_time_limit(120s)
  tab = open_season(left_alone(calendar.season_end))
  tab.click("Every plumber")
  search(tab, "Mon wk 1")
  expect tab.is_visible("1–10 of 12") and cells(tab, 1).all(it => it.starts_with("Mon wk 1,"))
  search(tab, "wk 3")
  expect tab.is_visible("1–10 of 60")
  search(tab, "Mon wk 9")
  expect tab.is_visible("No results") and not tab.is_visible("Nobody has called yet.")
  search(tab, "mon wk 8 walked")
  expect cells(tab, 1) == ["Mon wk 8, 17:00", "Mon wk 8, 11:00", "Mon wk 8, 06:00"]
}

test "money sorts by its amount, and the sort stays through a search for a week or an hour" {
  set_time_limit(120s)
  tab = open_season(left_alone(calendar.season_end))
  tab.click("Every plumber")
  for _ in 0..2 { tab.click("Paid") }
  expect cells(tab, 4)[..3] == ["£111.00", "£106.70", "£103.30"]
  search(tab, "wk 4")
  expect cells(tab, 4)[..3] == ["£106.70", "£103.30", "£102.90"]
  search(tab, "Mon wk 1, 06:00")
  expect cells(tab, 4) == ["£45.40"] and cells(tab, 2)[0].starts_with("Tariq")
}

test "a search for a day finds it in any column" {
  set_time_limit(120s)
  tab = a_week_after_ordering()
  search(tab, "Mon wk 3")
  expect cells(tab, 5).size == 7
  search(tab, "Thu wk 3")
  expect cells(tab, 1).map(it => "{it.first_bytes(8)}") == List.filled(3, "Thu wk 3")
}

test "a search for a day finds it in a hidden column" {
  set_time_limit(120s)
  tab = a_week_after_ordering()
  tab.click("Columns")
  tab.click(css("#books label", text: "Mostly thanks to"))
  expect top_row(tab).size == 5
  search(tab, "Mon wk 3")
  expect cells(tab, 1).size == 7
}

// No season reaches week 10, so the model can look for a date as plain text.
fn rows_showing<T: fields.Fields>(rows: [T], hour_of: fn(T) -> Int, date: Str) -> Int {
  rows.count(row => {
    calendar.date(hour_of(row)).contains(date)
      or fields.values(row).any(it => it.text.contains(date))
  })
}

test "in every book, a day or a week finds as many rows as show it" {
  set_time_limit(120s)
  season = Routine.deputy.play(2)
  book = Book.all[each(0..Book.all.size)]
  tab = open_season(season)
  tab.click(book.label)
  for date in ["wk 1", "Wed wk 4", "Mon wk 6", "wk 9"] {
    showing = match book {
      :saved => rows_showing(book_rows.saved(season), it => it.when.value, date)
      :lost => rows_showing(book_rows.lost(season, false), it => it.when.value, date)
      :leads => rows_showing(lead_rows.all(season), it => it.when.value, date)
      :orders => rows_showing(book_rows.orders(season), it => it.when.value, date)
      :counts => rows_showing(book_rows.counts(season), it => it.when.value, date)
      :calls => rows_showing(book_rows.calls(season), it => it.when.value, date)
    }

    search(tab, date.upper_ascii())
    expect tab.is_visible(
      if showing == 0 { "No results" } else { "1–{min(showing, 10)} of {showing}" }
    )
  }
}

test "a search for a day leaves a filter all its choices, and they count that day's rows" {
  tab = rescue_the_solder()
  tab.click("Every plumber")
  search(tab, "Mon wk 1")
  open_filter(tab, "Outcome")
  expect choices(tab) == ["Saved 0", "Sold 12", "Walked away 0"]
  search(tab, "Mon wk 3")
  expect choices(tab) == ["Saved 3", "Sold 7", "Walked away 2"]
  tab.click(css("#books label", text: "Walked away 2"))
  expect cells(tab, 3) == ["Walked away", "Walked away"]
}
