import test_tabs { css, open_tab, wait }
import ../catalogue { Fitting }
import ../floor/peek
import ../season/fixtures { after_the_first_counts, left_alone }
import ../season/season { Season }
import ./steps { count_from_the_wall, open_season, order_for_the_empty_bins, skip_days }

with test_tabs

// The morning's list

// This goes by the plumbers' lists, where the page goes by the ledger.
fn plumbers_since_a_sale(fitting: Fitting) -> Int {
  season = Season.at_handover(4)
  season.calls.reversed().find_where(call => {
    was_wanted = season.visit(call.hour).list.has(fitting)
    was_wanted and call.here.is_sold and not peek.missing(call.here).has(fitting)
  }) else panic("it has never sold")
}

test "the first morning suggests three suspects, and says why" {
  tab = open_tab("/")
  expect tab.texts(css("#suggestions h3")) == ["Solder reel", "Isolating valve", "32 mm bend"]
  expect [Fitting.solder, :isolator, :bottle_trap].map(plumbers_since_a_sale) == [68, 26, 36]
  expect tab.texts(css("#suggestions .note")) == [
    "4 points, from 5 walk-outs, the latest Ray's. None sold to the last 68 plumbers, with 15 on record. The chance of that is under 1 in 1,000.",
    "1½ points, from 3 walk-outs, the latest Marek's. None sold to the last 26 plumbers, with 61 on record. The chance of that is under 1 in 1,000.",
    "1½ points, from 3 walk-outs, the latest Marek's.",
  ]

  // 86% of plumbers don't buy a bottle trap, and 0.86 to the power of 36 is 1 in 228.
  tab.click(css("[data-bin=bottle_trap]"))
  expect tab.has_text(
    css("#verdict"),
    "None sold to the last 36 plumbers, with 16 on record. The chance of that is 1 in 228.",
  )
}

test "the list, the sheet and the wall each have their own words for a concern" {
  tab = open_season(left_alone(120, seed: 18))
  tab.click("Next morning")
  expect tab.texts(css("#suggestions li:nth-child(3) :is(h3, .badge, .note)"))
    == ["P-trap", "Routine", "Handled 40 times since it was last counted."]
  expect tab.count(css("[data-bin=p_trap] .concern")) == 0
  expect tab.texts(css("#suggestions li")).any(it => it.starts_with("Gate valve Going quiet"))
  expect tab.texts(css("[data-bin=gate_valve] .concern")) == ["Quiet"]
  tab.click(css("[data-bin=p_trap]"))
  expect tab.texts(css("#verdict .badge")) == ["No concern"]
}

test "a count corrects the record, once, and an empty bin is then offered a transfer" {
  tab = open_tab("/")
  tab.double_click("Count Solder reel")
  tab.click("Count 32 mm bend")
  expect tab.texts(css(".finding"))
    == ["Bin empty. Record corrected by −15.", "Found 58, just as recorded."]
  expect tab.texts(css("[data-bin=solder] .recorded")) == ["0"]
  expect tab.texts(css("#counts-left")) == ["2 counts left"]
  expect tab.texts(css(".shortage")) == ["0 on record. It will be reordered next morning."]
  tab.click("Next morning")
  expect tab.texts(css(".shortage")) == ["0 on record. 15 on order, due Thursday 06:00."]
  expect tab.texts(css("#counts-left")) == ["4 counts left"]
}

test "the deputy finishes today's list without repeating the manager's work" {
  tab = open_tab("/")
  tab.click("Count Solder reel")
  tab.type("On a flagged morning", "Let my deputy act")
  expect tab.texts(css("#counts-left, #transfers-left")) == ["0 counts left", "0 transfers left"]
}

// A listed bin's row, as the day goes on

test "a suggestion says so once its bin sells again" {
  tab = open_tab("/")
  tab.type("On a flagged morning", "Keep playing")
  tab.click("Play")

  // The sixth plumber buys 32 mm bends.
  wait(7600ms)
  expect tab.count(css("#suggestions b")) == 0
  wait(1500ms)
  expect tab.texts(css("#suggestions li:nth-child(3) b")) == ["It has sold since this morning."]
}

test "a listed bin says when it's no longer suspected" {
  tab = open_season(after_the_first_counts(240))
  expect tab.texts(css("#suggestions .badge")) == List.filled(3, "Suspected")
  tab.click("Count 22 mm elbow")
  expect tab.texts(css(".finding")) == ["Found 5. Record corrected by −21."]
  expect tab.texts(css("#suggestions .badge")) == List.filled(3, "No longer suspected")
  expect tab.texts(css("#suggestions .note")) == List.filled(3, "No open lead points to it now.")
}

test "a bin that was listed for its silence shows a lead that opens later, and then its end" {
  season = left_alone(139, seed: 5)
  tab = open_season(season)
  place = season.suggestions.find_where(it => it.fitting == :isolator) else panic("it's unlisted")
  row = "#suggestions li:nth-child({place + 1})"
  expect tab.texts(css("{row} .badge")) == ["Suspiciously silent"]
  tab.click("Play")
  wait(2s)
  expect tab.texts(css("{row} .badge")) == ["Suspected"]
  expect tab.has_text(css(row), "from 1 walk-out, {season.visit(139).plumber}'s.")
  tab.click("Count Isolating valve")
  expect tab.texts(css("{row} .badge")) == ["No longer suspected"]
}

test "a listed bin that's let off but is still silent says both" {
  tab = open_season(left_alone(478))
  tab.click("Count Basin flexi")
  expect tab.texts(css("#suggestions li:nth-child(2) :is(h3, .badge)"))
    == ["Bottle trap", "No longer suspected", "Suspiciously silent"]
}

test "a listed bin that's been counted drops the morning's warning, and keeps its place" {
  set_time_limit(120s)
  tab = open_tab("/")
  for label in ["Solder reel", "Isolating valve", "32 mm bend"] { tab.click("Count {label}") }
  expect tab.texts(css("#suggestions .badge")) == List.filled(3, "No longer suspected")
  skip_days(tab, 3)
  places = tab.texts(css("#suggestions h3"))
  for label in ["15 mm coupler", "Lockshield"] { tab.click("Count {label}") }
  if each(false, true) { tab.reload() }
  expect tab.texts(css("#suggestions h3")) == places
  expect tab.texts(css("#suggestions li:has(.finding)")) == [
    "15 mm coupler Counted Found 39. Record corrected by −5.",
    "Lockshield Counted Found 35, just as recorded.",
  ]
  expect tab.texts(css("#suggestions li:has(.badge.warning) :is(h3, .badge)"))
    == ["32 mm bend", "Suspiciously silent"]
}

test "a counted bin that's flagged again that day says why, and keeps its finding" {
  season = left_alone(132, seed: 18)
  tab = open_season(season)
  place =
    season.suggestions.find_where(it => it.fitting == :flush_valve) else panic("it's unlisted")
  row = "#suggestions li:nth-child({place + 1})"
  expect tab.texts(css("{row} .badge")) == ["Going quiet"]
  tab.click("Count Flush valve")
  finding = "Found 4. Record corrected by −21."
  expect tab.texts(css("{row} :is(.badge, .finding)")) == ["Counted", finding]
  tab.click("Play")
  wait(3100ms)
  expect tab.texts(css("#clock")) == ["Tuesday 08:00 week 3 of 8"]
  expect tab.texts(css("{row} :is(.badge, .finding)")) == ["Suspected", finding]
  expect tab.has_text(css(row), "from 1 walk-out")
}

// The suspects beneath the list

test "the other suspects are ranked beneath the list, and leave as they're let off" {
  tab = open_tab("/")
  expect tab.texts(css("#suspects h3")) == ["15 mm coupler", "15 mm tee", "Appliance valve"]
  expect tab.texts(css("#suspects .note")) == [
    "1 point, from 2 walk-outs, the latest Ray's.",
    "½ point, from 1 walk-out, Kwame's.",
    "½ point, from 1 walk-out, Kwame's.",
  ]
  tab.click("Count Solder reel")
  expect tab.texts(css("#suspects h3")) == ["15 mm tee", "Appliance valve"]
}

test "a double click on a suspect doesn't also count the one that takes its place" {
  tab = open_tab("/")
  tab.double_click("Count 15 mm tee")
  expect tab.texts(css("#counts-left")) == ["3 counts left"]
}

test "counting an unlisted suspect says what was found, offers a van, and keeps the focus near" {
  tab = open_season(after_the_first_counts(246))
  tab.press_in("Count Fill valve", "enter")
  expect tab.count(css("#suspects")) == 0
  expect tab.texts(css(".finding")) == ["Fill valve: Found 1. Record corrected by −22."]
  expect tab.texts(css("#running-out h3")) == ["Fill valve"]
  expect tab.count(css(".rounds:focus-within")) == 1
}

// Transfers and orders

test "a transfer is sent once, and is on the shelf two hours later" {
  tab = open_tab("/")
  tab.click("Count Solder reel")
  tab.double_click("Transfer Solder reel")
  expect tab.is_disabled("Transfer Solder reel")
  expect tab.texts(css("#transfers-left")) == ["1 transfer left"]
  expect tab.texts(css("[data-bin=solder] .coming")) == ["+15"]
  tab.click("Play")
  wait(3100ms)
  expect tab.texts(css("[data-bin=solder] .recorded")) == ["15"]
  expect tab.count(css(".shortage")) == 0
}

test "an order is offered beside the transfer, and is placed once" {
  tab = open_tab("/")
  tab.click("Count Solder reel")
  expect tab.texts(css("#suggestions li:first-child button"))
    == ["Transfer 15 urgently · £15", "Order 15 now · £3"]
  tab.double_click("Order Solder reel")
  expect tab.texts(css("#suggestions button:disabled")) == ["Already on order"]
  expect tab.texts(css(".shortage")) == ["0 on record. 15 on order, due Wednesday 06:00."]
  expect tab.texts(css("[data-bin=solder] :is(.coming, .recorded)")) == ["+15", "0"]
  expect tab.texts(css("#counts-left, #transfers-left, #orders-left"))
    == ["3 counts left", "2 transfers left", "1 order left"]
}

test "a van can follow her order, and stays in the yard for two hours while the order is awaited" {
  set_time_limit(120s)
  tab = open_tab("/")
  for verb in ["Count", "Order", "Transfer"] { tab.click("{verb} Solder reel") }
  expect tab.texts(css(".shortage")) == ["0 on record. 30 on order, the first due Monday 08:00."]
  expect tab.texts(css("#suggestions li:first-child button"))
    == ["Van on the road", "Already on order"]
  tab.type("On a flagged morning", "Keep playing")
  tab.click("Play")
  for (time, is_in_yard) in [("07:00", false), ("08:00", true), ("09:00", true), ("10:00", false)] {
    wait(1510ms)
    expect tab.texts(css("#clock")) == ["Monday {time} week 3 of 8"]
    expect tab.texts(css(".vehicle.here")).has("URGENT") == is_in_yard
    if time == "08:00" {
      expect tab.texts(css("#goods-in")) == ["Booked in today: 15 × Solder reel"]
      tab.click(css("[data-bin=solder]"))
      expect tab.has_text(css("#verdict"), "15 on order, due Wednesday 06:00.")
      tab.click("Close")
    }
  }
}

test "an unlisted bin that's running out is offered an order too" {
  tab = open_season(after_the_first_counts(246))
  tab.click("Count Fill valve")
  expect tab.texts(css("#running-out button"))
    == ["Transfer 20 urgently · £15", "Order 20 now · £3"]
}

test "after two orders there are none left until next morning" {
  tab = order_for_the_empty_bins()
  expect tab.texts(css(".shortage"))[1] == "0 on record. 60 on order, due Thursday 06:00."
  tab.click("Play")
  wait(3100ms)
  tab.click(css("[data-bin=bend_40]"))
  expect tab.texts(css("#clock, #orders-left, dialog dd"))[..3]
    == ["Monday 08:00 week 3 of 8", "0 orders left", "43"]
  expect tab.texts(css("dialog button:disabled")) == ["None left today"]
  tab.click("Close")
  tab.click("Next morning")
  expect tab.texts(css("#orders-left")) == ["2 orders left"]
}

test "the last day promises no order for next morning, and its last hours no van or order" {
  tab = open_season(left_alone(478))
  count_from_the_wall(tab, :solder)
  expect tab.texts(css(".rounds button:disabled")) == List.filled(2, "Too late to arrive")
  expect tab.texts(css(".shortage")) == ["0 on record. Nothing is on order."]
}
