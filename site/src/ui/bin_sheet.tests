import test_tabs { css, open_tab, wait }
import ../season/fixtures { left_alone }
import ./steps { count_from_the_wall, open_season, skip_days }

with test_tabs

test "a bin's sheet draws its record, and keeps the shelf back until a peek" {
  tab = open_tab("/")
  tab.click(css("[data-bin=solder]"))
  expect tab.texts(css("dialog dd")) == ["15", "?", "0", "11"]
  expect tab.texts(css("#ledger td"))[..3] == ["Fri wk 1, 09:00", "Sale", "−2"]
  record = tab.attribute(css("path.record"), "d") else ""
  expect record.starts_with("M0 -33H1V-31") and record.ends_with("H51V-15H120")
  expect tab.attribute(css("rect.silence"), "x") == "52"
  expect tab.attribute(css("path.reorder"), "d") == "M0 -11H180"
  expect tab.count(css("path.shelf, #slips")) == 0

  tab.click(css("dialog .peek input"))
  expect tab.texts(css("dialog dd")) == ["15", "0", "0", "11"]
  shelf = tab.attribute(css("path.shelf"), "d") else ""
  expect shelf.starts_with("M0 -18H1V-16") and shelf.ends_with("H51V0H120")
  expect tab.texts(css("#slips td"))
    == ["Mon wk 1, 06:00", "Miscounted at the last stocktake", "−15"]
}

test "a count goes in the ledger and on the chart" {
  tab = open_tab("/")
  tab.click(css("[data-bin=solder]"))
  tab.click(css("dialog [aria-label^=Count]"))
  expect tab.texts(css("#ledger td"))[..3] == ["Mon wk 3, 06:00", "Count", "−15"]
  expect tab.attribute(css("path.count"), "d") == "M120 0h0.01"
  expect tab.texts(css("dialog button:disabled")) == ["Counted today"]
}

test "any bin can be counted on a hunch, until the day's counts run out" {
  tab = open_tab("/")
  for fitting in Fitting.all[..4] { count_from_the_wall(tab, fitting) }

  expect tab.texts(css("#suggestions button:disabled")) == List.filled(3, "None left today")
}

test "a sheet says what its count found" {
  tab = open_tab("/")
  tab.click(css("[data-bin=bottle_trap]"))
  tab.click("Count Bottle trap")
  expect tab.texts(css("dialog .finding")) == ["Found 17. Record corrected by +1."]
}

test "a suspect's sheet says who points to it, until it's counted" {
  tab = open_tab("/")
  tab.click(css("[data-bin=appliance_valve]"))
  expect tab.texts(css("#verdict"))
    == ["Suspected ½ point, from 1 walk-out, Kwame's. Nothing is on order."]
  tab.click(css("dialog [aria-label^=Count]"))
  expect tab.texts(css("#verdict .badge")) == ["No concern"]
}

test "a record below zero is tagged and explained, until it's counted" {
  tab = open_season(left_alone(174, seed: 8))
  expect tab.texts(css("#clock")) == ["Friday 12:00 week 3 of 8"]
  expect tab.texts(css("[data-bin=tee_15] .concern")) == ["Below zero"]
  tab.click(css("[data-bin=tee_15]"))
  expect tab.texts(css("#verdict .badge")) == ["Record below zero"]
  expect tab.texts(css("#verdict")) == [
    "Record below zero The record says −3, which no shelf can hold. 24 on order, due Monday 06:00.",
  ]
  tab.click(css("dialog [aria-label^=Count]"))
  expect tab.texts(css("dialog .finding")) == ["Found 3. Record corrected by +6."]
  expect tab.texts(css("#verdict .badge")) == ["No concern"]
}

const order_button = "dialog [aria-label^=Order]"

test "a record at or above its reorder point can't be ordered for, whatever a peek shows" {
  (hour, fitting, recorded) = each((120, Fitting.solder, "15"), (129, Fitting.basin_flexi, "30"))
  tab = open_season(left_alone(hour))
  if each(false, true) { tab.click("Peek at the real shelves") }
  tab.click(css("[data-bin={fitting.name}]"))
  expect tab.texts(css("dialog dd"))[0] == recorded
  expect tab.texts(css("{order_button}:disabled")) == ["Enough on record"]
}

test "an order comes at the hour when it was placed, and may be a carton short" {
  tab = open_season(left_alone(163))
  expect tab.texts(css("#clock")) == ["Thursday 13:00 week 3 of 8"]
  tab.click(css("[data-bin=fill_valve]"))
  expect tab.texts(css(order_button)) == ["Order 20 now · £3"]
  tab.click(css(order_button))
  expect tab.texts(css("dialog dd"))[..3] == ["15", "?", "20"]
  tab.click("Close")
  skip_days(tab, 4)
  tab.click("Peek at the real shelves")
  tab.type("On a flagged morning", "Keep playing")
  tab.click("Play")
  wait(9100ms)
  tab.click(css("[data-bin=fill_valve]"))
  expect tab.texts(css("#clock, dialog dd"))[..4]
    == ["Wednesday 12:00 week 4 of 8", "13", "11", "20"]
  tab.click("Close")
  wait(1600ms)
  expect tab.has_text(css("#goods-in"), "20 × Fill valve")
  tab.click(css("[data-bin=fill_valve]"))
  expect tab.texts(css("#clock, dialog dd"))[..4]
    == ["Wednesday 13:00 week 4 of 8", "33", "11", "0"]
}

test "the last order that can be placed is due with the last plumber" {
  (hour, is_in_time) = each((455, true), (456, false))
  tab = open_season(left_alone(hour))
  tab.click(css("[data-bin=solder]"))
  tab.click(css("dialog [aria-label^=Count]"))
  expect tab.texts(css("dialog .finding")) == ["Bin empty. Record corrected by −15."]
  if is_in_time {
    tab.click(css(order_button))
    expect tab.has_text(css("#verdict"), "15 on order, due Friday 17:00.")
  } else {
    expect tab.texts(css("{order_button}:disabled")) == ["Too late to arrive"]
  }
}
