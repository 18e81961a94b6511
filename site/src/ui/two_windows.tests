import json
import test_tabs { BrowserTab, css, open_blank_tab, open_tab, wait }
import ../catalogue { Fitting }
import ../season/diary { Diary }
import ../season/season { Decision, Errand }
import ./steps { count_from_the_wall, rescue_the_solder }

with test_tabs

fn start_over(window: BrowserTab, button: Str) {
  window.click(button)
  if window.is_visible("Start afresh") { window.click("Start afresh") }
}

// Taking turns

test "two windows share one season, and only one of them runs the clock" {
  one = open_tab("/")
  other = open_tab("/")
  one.click("Count Solder reel")
  other.click("Count 32 mm bend")
  one.click("Play")
  wait(500ms)
  other.click("Play")
  wait(2600ms)
  for window in [one, other] {
    expect window.texts(css("#clock, #counts-left"))
      == ["Monday 08:00 week 3 of 8", "2 counts left"]
  }

  expect one.is_visible("Pause") and other.is_visible("Play")
}

test "two windows can't both order for one shortage" {
  one = open_tab("/")
  other = open_tab("/")
  one.click("Count Solder reel")
  other.click("Order Solder reel")
  for window in [one, other] {
    expect window.is_disabled("Order Solder reel")
    expect window.texts(css("#orders-left, [data-bin=solder] .coming")) == ["1 order left", "+15"]
  }
}

test "a peek and a deputy stay while another window plays on in the same season" {
  one = open_tab("/")
  one.click("Peek at the real shelves")
  one.type("On a flagged morning", "Let my deputy act")
  open_tab("/").click("Next morning")
  expect one.texts(css("#clock")) == ["Tuesday 06:00 week 3 of 8"]
  expect one.count(css(".bin .real")) == 24 and one.value("On a flagged morning") == "delegate"
}

test "a season that another window starts doesn't inherit this window's peek or its deputy" {
  one = open_tab("/")
  other = open_tab("/")
  one.click("Peek at the real shelves")
  one.type("On a flagged morning", "Let my deputy act")
  other.click("New season")
  other.click("Start afresh")
  expect one.count(css(".bin .real")) == 0
  one.click("Next morning")
  expect one.is_visible("0 counts, 0 transfers")
}

test "however a season starts, and in whichever window, it looks as it would in a new one" {
  set_time_limit(120s)
  (hour, button) =
    each((120, "New season"), (468, "Start a new season"), (468, "Try this one again"))
  window = open_tab("/")
  window.store(:local, "stock-watch", "\{\"seed\":4,\"now\":{hour}}")
  window.type("On a flagged morning", "Let my deputy act")
  window.click("Peek at the real shelves")
  window.click("Next morning")
  start_over(if each(true, false) { window } else { open_tab("/") }, button)
  fresh = open_tab("/")
  expect window.screen() == fresh.screen()
  expect window.value("On a flagged morning") == fresh.value("On a flagged morning")
}

// A save that can't be read

test "whatever is wrong with another window's save, neither it nor this window's season is lost" {
  count = `{"hour":125,"errand":"count","fitting":"flux"}`
  text = each(
    "nonsense",
    `{"seed":9,"now":119}`,
    `{"seed":9,"now":124,"decisions":[` + count + "]}",
    `{"seed":9,"now":130,"decisions":[` + count + "," + count + "]}",
    `{"seed":9,"now":130,"decisions":[` + count.replace("flux", "putty") + "]}",
  )
  window = rescue_the_solder()
  window.store(:local, "stock-watch", text)
  expect window.texts(css("#clock")) == ["Tuesday 06:00 week 3 of 8"]
  expect window.count(css("#unread-save")) == 1
  window.click("Next morning")
  window.reload()
  expect window.texts(css("#clock")) == ["Wednesday 06:00 week 3 of 8"]
  expect window.stored(:local, "stock-watch.unread") == text
}

test "a new window's errand stands after a save that couldn't be read, however many seasons came first" {
  older = open_tab("/")
  start_over(older, "New season")
  older.store(:local, "stock-watch", "nonsense")
  newer = open_tab("/")
  newer.click("Count Solder reel")
  for window in [older, newer] {
    expect window.texts(css(".finding")) == ["Bin empty. Record corrected by −15."]
  }
}

// Acting at the same moment
//
// A window hears of another's save a few milliseconds late, but a test's windows hear at once. So
// these are in separate browsers, and a test carries each save across when it chooses.

fn open_window(name: Str, diary: Diary) -> BrowserTab {
  window = open_blank_tab(browser: name)
  window.store(:local, "stock-watch", json.encode(diary))
  window.visit("/")
  window
}

fn saved(window: BrowserTab) -> Text { window.stored(:local, "stock-watch") else "" }

// Both have saved, and `last` has overwritten `first`. Each then hears whatever the other writes.
fn settle(first: BrowserTab, last: BrowserTab) {
  first.store(:local, "stock-watch", saved(last))
  if saved(first) != saved(last) { last.store(:local, "stock-watch", saved(first)) }
  expect saved(first) == saved(last)
}

fn counted(window: BrowserTab) -> List<Text> {
  window.click("Count log")
  window.texts(css("#books td:nth-child(2)"))
}

test "an errand that's run just as the other window passes an hour is cancelled, free and aloud" {
  set_time_limit(120s)
  (errand, button, fitting) = each(
    (Errand.count, "Count", Fitting.flux),
    (Errand.transfer, "Transfer", Fitting.flux),
    (Errand.order, "Order", Fitting.solder),
  )

  // Without Friday's vans, the deputy would use up Monday's.
  vans = [
    Decision { hour: 297, errand: :transfer, fitting: :isolator },
    Decision { hour: 297, errand: :transfer, fitting: :basin_flexi },
  ]
  start = Diary { seed: 4, now: 300, decisions: if errand == :transfer { vans } else { [] } }
  (playing, other) = (open_window("playing", start), open_window("other", start))
  playing.type("On a flagged morning", "Let my deputy act")
  playing.click("12×")
  playing.click("Peek at the real shelves")
  settle(other, playing)
  allowances = css("#counts-left, #transfers-left, #orders-left")
  (left, counts) = (other.texts(allowances), counted(other))

  other.click(css("[data-bin={fitting.name}]"))
  playing.click("Play")
  wait(130ms)
  other.click(css("dialog [aria-label^={button}]"))
  if each(true, false) { settle(playing, other) } else { settle(other, playing) }

  expect playing.texts(css("#clock")) == ["Monday 07:00 week 6 of 8"]
  expect playing.value("On a flagged morning") == "delegate"
  expect playing.count(css(".bin .real")) == 24
  expect other.has_text(css(".toast"), "{errand.name} of {fitting.label}")
  other.click("Close")
  for window in [playing, other] {
    expect window.texts(allowances) == left and counted(window) == counts
    window.reload()
    expect window.texts(allowances) == left and counted(window) == counts
  }
}

test "the message about a cancelled errand says which it was, and stays" {
  window = open_window("only", Diary { seed: 4, now: 300 })
  count_from_the_wall(window, :flux)
  window.store(:local, "stock-watch", json.encode(Diary { seed: 4, now: 301 }))
  expect window.texts(css("#clock")) == ["Monday 07:00 week 6 of 8"]
  expect window.texts(css(".scoreboard dd"))[4] == "£0.00"
  message = "The count of Flux paste on Mon wk 6, 06:00 was cancelled, because another window acted at the same moment. It cost nothing."
  expect window.has_text(css(".toast"), message)
  wait(1m)
  expect window.has_text(css(".toast"), message)
}

type Move = save_again | skip_a_day | order_solder | count_isolator

fn make(window: BrowserTab, move: Move) {
  match move {
    :save_again => for choice in ["Pause for me", "Keep playing"] {
      window.type("On a flagged morning", choice)
    }
    :skip_a_day => window.click("Next morning")
    :order_solder => for verb in ["Count", "Order"] { window.click("{verb} Solder reel") }
    :count_isolator => window.click("Count Isolating valve")
  }
}

fn diary_of(window: BrowserTab) -> Diary { json.decode<Diary>(saved(window)) }
fn figures(window: BrowserTab) -> List<Text> { window.texts(css("#clock, .scoreboard, .recorded")) }

test "whatever two windows do at once, they end up agreeing, and nothing is undone in silence" {
  set_time_limit(120s)
  windows = ["one", "other"].map(name => open_window(name, Diary { seed: 4 }))
  for window in windows {
    window.click("Peek at the real shelves")
    window.type("On a flagged morning", "Keep playing")
    make(window, Move.all[each(0..Move.all.size)])
  }

  before = windows.map(window => diary_of(window))
  settle(windows[0], windows[1])
  agreed = diary_of(windows[0])
  expect agreed.now == max(before[0].now, before[1].now)
  expect before.any(it => it.decisions == agreed.decisions)
  expect figures(windows[0]) == figures(windows[1])
  for i, window in windows {
    expect window.count(css(".bin .real")) == 24
    expect window.value("On a flagged morning") == "carry_on"
    for decision in before[i].decisions {
      is_told = window.count(
        css(".toast"),
        showing: "{decision.errand.name} of {decision.fitting.label}",
      ) > 0
      expect agreed.decisions.count(it => it == decision) == if is_told { 0 } else { 1 }
    }
  }
}

test "a season that starts again isn't undone by what another window does at that moment" {
  set_time_limit(120s)
  (starting, other) =
    (open_window("starting", Diary { seed: 4 }), open_window("other", Diary { seed: 4 }))
  other.click("Peek at the real shelves")
  make(other, each(Move.skip_a_day, :count_isolator))
  starting.click("New season")
  starting.click("Start afresh")
  fresh = figures(starting)
  if each(true, false) { settle(starting, other) } else { settle(other, starting) }
  expect figures(starting) == fresh and figures(other) == fresh
  expect other.count(css(".bin .real")) == 0
}
