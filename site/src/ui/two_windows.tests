// A window hears of another's save a few milliseconds late, but a test's tabs hear at once. So
// these windows are in separate browsers, and a test carries each save across when it chooses.
import json
import test_tabs { BrowserTab, css, open_blank_tab, wait }
import ../catalogue { Fitting }
import ../season/diary { Diary }
import ../season/season { Decision, Errand }

with test_tabs

fn open_window(name: Str, diary: Diary) -> BrowserTab {
  window = open_blank_tab(browser: name)
  window.store(:local, "stock-watch", json.encode(diary))
  window.visit("/")
  window
}

fn saved(window: BrowserTab) -> Text { window.stored(:local, "stock-watch") else "" }

// Both have saved, and `last` has overwritten `first`. Each then hears whatever the other writes.
fn settle(first: BrowserTab, last: BrowserTab) {
  first.store(:local, "stock-watch", saved(last))
  if saved(first) != saved(last) { last.store(:local, "stock-watch", saved(first)) }
  expect saved(first) == saved(last)
}

fn counted(window: BrowserTab) -> List<Text> {
  window.click("Count log")
  window.texts(css("#books td:nth-child(2)"))
}

test "an errand that's run just as the other window passes an hour is cancelled, free and aloud" {
  set_time_limit(120s)
  (errand, button, fitting) = each(
    (Errand.count, "Count", Fitting.flux),
    (Errand.transfer, "Transfer", Fitting.flux),
    (Errand.order, "Order", Fitting.solder),
  )

  // Without Friday's vans, the deputy would use up Monday's.
  vans = [
    Decision { hour: 297, errand: :transfer, fitting: :isolator },
    Decision { hour: 297, errand: :transfer, fitting: :basin_flexi },
  ]
  start = Diary { seed: 4, now: 300, decisions: if errand == :transfer { vans } else { [] } }
  (playing, other) = (open_window("playing", start), open_window("other", start))
  playing.type("On a flagged morning", "Let my deputy act")
  playing.click("12×")
  playing.click("Peek at the real shelves")
  settle(other, playing)
  allowances = css("#counts-left, #transfers-left, #orders-left")
  (left, counts) = (other.texts(allowances), counted(other))

  other.click(css("[data-bin={fitting.name}]"))
  playing.click("Play")
  wait(130ms)
  other.click(css("dialog [aria-label^={button}]"))
  if each(true, false) { settle(playing, other) } else { settle(other, playing) }

  expect playing.texts(css("#clock")) == ["Monday 07:00 week 6 of 8"]
  expect playing.value("On a flagged morning") == "delegate"
  expect playing.count(css(".bin .real")) == 24
  expect other.has_text(css(".toast"), "{errand.name} of {fitting.label}")
  other.click("Close")
  for window in [playing, other] {
    expect window.texts(allowances) == left and counted(window) == counts
    window.reload()
    expect window.texts(allowances) == left and counted(window) == counts
  }
}

type Move = save_again | skip_a_day | order_solder | count_isolator

fn make(window: BrowserTab, move: Move) {
  match move {
    :save_again => for choice in ["Pause for me", "Keep playing"] {
      window.type("On a flagged morning", choice)
    }
    :skip_a_day => window.click("Next morning")
    :order_solder => for verb in ["Count", "Order"] { window.click("{verb} Solder reel") }
    :count_isolator => window.click("Count Isolating valve")
  }
}

fn diary_of(window: BrowserTab) -> Diary { json.decode<Diary>(saved(window)) }
fn figures(window: BrowserTab) -> List<Text> { window.texts(css("#clock, .scoreboard, .recorded")) }

test "whatever two windows do at once, they end up agreeing, and nothing is undone in silence" {
  set_time_limit(120s)
  windows = ["one", "other"].map(name => open_window(name, Diary { seed: 4 }))
  for window in windows {
    window.click("Peek at the real shelves")
    window.type("On a flagged morning", "Keep playing")
    make(window, Move.all[each(0..Move.all.size)])
  }

  before = windows.map(window => diary_of(window))
  settle(windows[0], windows[1])
  agreed = diary_of(windows[0])
  expect agreed.now == max(before[0].now, before[1].now)
  expect before.any(it => it.decisions == agreed.decisions)
  expect figures(windows[0]) == figures(windows[1])
  for i, window in windows {
    expect window.count(css(".bin .real")) == 24
    expect window.value("On a flagged morning") == "carry_on"
    for decision in before[i].decisions {
      is_told = window.count(
        css(".toast"),
        showing: "{decision.errand.name} of {decision.fitting.label}",
      ) > 0
      expect agreed.decisions.count(it => it == decision) == if is_told { 0 } else { 1 }
    }
  }
}

test "a season that starts again isn't undone by what another window does at that moment" {
  set_time_limit(120s)
  (starting, other) =
    (open_window("starting", Diary { seed: 4 }), open_window("other", Diary { seed: 4 }))
  other.click("Peek at the real shelves")
  make(other, each(Move.skip_a_day, :count_isolator))
  starting.click("New season")
  starting.click("Start afresh")
  fresh = figures(starting)
  if each(true, false) { settle(starting, other) } else { settle(other, starting) }
  expect figures(starting) == fresh and figures(other) == fresh
  expect other.count(css(".bin .real")) == 0
}
