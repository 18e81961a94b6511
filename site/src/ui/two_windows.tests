// A window hears of another's save a few milliseconds late, but a test's tabs hear at once. So
// these windows are in separate browsers, and a test carries each save across when it chooses.
import json
import test_tabs { BrowserTab, css, open_blank_tab, wait }
import ../catalogue { Fitting }
import ../season/diary { Diary }
import ../season/season { Decision, Errand }

with test_tabs

fn open_window(name: Str, diary: Diary) -> BrowserTab {
  window = open_blank_tab(browser: name)
  window.store(:local, "stock-watch", json.encode(diary))
  window.visit("/")
  window
}

fn saved(window: BrowserTab) -> Text { window.stored(:local, "stock-watch") else "" }

// Both have saved, and `last` has overwritten `first`. Each then hears whatever the other writes.
fn settle(first: BrowserTab, last: BrowserTab) {
  first.store(:local, "stock-watch", saved(last))
  if saved(first) != saved(last) { last.store(:local, "stock-watch", saved(first)) }
  expect saved(first) == saved(last)
}

fn counted(window: BrowserTab) -> List<Text> {
  window.click("Count log")
  window.texts(css("#books td:nth-child(2)"))
}

test "an errand that's run just as the other window passes an hour is cancelled, free and aloud" {
  set_time_limit(120s)
  (errand, button, fitting) = each(
    (Errand.count, "Count", Fitting.flux),
    (Errand.transfer, "Transfer", Fitting.flux),
    (Errand.order, "Order", Fitting.solder),
  )

  // Without Friday's vans, the deputy would use up Monday's.
  vans = [
    Decision { hour: 297, errand: :transfer, fitting: :isolator },
    Decision { hour: 297, errand: :transfer, fitting: :basin_flexi },
  ]
  start = Diary { seed: 4, now: 300, decisions: if errand == :transfer { vans } else { [] } }
  (playing, other) = (open_window("playing", start), open_window("other", start))
  playing.type("On a flagged morning", "Let my deputy act")
  playing.click("12×")
  playing.click("Peek at the real shelves")
  settle(other, playing)
  allowances = css("#counts-left, #transfers-left, #orders-left")
  (left, counts) = (other.texts(allowances), counted(other))

  other.click(css("[data-bin={fitting.name}]"))
  playing.click("Play")
  wait(130ms)
  other.click(css("dialog [aria-label^={button}]"))
  if each(true, false) { settle(playing, other) } else { settle(other, playing) }

  expect playing.texts(css("#clock")) == ["Monday 07:00 week 6 of 8"]
  expect playing.value("On a flagged morning") == "delegate"
  expect playing.count(css(".bin .real")) == 24
  expect other.has_text(css(".toast"), "{errand.name} of {fitting.label}")
  other.click("Close")
  for window in [playing, other] {
    expect window.texts(allowances) == left and counted(window) == counts
    window.reload()
    expect window.texts(allowances) == left and counted(window) == counts
  }
}
