// What the page tests have in common.
import json
import test_tabs { BrowserTab, css, open_tab, wait }
import ../catalogue { Fitting }
import ../season/diary { Diary }
import ../season/season { Season }

// Counts the solder and transfers some, which saves that Monday's three burst pipes. They come to
// £49.20, £48.00 and £78.60. A cylinder change adds a £21.50 reel as an extra, and two cloakrooms
// are lost for want of isolating valves.
pub fn rescue_the_solder() -> BrowserTab {
  tab = open_tab("/")
  tab.click("Count Solder reel")
  tab.click("Transfer Solder reel")
  tab.click("Next morning")
  tab
}

pub fn order_for_the_empty_bins() -> BrowserTab {
  tab = open_tab("/")
  for label in ["Solder reel", "Isolating valve"] {
    tab.click("Count {label}")
    tab.click("Order {label}")
  }

  tab
}

pub fn count_from_the_wall(tab: BrowserTab, fitting: Fitting) {
  tab.click(css("[data-bin={fitting.name}]"))
  tab.click(css("dialog [aria-label^=Count]"))
  tab.click("Close")
}

pub fn open_season(season: Season) -> BrowserTab {
  tab = open_tab("/")
  tab.store(:local, "stock-watch", json.encode(Diary(season)))
  tab.reload()
  tab
}

pub fn skip_days(tab: BrowserTab, days: Int) {
  for _ in 0..days { tab.click("Next morning") }
}

// Searches whichever book is open.
pub fn search(tab: BrowserTab, text: Str) {
  tab.type(css("#books input[type=search]"), text)
  wait(1s)
}
