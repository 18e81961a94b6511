import test_tabs { css, open_tab, role }
import ./season/fixtures { left_alone }
import ./ui/steps { open_season, rescue_the_solder }

with test_tabs

test "the first morning plays as README.md shows it" {
  tab = open_tab("/")
  expect tab.texts(css("#clock, #suggestions h3"))
    == ["Monday 06:00 week 3 of 8", "Solder reel", "Isolating valve", "32 mm bend"]
  expect tab.texts(css("#suggestions button")) == List.filled(3, "Count this bin · £4")
  for label in ["Solder reel", "Isolating valve"] { tab.click("Count {label}") }
  expect tab.texts(css(".finding"))
    == ["Bin empty. Record corrected by −15.", "Bin empty. Record corrected by −61."]
  expect tab.texts(css("[aria-label^=Transfer]"))
    == ["Transfer 15 urgently · £15", "Transfer 60 urgently · £15"]
  for label in ["Solder reel", "Isolating valve"] { tab.click("Transfer {label}") }
  tab.click("Next morning")
  expect tab.texts(css("#clock, .scoreboard dt + dd"))
    == ["Tuesday 06:00 week 3 of 8", "5", "0", "£38.00", "£83.48"]
  expect tab.texts(css(".scoreboard .note"))[..2] == ["worth £275.40", "against 5 without you"]
  expect tab.texts(css("#books tbody tr:first-child td:is(:nth-child(2), :last-child)"))
    == ["Marek · Burst pipe", "£78.60"]
}

test "the page fits a phone, a tablet and a laptop" {
  set_time_limit(120s)
  tab = rescue_the_solder()
  tab.click("Peek at the real shelves")
  for width in [360, 760, 1160] {
    tab.resize(width, 800)
    expect not tab.overflows_horizontally(css("html"))
    expect not tab.overflows_horizontally(css("[data-bin=appliance_valve] .front"))
  }
}

test "nothing that's pressed at random breaks the page" {
  set_time_limit(120s)
  open_tab("/").run_random_steps(120)
}

test "going back up the page by keyboard doesn't leave the focus under the top bar" {
  set_time_limit(120s)
  tab = open_tab("/")
  tab.resize(1366, 600)
  tab.scroll_by(css("html"), 0, tab.bounding_box("Count Appliance valve").y - 10.0)
  tab.press_in("On a flagged morning", "shift+tab")
  expect tab.is_focused("Count Appliance valve")
  expect tab.bounding_box(css(":focus")).y >= tab.bounding_box(css("header.dark")).height
}

test "at any width, every control is clear of the top bar when Shift+Tab reaches it" {
  set_time_limit(120s)
  tab = open_tab("/")
  tab.resize(each(360, 660, 1160), 600)
  tab.focus("Saved sales")
  while tab.count(css("main :focus")) == 1 {
    expect tab.bounding_box(css(":focus")).y >= tab.bounding_box(css("header.dark")).height
    tab.press("shift+tab")
  }

  expect tab.is_focused(role(:button, "How it works"))
}

test "nineteen suspects take up little of a phone, and the last can still be counted" {
  set_time_limit(120s)
  season = left_alone(479, seed: 41)
  tab = open_season(season)
  tab.resize(360, 800)
  expect tab.count(css("#suspects button")) == 19
  expect tab.bounding_box(css("#suspects")).height < 250.0
  expect not tab.overflows_horizontally(css("html"))
  expect not tab.overflows_horizontally(css("#suspects"))
  for bin in season.branch.bins {
    expect not tab.overflows_horizontally(css("[data-bin={bin.card.fitting.name}] .tags"))
  }

  tab.click(css("#suspects li:last-child button"))
  expect tab.texts(css("#counts-left")) == ["3 counts left"]
}
