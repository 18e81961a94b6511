import test_tabs { css }
import ./steps { rescue_the_solder }

test "the chart has a block for each plumber, on the day that they came" with test_tabs {
  tab = rescue_the_solder()
  expect tab.texts(css(".weeks figcaption"))[2..4] == ["Week 3 3 saved, 2 lost", "Week 4"]
  monday = ".weeks figure:nth-child(3) .day:first-child"
  expect Fate.all.map(fate => tab.count(css("{monday} .{fate.name}"))) == [7, 3, 0, 2]
  expect tab.count(css(".day [data-tip]")) == 132
  expect tab.attribute(css("{monday} i:nth-child(8)"), "data-tip")
    == "Mon wk 3 · Lorna · Burst pipe · Saved £49.20"
}

test "a sale that either branch would have made can be looked up without a mouse" with test_tabs {
  tab = rescue_the_solder()
  tab.press_in("Saved sales", "end")
  expect tab.texts(css("#books tbody tr:first-child td"))
    == ["Mon wk 3, 17:00", "Owen · Kitchen sink", "Sold", "£45.00"]
}

test "every tip that only a mouse can reach has a row in the books" with test_tabs {
  set_time_limit(120s)
  tab = rescue_the_solder()
  tips = tab.count(css("[data-tip]:not(button)"))
  tab.press_in("Saved sales", "end")
  var rows = List<Text>()
  loop {
    for cells in tab.texts(css("#books td")).chunks(4) {
      [when, plumber, outcome, paid] = cells else panic("not a plumber's row")
      price = if paid == "£0.00" { "" } else { " {paid}" }
      rows.push("{when.cut(',').0} · {plumber} · {outcome}{price}")
    }

    if not tab.is_visible("Next page") or tab.is_disabled("Next page") { break }
    tab.press_in("Next page", "enter")
  }

  expect rows.size == tips
  for row in rows {
    expect tab.count(css("[data-tip='{row}']")) == rows.count(it => it == row)
  }
}
