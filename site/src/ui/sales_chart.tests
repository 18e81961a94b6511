import test_tabs { css }
import ./steps { rescue_the_solder }

test "the chart has a block for each plumber, on the day that they came" with test_tabs {
  tab = rescue_the_solder()
  expect tab.texts(css(".weeks figcaption"))[2..4] == ["Week 3 3 saved, 2 lost", "Week 4"]
  monday = ".weeks figure:nth-child(3) .day:first-child"
  expect Verdict.all.map(verdict => tab.count(css("{monday} .{verdict.name}"))) == [7, 3, 0, 2]
  expect tab.count(css(".day [data-tip]")) == 132
  expect tab.attribute(css("{monday} i:nth-child(8)"), "data-tip")
    == "Mon wk 3 · Lorna · Burst pipe · Saved £49.20"
}

test "a sale that either branch would have made can be looked up without a mouse" with test_tabs {
  tab = rescue_the_solder()
  tab.press_in("Saved sales", "end")
  expect tab.texts(css("#books tbody tr:first-child td"))
    == ["Mon wk 3, 17:00", "Owen · Kitchen sink", "Sold", "£45.00"]
}
