import test_tabs { css, open_tab }
import ./ui/steps { rescue_the_solder }

with test_tabs

test "the page fits a phone, a tablet and a laptop" {
  set_time_limit(120s)
  tab = rescue_the_solder()
  tab.click("Peek at the real shelves")
  for width in [360, 760, 1160] {
    tab.resize(width, 800)
    expect not tab.overflows_horizontally(css("html"))
    expect not tab.overflows_horizontally(css("[data-bin=appliance_valve] .front"))
  }
}

test "nothing that's pressed at random breaks the page" {
  set_time_limit(120s)
  open_tab("/").run_random_steps(120)
}
