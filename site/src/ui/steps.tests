import test_tabs { BrowserTab, open_tab }

// Counts the solder and transfers some, which saves that Monday's three burst pipes. They come to
// £49.20, £48.00 and £78.60. A cylinder change adds a £21.50 reel as an extra, and two cloakrooms
// are lost for want of isolating valves.
pub fn rescue_the_solder() -> BrowserTab {
  tab = open_tab("/")
  tab.click("Count Solder reel")
  tab.click("Transfer Solder reel")
  tab.click("Next morning")
  tab
}
