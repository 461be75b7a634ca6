// What a player does, for the page's tests.
import test_tabs { BrowserTab, css }

pub fn text(tab: BrowserTab, selector: Str) -> Text { tab.texts(css(selector)).join(" | ") }

pub fn click_each(tab: BrowserTab, labels: [Str]) {
  for label in labels { tab.click(label) }
}

// From a winter early in the game, gives pollen to both of the old females, and stops at autumn.
pub fn tend_by_hand(tab: BrowserTab) {
  click_each(tab, ["Begin spring", "Next week", "Gather from plot 4", "Dust plot 7", "Next week"])
  click_each(tab, ["Dust plot 8", "Next week", "Harvest"])
}
