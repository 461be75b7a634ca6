import test_tabs { BrowserTab, css, open_tab }
import ../gestures { open_game }
import ../rules/gardens { rich_garden }

with test_tabs

// What's spoken after a choice's label, and then each line that it shows.
fn told_of(tab: BrowserTab, label: Str) -> List<Text> {
  spoken = tab.attribute(label, "aria-description") else panic("it has no description")
  [spoken] + tab.texts(css("[aria-label='{label}'] :is(b, small)"))
}

test "a stone, a work and an orchard each show their price, and are described to a screen reader" {
  tab = open_tab("/")
  tab.click("Plant plot 1")
  expect told_of(tab, "Sow Caravan stone")
    == ["Sweetness 2 to 6", "Caravan stone", "Sweetness 2 to 6", "25 silver"]
  expect told_of(tab, "Deepen the spring") == [
    "One more share of water, for good. 30 silver",
    "Deepen the spring",
    "One more share of water, for good",
    "30 silver",
  ]
  later = open_game(rich_garden())
  later.click("Dusk Tear, plot 1")
  expect told_of(later, "Found an orchard at Tamarisk")
    == ["200 silver", "At Tamarisk", "200 silver"]
}
