// What a player does, for the page's tests.
import json
import test_tabs { BrowserTab, css, open_tab, wait }
import ./rules/game { Game }

// Opens the page on a game that's under way.
pub fn open_game(game: Game) -> BrowserTab { open_save(json.encode(game)) }

pub fn open_save(save: Str) -> BrowserTab {
  tab = open_tab("/")
  reload_with(tab, save)
  tab
}

pub fn reload_with(tab: BrowserTab, save: Str) {
  tab.store(:unsent, "oasis", save)
  tab.reload()
}

// Another tab saves this game, and this one doesn't hear of it, as happens when it has been frozen.
pub fn store_unheard(tab: BrowserTab, game: Game) {
  tab.store(:unsent, "oasis", json.encode(game), is_heard: false)
}

pub fn saved_text(tab: BrowserTab) -> Text {
  tab.stored(:unsent, "oasis") else panic("nothing was saved")
}

pub fn saved_game(tab: BrowserTab) -> Game { json.decode<Game>(saved_text(tab)) }

pub fn text(tab: BrowserTab, selector: Str) -> Text { tab.texts(css(selector)).join(" | ") }

// The plots whose tags show them dry, numbered from 1 as they are on the page.
pub fn dry_tags(tab: BrowserTab) -> List<Int> {
  plots = List.filled_by(14, i => i + 1)
  plots.filter(plot => tab.count(css("[data-tag='{plot}'] .sluice[aria-pressed=false]")) == 1)
}

pub fn click_each(tab: BrowserTab, labels: [Str]) {
  for label in labels { tab.click(label) }
}

// Leaves the year to the gardener, and waits until it's over or has stopped.
pub fn pass_the_year(tab: BrowserTab) {
  tab.click("Pass the year")
  wait(1m)
}

// From a winter early in the game, gives pollen to both of the old females, and stops at autumn.
pub fn tend_by_hand(tab: BrowserTab) {
  click_each(tab, ["Begin spring", "Next week", "Gather from plot 4", "Dust plot 7", "Next week"])
  click_each(tab, ["Dust plot 8", "Next week", "Harvest"])
}
