import test_tabs { BrowserTab, css }
import ../gestures { click_each, open_game, pass_the_year, text }
import ../rules/game { Game }
import ../rules/gardens {
  Planted, garden_of, grown, in_year, palm_aged, plain, with_names, with_palm,
}
import ../rules/grove { plot_count }
import ../rules/nature { Nature }
import ../rules/playing { live }

with test_tabs

// The winter of year 3, with every variety named and the first plot's card open.
fn at_first_card(garden: Game) -> BrowserTab {
  tab = open_game(in_year(with_names(garden), 3))
  tab.click("Palm 1, plot 1")
  tab
}

test "a card tells of old age and hardiness, and of the water that the palm needs" {
  tender = at_first_card(grown([plain(:female)], age: 34))
  expect tender.is_visible("34 years") and not tender.texts(css("#plot-card dt")).has("Hardy")
  expect tender.is_visible("Give it 2 shares of water")
  tender.close()
  hardy = at_first_card(grown([Nature { ..plain(:female), is_hardy: true }], age: 35))
  expect hardy.is_visible("35 years, failing, falls at 42")
  expect hardy.is_visible("Fruits on one share of water")
  expect hardy.is_visible("Give it 1 share of water")
  hardy.close()
  male = at_first_card(grown([Nature { ..plain(:male), is_hardy: true }]))
  expect male.is_visible("His daughters may be too")
}

test "a card plants its offshoot in the lowest empty plot, once there is one" {
  tab = at_first_card(garden_of(List.filled_by(plot_count, plot => {
    Planted { plot, age: if plot == 0 { 10 } else { 20 }, nature: plain(:male) }
  })))

  expect tab.is_visible("2 ready, 6 winters left") and tab.is_disabled("No plot is free")
  click_each(tab, ["Palm 9, plot 9", "Fell", "Palm 5, plot 5", "Fell"])
  click_each(tab, ["Palm 1, plot 1", "Plant an offshoot"])
  expect tab.is_visible("Palm 1, plot 5") and tab.is_visible("Plant plot 9")
  expect tab.is_visible("1 ready, 6 winters left")
}

// A lone palm of 13 that has given two offshoots and has none. A dry year as a seedling cost it the
// one at 8, so it can still sprout at 14.
fn with_one_to_come() -> Game {
  garden = grown([plain(:female)])
  var palm = palm_aged(garden.book.entry(1).variety else panic("she's grown"), 6)
  palm.set_watered(false)
  live(edit palm, 1)
  palm.set_watered(true)
  live(edit palm, 6)
  for _ in 0..2 { _ = palm.cut_offshoot() }
  expect (palm.age, palm.offshoots, palm.offshoots_cut) == (13, 0, 2)
  with_palm(garden, 0, palm)
}

fn outlook_and_fate(tab: BrowserTab) -> Text {
  tab.click("Palm 1, plot 1")
  text(tab, "#plot-card .facts > :last-child dd, .fate")
}

const more_to_come = "None just now, more to come | Can be copied"

test "a dry palm is promised its last offshoot only until spring begins" {
  tab = at_first_card(with_one_to_come())
  tab.click("Water plot 1")
  expect outlook_and_fate(tab) == more_to_come
  tab.click("Begin spring")
  expect outlook_and_fate(tab) == "None, and no more will come | No offshoots left"
}

test "a watered palm sprouts the last offshoot that it was promised" {
  tab = at_first_card(with_one_to_come())
  expect outlook_and_fate(tab) == more_to_come
  tab.click("Begin spring")
  expect outlook_and_fate(tab) == more_to_come
  pass_the_year(tab)
  expect outlook_and_fate(tab) == "1 ready, 2 winters left | Can be copied"
}
