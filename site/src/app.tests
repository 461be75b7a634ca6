import test_tabs { BrowserTab, css, open_tab, wait }
import ./gestures { click_each, open_game, text }
import ./rules/game { Game, Move }
import ./rules/gardens { with_lone_palm }
import ./rules/nature { Sex }
import ./rules/playing { idle_until, play_well_until }

with test_tabs

test "the inherited garden is drawn, with the offshoots that its palms have" {
  tab = open_tab("/")
  expect tab.count(css(".palm")) == 5 and tab.count(css(".basin.wet")) == 5
  expect ["7", "4", "8"].map(plot => tab.count(css("[data-plot='{plot}'] .offshoot"))) == [0, 3, 1]
  expect ["2", "13"].map(plot => tab.count(css("[data-tag='{plot}'] .done"))) == [5, 3]
}

test "a first year goes as README.md shows it" {
  plot = each(1, 3, 5, 6, 9, 10, 11, 12, 14)
  tab = open_tab("/")
  expect text(tab, ".tag .title")
    == "Seedling 4 | The Watchman | Old Honey | Red Finger | Seedling 5"
  expect text(tab, "#water") == "7 of 9 shares of water in use."
  click_each(tab, ["Plant plot {plot}", "Sow Wild stone"])
  expect tab.is_visible("Seedling 6, plot {plot}") and text(tab, "#water").starts_with("8 of 9 ")
  tab.click("Begin spring")
  expect tab.count(css(".climb")) == 0
  click_each(tab, ["Next week", "Gather from plot 4", "Dust plot 7"])
  click_each(tab, ["Next week", "Dust plot 8", "Next week", "Harvest"])
  expect text(tab, "#harvest") == "8 baskets sold for 36 silver."
  click_each(tab, ["On to winter", "Plant plot {if plot == 1 { 3 } else { 1 }}"])
  expect tab.texts(css(".stones b"))[0] == "Old Honey × The Watchman"
}

test "a palm's card tells what it is, and a seedling's tells nothing" {
  tab = open_tab("/")
  tab.click("Red Finger, plot 8")
  expect tab.texts(css("#plot-card dd"))
    == ["3", "4 baskets", "Late, weeks 3–4", "9 years", "1 ready, 7 winters left"]
  tab.click("Old Honey, plot 7")
  expect tab.is_visible("None, and no more will come") and not tab.is_visible("Plant an offshoot")
  tab.click("Seedling 4, plot 2")
  expect tab.is_visible("Sex unknown · Inherited")
  expect tab.texts(css("#plot-card dd")) == ["5 years", "Flowers after 2 more watered years"]
}

test "once winter is over, a card doesn't count it among those that are left" {
  var game = Game(1)
  idle_until(edit game, 2)
  tab = open_game(game)
  click_each(tab, ["Begin spring", "The Watchman, plot 4"])
  expect tab.texts(css("#plot-card dd")).last() == "3 ready, next winter is the last"
  idle_until(edit game, 3)
  game.play(:begin_spring)
  later = open_game(game)
  later.click("The Watchman, plot 4")
  expect later.texts(css("#plot-card dd")).last() == "3, but it’s too late to take any"
  expect text(later, ".variety b") == "Old Honey | Red Finger | The Watchman"
  expect text(later, ".fate") == "No offshoots left | Can be copied | No offshoots left"
}

fn offshoots_on_card(tab: BrowserTab) -> Text {
  tab.click("No. 1, plot 1")
  tab.texts(css("#plot-card dd")).last() else panic("the card has no facts")
}

test "a card counts only the winters that are still to be played" {
  for (year, steps, outlook) in [
    (58, 0, "2 ready, 6 winters left"),
    (61, 0, "2 ready, 3 winters left"),
    (62, 1, "2 ready, next winter is the last"),
    (63, 0, "2 ready, this is the last winter"),
    (63, 1, "2, but it’s too late to take any"),
    (63, 5, "2, but it’s too late to take any"),
    (63, 6, "2, but it’s too late to take any"),
  ] {
    tab = open_game(with_lone_palm(10, year))
    for _ in 0..steps { tab.press("n") }
    expect offshoots_on_card(tab) == outlook and tab.is_visible("The last evening") == (steps == 6)
    tab.close()
  }
}

test "a card promises no offshoot that would come after the last winter" {
  for (year, outlook) in [
    (62, "None just now, more to come"),
    (63, "None, and no more will come"),
  ] {
    var game = with_lone_palm(9, year)
    for move in [Move.name(1, "No. 1"), :give(0, :two_wells)] { game.play(move) }
    tab = open_game(game)
    expect offshoots_on_card(tab) == outlook
    tab.close()
  }
}

test "a seedling that has done its waiting is said to flower only if it's watered" {
  var game = Game(1)
  idle_until(edit game, 3)
  tab = open_game(game)
  tab.click("Seedling 4, plot 2")
  expect tab.is_visible("Flowers this spring")
  tab.click("Water plot 2")
  expect tab.is_visible("Flowers once it has water")
}

test "each stone is offered with the range that it keeps to" {
  tab = open_tab("/")
  tab.click("Plant plot 1")
  expect text(tab, ".stones span small") == "Sweetness 1 to 4, may be hardy | Sweetness 2 to 6"
}

test "planting takes water, and a palm left dry gives it back" {
  tab = open_tab("/")
  expect tab.texts(css("#water")) == ["7 of 9 shares of water in use."]
  for plot in [1, 3, 5] {
    tab.click("Plant plot {plot}")
    expect tab.is_disabled("Sow Caravan stone")
    tab.click("Sow Wild stone")
  }

  expect tab.texts(css("#water"))
    == ["10 of 9 shares of water in use. Leave some palms dry, or fell one."]
  expect tab.count(css(".gauge .short")) == 1
  tab.click("Water plot 7")
  expect tab.texts(css("#water")) == ["8 of 9 shares of water in use."]
  expect tab.count(css(".gauge .used")) == 8 and tab.count(css(".basin.wet")) == 7
}

test "an offshoot is a copy, and can be planted only once" {
  tab = open_tab("/")
  tab.click("Plant plot 10")
  expect tab.texts(css(".offshoots b")) == ["The Watchman", "Red Finger"]
  tab.click("Plant an offshoot from plot 8")
  expect tab.is_visible("Red Finger, plot 10") and tab.is_visible("Female · Inherited")
  expect tab.is_visible("Flowers after 4 more watered years")
  tab.click("Plant plot 11")
  expect tab.texts(css(".offshoots b")) == ["The Watchman"]
}

test "a felled palm leaves a plot to plant" {
  tab = open_tab("/")
  tab.click("The Watchman, plot 4")
  tab.click("Plant an offshoot")
  tab.click("Fell")
  expect tab.is_visible("The Watchman, plot 1") and tab.is_visible("An empty plot")
  expect tab.count(css(".palm")) == 5
}

test "the rules can be read from the welcome, or by a key" {
  tab = open_tab("/")
  tab.click("Read the rules")
  expect tab.has_text(css("dialog"), "a basket fetches 1, 2, 3, 4, 6, 8, 11 silver")
  expect tab.has_text(css("dialog"), "In its first year in flower, a palm bears half a crop.")
  expect tab.has_text(css("dialog"), "A dry palm doesn’t grow or flower, sprouts no offshoot,")
  tab.click("Back to the garden")
  tab.press("?")
  tab.press("n")
  expect tab.is_visible("Back to the garden") and tab.is_visible("Winter planting")
}

test "the rules tell of orchards, offshoots that come home, hardiness and the highest ranks" {
  tab = open_tab("/")
  tab.click("How to play")
  for rule in [
    "A village has room for 3 orchards",
    "The first well costs 200 silver, and each next one 100 more",
    "Every 7 years an orchard gains a palm, and has one offshoot to spare, which withers after 6",
    "for 20 silver a point of sweetness",
    "comes only from wild stones and their descendants",
    "“A valley green from end to end” at 450, and “The mother of oases” at 600",
  ] {
    expect tab.has_text(css("dialog"), rule)
  }
}

test "the rules give the order in which the water is shared out" {
  tab = open_tab("/")
  tab.click("How to play")
  for rule in [
    "First come those that only water would keep alive, then the 2 best males that would flower",
    "Water can’t save a palm of 41, and none dies in year 63, so their thirst counts for nothing",
    "the sweetest goes first, hidden seedlings last, and a tie to the lower plot",
  ] {
    expect tab.has_text(css("dialog"), rule)
  }
}

test "the keys do what their buttons would, and no more" {
  tab = open_tab("/")
  tab.press("p")
  wait(1m)
  expect tab.is_visible("Winter planting") and text(tab, "#silver") == "0 silver"
  tab.click("Old Honey, plot 7")
  expect tab.is_focused(css("#plot-card"))
  tab.press("escape")
  expect tab.count(css("#plot-card")) == 0
  for key in ["n", "n", "n", "ctrl+z"] { tab.press(key) }
  expect text(tab, "#climbs") == "Week 2 of 4, with 3 climbs left."
}

test "a held key acts once, until it's pressed again" {
  tab = open_tab("/")
  tab.key_down("n")
  for _ in 0..8 { tab.key_repeat("n") }
  tab.key_up("n")
  expect text(tab, "#climbs") == "Week 1 of 4, with 3 climbs left."
  tab.press("n")
  expect text(tab, "#climbs") == "Week 2 of 4, with 3 climbs left."
}

test "a held P passes one year, and neither stops it nor begins the next" {
  var game = Game(1)
  idle_until(edit game, 4)
  tab = open_game(game)
  tab.key_down("p")
  for _ in 0..41 {
    tab.key_repeat("p")
    wait(250ms)
  }

  tab.key_up("p")
  wait(1m)
  expect text(tab, "#year").starts_with("Year 5 ") and tab.is_visible("Winter planting")
}

fn ripe_garden() -> Game {
  var game = Game(4)
  play_well_until(edit game, 40)
  game
}

test "a full garden fits a phone" {
  tab = open_game(ripe_garden())
  tab.resize(360, 740)
  for label in ["The valley", "Chronicle", "Varieties", "Begin spring"] {
    tab.click(label)
    expect not tab.overflows_horizontally(css("html"))
  }
}

test "whatever has a tooltip can take the focus" {
  tab = open_game(ripe_garden())
  for label in ["The valley", "Chronicle", "Varieties", "Begin spring"] {
    tab.click(label)
    expect tab.count(css("[data-tip]")) > 0
    expect tab.count(css("[data-tip]:not(button):not([tabindex])")) == 0
  }
}

test "no run of clicks breaks the page" {
  set_time_limit(3m)
  for game in [Game(1), ripe_garden()] {
    tab = open_game(game)
    expect tab.run_random_steps(80) succeeds
    tab.close()
  }
}

// All that the page says and draws of the seedling in plot 1.
fn seedling_as_shown(game: Game) -> List<Text> {
  tab = open_game(game)
  tab.click("Seedling 6, plot 1")
  drawing =
    [".trunk", ".front"].map(part => tab.attribute(css("[data-plot='1'] {part}"), "d") else "")
  shown = drawing + [
    text(tab, "#plot-card"),
    text(tab, "[data-tag='1']"),
    "{tab.count(css("[data-plot='1'] *, #plot-card *"))}",
  ]
  tab.close()
  shown
}

test "seedlings that prove different look the same until they flower" {
  var looks = Set<List<Text>>(), sexes = Set<Sex>()
  for seed in 0..6 {
    var game = Game(seed)
    game.play(:fell(6))
    game.play(:fell(7))
    game.play(:sow(0, :wild))
    idle_until(edit game, 8)
    looks.add(seedling_as_shown(game))
    game.play(:begin_spring)
    sexes.add(game.book.entry(6).variety?.nature.sex else panic("it hasn't flowered"))
  }

  expect looks.size == 1 and sexes.size == 2
}
