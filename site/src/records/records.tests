import test_tabs { css, open_tab, role, wait }
import ../gestures { click_each, open_game, tend_by_hand, text }
import ../rules/game { Game }
import ../rules/playing { idle_until, make_rounds }

with test_tabs

test "the table says what has become of each named variety" {
  var game = Game(1)
  idle_until(edit game, 2)
  game.play(:give(7, :two_wells))
  idle_until(edit game, 16)
  tab = open_game(game)
  expect text(tab, ".variety b") == "Red Finger | The Watchman"
  tab.click("Show 1 lost variety")
  expect text(tab, ".variety b") == "Red Finger | The Watchman | Old Honey"
  expect text(tab, ".fate") == "Safe in the valley | No offshoots left | Lost"
  expect [4, 5, 6].map(n => text(tab, "tbody td:nth-child({n})"))
    == ["1 | 1 | 0", "3 | 0 | 0", "12 | 2 | 0"]
  expect text(tab, "#renown") == "14 renown"
  expect tab.count(css(".village")) == 3
    and tab.count(css("[data-village=two_wells] .far-palm")) == 3
}

test "a village is given an offshoot in winter, once it has asked" {
  tab = open_tab("/")
  tab.click("The valley")
  expect tab.is_visible("From year 2, hopes for any palm that fruits, and offers 30 silver")
  tend_by_hand(tab)
  expect tab.count(css(".villages button")) == 0
  click_each(tab, ["On to winter", "Give Red Finger to Two Wells"])
  expect tab.is_visible("Has 1 palm of Red Finger, given in year 2")
  expect text(tab, "#silver") == "66 silver" and tab.count(css("[data-plot='8'] .offshoot")) == 1
  expect tab.count(css(".villages button")) == 0
}

test "a gift can be made from the palm's card too" {
  tab = open_tab("/")
  tend_by_hand(tab)
  click_each(tab, ["On to winter", "Red Finger, plot 8", "Give one to Two Wells"])
  expect text(tab, "#renown") == "13 renown" and not tab.is_visible("Give one to Two Wells")
}

test "a card gives its own palm's offshoot, even if a sweeter one would do" {
  var game = Game(1)
  idle_until(edit game, 4)
  game.play(:name(4, "Sweeter"))
  tab = open_game(game)
  click_each(tab, ["The valley", "Red Finger, plot 8"])
  expect tab.is_visible("Give Sweeter to Two Wells")
  tab.click("Give one to Two Wells")
  expect tab.is_visible("Has 1 palm of Red Finger, given in year 4")
}

test "the chronicle charts the harvests, and lists events from the latest" {
  tab = open_tab("/")
  tab.click("Chronicle")
  expect tab.is_visible("Nothing has happened yet. Palms take their time.")
  tend_by_hand(tab)
  click_each(tab, ["On to winter", "Old Honey, plot 7", "Fell", "Begin spring", "Next week"])
  click_each(tab, ["Next week", "Gather from plot 4", "Dust plot 8", "Next week", "Harvest"])
  expect text(tab, "figcaption")
    .starts_with("Harvests have sold for 48 silver in all, and 36 in the best year.")
  expect [1, 2].map(n => tab.attribute(css(".bar:nth-of-type({n})"), "height") else "")
    == ["90", "30"]
  expect text(tab, ".happenings span")
    == "Old Honey is lost for good. | A palm of Old Honey was felled."
}

test "the pale bar is the year that was announced as a drought" {
  var game = Game(1)
  game.play(:begin_spring)
  make_rounds(edit game)
  game.play(:end_year)
  while not game.is_drought(game.year) { idle_until(edit game, game.year + 1) }
  tab = open_game(game)
  expect tab.is_visible("Drought! The spring gives 6 shares, and not its usual 10.")
  dry_year = game.year
  idle_until(edit game, 15)
  later = open_game(game)
  later.click("Chronicle")
  expect later.attribute(css(".bar.drought"), "data-tip") == "Year {dry_year}: 0 silver"
}

test "the keyboard can read each year's harvest from the chart" {
  var game = Game(1)
  game.play(:begin_spring)
  make_rounds(edit game)
  game.play(:end_year)
  idle_until(edit game, 4)
  tab = open_game(game)
  tab.click("Chronicle")
  expect tab.count(css(".bar[tabindex='0']")) == 1
  tab.focus(css(".bar[tabindex='0']"))
  var tips = List<Text>()
  for key in ["left", "right", "right", "right", "left", "left"] {
    tab.press(key)
    wait(1s)
    tips.push(tab.attribute(css(":focus"), "data-tip") else "")
  }

  (first, second, third) = ("Year 1: 36 silver", "Year 2: 0 silver", "Year 3: 0 silver")
  expect tips == [first, second, third, third, second, first]
  expect tab.texts(role(:tooltip)) == [first]
}
