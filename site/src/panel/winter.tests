import test_tabs { BrowserTab, css }
import ../gestures { click_each, dry_tags, open_game, pass_the_year, store_unheard, text }
import ../rules/gardens { eight_palms, four_at_stake, poor_and_thirsty, thirsty_with_an_elder }

with test_tabs

const share = "Share out the water"

fn in_use(tab: BrowserTab) -> Text { text(tab, "#water").cut_text(" shares").0 }

test "one click shares out the water, which lets spring begin, and only winter offers it" {
  tab = open_game(eight_palms())
  expect in_use(tab) == "12 of 7" and tab.is_disabled("Begin spring")
  tab.click(share)
  for _ in 0..2 {
    expect dry_tags(tab) == [2, 4, 8] and in_use(tab) == "7 of 7"
    expect tab.is_disabled(share) and not tab.is_disabled("Begin spring")
    tab.reload()
  }

  tab.click("Begin spring")
  expect tab.is_visible("Spring bloom") and not tab.is_visible(share)
  click_each(tab, ["Next week", "Next week", "Next week", "Harvest"])
  expect tab.is_visible("Autumn harvest") and not tab.is_visible(share)
}

test "sharing decides afresh, and one Undo takes it all back" {
  tab = open_game(eight_palms())
  click_each(tab, ["Water plot 1", "Water plot 5", share])
  expect dry_tags(tab) == [2, 4, 8]
  tab.click("Undo")
  expect dry_tags(tab) == [1, 5] and not tab.is_disabled(share)
}

test "a double click shares once" {
  tab = open_game(eight_palms())
  tab.double_click(share)
  tab.click("Undo")
  expect dry_tags(tab).is_empty() and tab.is_disabled("Undo")
}

test "a palm can still be changed by hand, and passing the year leaves it so" {
  tab = open_game(eight_palms())
  click_each(tab, [share, "Water plot 3", "Water plot 4"])
  expect in_use(tab) == "7 of 7" and not tab.is_disabled(share)
  pass_the_year(tab)
  expect dry_tags(tab) == [2, 3, 8] and in_use(tab) == "7 of 11"
}

test "after a drought, sharing waters all that the spring allows, and mends no thirst" {
  tab = open_game(eight_palms())
  tab.click(share)
  pass_the_year(tab)
  expect dry_tags(tab) == [2, 4, 8] and in_use(tab) == "7 of 11"
  expect tab.texts(css(".advice li")).filter(it => it.contains("dry"))
    == ["3 dry palms could each be watered. Try “Share out the water”, by the gauge."]
  tab.click(share)
  expect dry_tags(tab) == [2] and in_use(tab) == "11 of 11"
  click_each(tab, ["Deepen the spring", share])
  expect dry_tags(tab).is_empty() and in_use(tab) == "12 of 12"
  for plot in [2, 4, 8] {
    tab.click("No. {plot}, plot {plot}")
    expect tab.is_visible("1, and it dies at 3")
  }
}

test "the advice tells what the sharing couldn't save" {
  tab = open_game(four_at_stake())
  tab.click(share)
  expect dry_tags(tab) == [1, 5]
  expect tab.texts(css(".advice .urgent")) == [
    "Drought! The spring gives 6 shares, and not its usual 10.",
    "No. 1 will die if it’s left dry again.",
    "No known male will flower this spring. Without pollen, there are no dates.",
  ]
}

fn warnings_of_death(tab: BrowserTab) -> List<Text> {
  tab.texts(css(".advice li")).filter(it => it.contains("will die"))
}

test "no palm dies for water that's spent on one about to fall of age" {
  tab = open_game(thirsty_with_an_elder(41))
  tab.click(share)
  expect dry_tags(tab) == [1] and in_use(tab) == "6 of 6" and warnings_of_death(tab).is_empty()
  pass_the_year(tab)
  expect tab.is_visible("Winter planting") and text(tab, ".tag .title") == "No. 2 | No. 3 | No. 4"
}

test "a palm of 40 can still be saved" {
  tab = open_game(thirsty_with_an_elder(40))
  tab.click(share)
  expect dry_tags(tab) == [4]
  expect warnings_of_death(tab) == ["No. 4 will die if it’s left dry again."]
}

test "thirst counts for nothing in the last year" {
  tab = open_game(poor_and_thirsty(63))
  tab.click(share)
  expect dry_tags(tab) == [5, 6] and in_use(tab) == "10 of 11"
  expect warnings_of_death(tab).is_empty()
  pass_the_year(tab)
  expect tab.is_visible("The last evening") and text(tab, "#silver") == "92 silver"
}

test "thirst still counts in the year before the last" {
  tab = open_game(poor_and_thirsty(62))
  tab.click(share)
  expect dry_tags(tab) == [1, 2] and in_use(tab) == "10 of 11"
}

test "a tab that slept doesn't share out a garden that it hasn't shown" {
  var game = eight_palms()
  tab = open_game(game)
  game.play(:water(0, false))
  store_unheard(tab, game)
  tab.click(share)
  expect dry_tags(tab) == [1]
}
