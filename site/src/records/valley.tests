import test_tabs { BrowserTab, css }
import ../gestures { click_each, open_game, text }
import ../rules/game { Game }
import ../rules/valley { rich_garden }

with test_tabs

fn open_valley(game: Game) -> BrowserTab {
  tab = open_game(game)
  tab.click("The valley")
  tab
}

// The part of the list that's about this village, counting from 1.
fn village(number: Int) -> Text { ".villages > li:nth-child({number})" }

fn figures(tab: BrowserTab) -> Text { text(tab, "#silver, #renown") }

test "an orchard is founded from the card or the valley, and Undo takes it back with its silver" {
  tab = open_valley(rich_garden())

  // The garden casts 27 shade, the gifts 16, and the harvests earn 351.
  expect figures(tab) == "1,000 silver | 394 renown"
  tab.click("Dusk Tear, plot 1")
  expect text(tab, ".founding b, .founding small")
    == "At Two Wells | 200 silver | At Tamarisk | 200 silver"
  tab.click("Found an orchard at Tamarisk")
  expect figures(tab) == "800 silver | 401 renown" and tab.is_visible("2 ready, 4 winters left")
  tab.click("Found an orchard of Dusk Tear at Two Wells, from plot 1")
  expect figures(tab) == "500 silver | 408 renown" and tab.is_visible("1 ready, 4 winters left")
  expect text(tab, "{village(3)} .room").ends_with("a well for 400 silver")
  expect tab.count(css(".founding")) == 0
  tab.click("Undo")
  expect figures(tab) == "800 silver | 401 renown" and tab.is_visible("2 ready, 4 winters left")
  expect text(tab, ".founding b, .founding small") == "At Two Wells | 300 silver"
  expect tab.is_visible("Has 1 palm of Dusk Tear, founded in year 40")
  tab.click("Chronicle")
  expect tab.texts(css(".happenings span"))[..2] == [
    "An orchard of Dusk Tear was founded at Tamarisk.",
    "An offshoot of First Gift went to Tamarisk.",
  ]
}

test "a village says what it would take, and offers each palm that qualifies, until it's full" {
  tab = open_valley(rich_garden())
  expect text(tab, "{village(3)} .room")
    == "Room for 2 more: a female of sweetness 4 or more, named and new here, with a well for 200 silver"
  expect tab.texts(css("{village(3)} button")) == [
    "Plant Dusk Tear ♀7 here From plot 1 · 200 silver",
    "Plant Tough Five ♀5 here From plot 7 · 200 silver",
    "Plant Fair Four ♀4 here From plot 6 · 200 silver",
  ]
  tab.click("Found an orchard of Fair Four at Tamarisk, from plot 6")
  expect text(tab, "{village(3)} .room").starts_with("Room for 1 more:")
  tab.click("Found an orchard of Tough Five at Tamarisk, from plot 7")
  expect tab.texts(css("{village(3)} .orchard small:first-child")) == [
    "Has 2 palms of First Gift, given in year 30",
    "Has 1 palm of Fair Four, founded in year 40",
    "Has 1 palm of Tough Five, founded in year 40",
  ]
  expect tab.count(css("{village(3)} :is(.room, button)")) == 0
  expect text(tab, "{village(4)} button") == "Give Tough Five"
}

const advice = "An offshoot of Dusk Tear could found an orchard, with a well for 200 silver."

test "an orchard is advised in one line, and can be chosen, just when its well can be paid for" {
  silver = each(199, 200)
  tab = open_valley(rich_garden(silver))
  tab.click("Dusk Tear, plot 1")
  labels = [
    "Found an orchard at Tamarisk",
    "Found an orchard of Dusk Tear at Tamarisk, from plot 1",
  ]
  expect labels.all(label => tab.is_disabled(label) == (silver == 199))
  expect tab.texts(css(".advice li")).filter(it => it.contains("orchard")).join(" | ")
    == if silver == 200 { advice } else { "" }
}

test "the advice leads to the palm's card, and no orchard is offered once winter is over" {
  tab = open_valley(rich_garden())
  tab.click(advice)
  expect tab.is_visible("Found an orchard at Tamarisk")
  click_each(tab, ["Begin spring", "Dusk Tear, plot 1"])
  expect tab.count(css(".founding, .villages button")) == 0
}

test "a double click digs one well" {
  label =
    each("Found an orchard at Two Wells", "Found an orchard of Dusk Tear at Two Wells, from plot 1")
  tab = open_valley(rich_garden())
  tab.click("Dusk Tear, plot 1")
  tab.double_click(label)
  expect text(tab, "#silver") == "800 silver"
}
