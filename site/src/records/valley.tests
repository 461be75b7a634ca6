import test_tabs { BrowserTab, css }
import ../gestures { click_each, open_game, open_save, pass_the_year, store_unheard, text }
import ../rules/game { Game }
import ../rules/gardens {
  four_spares, full_valley, in_year, rich_garden, without_red_finger, year_50,
}
import ../rules/playing { idle_until }

with test_tabs

fn open_valley(game: Game) -> BrowserTab {
  tab = open_game(game)
  tab.click("The valley")
  tab
}

// The part of the list that's about this village, counting from 1.
fn village(number: Int) -> Text { ".villages > li:nth-child({number})" }

fn figures(tab: BrowserTab) -> Text { text(tab, "#silver, #renown") }

test "an orchard is founded from the card or the valley, and Undo takes it back with its silver" {
  tab = open_valley(rich_garden())

  // The garden casts 27 shade, the gifts 16, and the harvests earn 351.
  expect figures(tab) == "1,000 silver | 394 renown"
  tab.click("Dusk Tear, plot 1")
  expect text(tab, ".founding b, .founding small")
    == "At Two Wells | 200 silver | At Tamarisk | 200 silver"
  tab.click("Found an orchard at Tamarisk")
  expect figures(tab) == "800 silver | 401 renown" and tab.is_visible("2 ready, 4 winters left")
  tab.click("Found an orchard of Dusk Tear at Two Wells, from plot 1")
  expect figures(tab) == "500 silver | 408 renown" and tab.is_visible("1 ready, 4 winters left")
  expect text(tab, "{village(3)} .room").ends_with("a well for 400 silver")
  expect tab.count(css(".founding")) == 0
  tab.click("Undo")
  expect figures(tab) == "800 silver | 401 renown" and tab.is_visible("2 ready, 4 winters left")
  expect text(tab, ".founding b, .founding small") == "At Two Wells | 300 silver"
  expect tab.is_visible("Has 1 palm of Dusk Tear, founded in year 40")
  tab.click("Chronicle")
  expect tab.texts(css(".happenings span"))[..2] == [
    "An orchard of Dusk Tear was founded at Tamarisk.",
    "An offshoot of First Gift went to Tamarisk.",
  ]
}

test "a village says what it would take, and offers each palm that qualifies, until it's full" {
  tab = open_valley(rich_garden())
  expect text(tab, "{village(3)} .room")
    == "Room for 2 more orchards: a female of sweetness 4 or more, named and new here, with a well for 200 silver"
  expect tab.texts(css("{village(3)} button")) == [
    "Plant Dusk Tear ♀7 here From plot 1 · 200 silver",
    "Plant Tough Five ♀5 here From plot 7 · 200 silver",
    "Plant Fair Four ♀4 here From plot 6 · 200 silver",
  ]
  tab.click("Found an orchard of Fair Four at Tamarisk, from plot 6")
  expect text(tab, "{village(3)} .room").starts_with("Room for 1 more orchard:")
  tab.click("Found an orchard of Tough Five at Tamarisk, from plot 7")
  expect tab.texts(css("{village(3)} .orchard small:first-child")) == [
    "Has 2 palms of First Gift, given in year 30",
    "Has 1 palm of Fair Four, founded in year 40",
    "Has 1 palm of Tough Five, founded in year 40",
  ]
  expect tab.count(css("{village(3)} :is(.room, button)")) == 0
  expect text(tab, "{village(4)} button") == "Give Tough Five"
}

const advice = "An offshoot of Dusk Tear could found an orchard, with a well for 200 silver."

test "an orchard is advised in one line, and can be chosen, just when its well can be paid for" {
  silver = each(199, 200)
  tab = open_valley(rich_garden(silver))
  tab.click("Dusk Tear, plot 1")
  labels = [
    "Found an orchard at Tamarisk",
    "Found an orchard of Dusk Tear at Tamarisk, from plot 1",
  ]
  expect labels.all(label => tab.is_disabled(label) == (silver == 199))
  expect tab.texts(css(".advice li")).filter(it => it.contains("orchard")).join(" | ")
    == if silver == 200 { advice } else { "" }
}

test "the advice leads to the palm's card, and no orchard is offered once winter is over" {
  tab = open_valley(rich_garden())
  tab.click(advice)
  expect tab.is_visible("Found an orchard at Tamarisk")
  click_each(tab, ["Begin spring", "Dusk Tear, plot 1"])
  expect tab.count(css(".founding, .villages button")) == 0
}

test "a double click digs one well" {
  label =
    each("Found an orchard at Two Wells", "Found an orchard of Dusk Tear at Two Wells, from plot 1")
  tab = open_valley(rich_garden())
  tab.click("Dusk Tear, plot 1")
  tab.double_click(label)
  expect text(tab, "#silver") == "800 silver"
}

const send_red_finger = "Send Red Finger home from Two Wells, for 60 silver"
const no_offshoots = "No palm has an offshoot just now. Only young ones bear them."

fn outlooks(tab: BrowserTab) -> List<Text> { tab.texts(css(".orchard small:last-child")) }

test "a spare offshoot is listed with its village and price, and is disabled if silver is short" {
  silver = each(59, 60)
  tab = open_game(without_red_finger(21, silver))
  tab.click("Plant plot 5")
  expect text(tab, ".offshoots b, .offshoots .aside") == "Red Finger, from Two Wells | 60 silver"
  expect tab.is_disabled(send_red_finger) == (silver == 59) and not tab.is_visible(no_offshoots)
}

test "the valley's offshoots follow the garden's, from the sweetest and then from the oldest" {
  tab = open_game(four_spares())
  tab.click("Plant plot 14")
  expect tab.texts(css(".offshoots b")) == [
    "Homebody",
    "Of Year 32, from Long Market",
    "Of Year 39, from Tamarisk",
    "Of Year 2, from Two Wells",
    "Of Year 9, from Salt Gate",
  ]
  tab.click("Send Of Year 39 home from Tamarisk, for 140 silver")
  expect tab.is_visible("Of Year 39, plot 14")
}

test "an offshoot that has come home is offered to no other plot, until the orchard has another" {
  tab = open_valley(without_red_finger(21, 200))
  renown = text(tab, "#renown")
  click_each(tab, ["Plant plot 5", send_red_finger])
  expect figures(tab) == "140 silver | {renown}" and tab.is_visible("Red Finger, plot 5")
  expect tab.is_visible("3 years") and tab.is_visible("Has 3 palms of Red Finger, given in year 2")
  expect outlooks(tab) == ["Its next offshoot comes in year 23"]
  tab.reload()
  click_each(tab, ["Chronicle", "Plant plot 6"])
  expect tab.texts(css(".happenings span"))[0]
    == "An offshoot of Red Finger came home from Two Wells."
  expect tab.is_visible(no_offshoots) and tab.count(css(".offshoots li")) == 0
  click_each(tab, ["Red Finger, plot 5", "Fell"])
  for year in [21, 22, 23] {
    tab.click("Plant plot 6")
    expect text(tab, "#year").starts_with("Year {year} ")
    expect tab.is_visible(send_red_finger) == (year == 23)
    pass_the_year(tab)
    if year == 21 { tab.click("Carry on as Idris") }
  }
}

test "Undo sends an offshoot back to its orchard, and returns the silver" {
  tab = open_game(without_red_finger(21, 200))
  click_each(tab, ["Plant plot 5", send_red_finger, "Undo"])
  expect text(tab, "#silver") == "200 silver" and tab.is_visible("An empty plot")
  click_each(tab, ["Plant plot 6", send_red_finger])
  expect text(tab, "#silver") == "140 silver" and tab.is_visible("Red Finger, plot 6")
}

test "the gifts in a save from before orchards have offshoots to spare, and no well is dug" {
  tab = open_save(year_50)
  click_each(tab, ["The valley", "Plant plot 3"])
  expect text(tab, "{village(1)} .room").ends_with("a well for 200 silver")
  expect outlooks(tab) == [
    "Its next offshoot comes in year 51",
    "Its next offshoot comes in year 51",
    "An offshoot to spare, through the winter of year 52",
    "An offshoot to spare, through the winter of year 50",
    "An offshoot to spare, through the winter of year 51",
    "Its next offshoot comes in year 54",
  ]
  expect tab.texts(css(".offshoots b"))[3..] == [
    "Raven Drop, from Long Market",
    "Midnight Bride, from Pilgrims’ Rest",
    "Midnight Pearl, from Tamarisk",
  ]
  expect text(tab, ".offshoots .aside")
    == "1 left | 1 left | 3 left | 140 silver | 120 silver | 80 silver"
  tab.click("Send Raven Drop home from Long Market, for 140 silver")
  expect tab.is_visible("Raven Drop, plot 3") and text(tab, "#silver") == "4,049 silver"
  expect outlooks(tab)[3] == "Its next offshoot comes in year 52"
}

test "the valley names only winters that are still to be played" {
  var game = rich_garden()
  game.play(:found(0, :tamarisk))
  for (year, in_winter, in_spring) in [
    (46, "Its next offshoot comes in year 47", "Its next offshoot comes in year 47"),
    (51, "through the winter of year 52", "through the winter of year 52"),
    (52, "through the winter of year 52", "Its next offshoot comes in year 54"),
    (61, "through the winter of year 63", "through the winter of year 63"),
    (63, "through the winter of year 63", "No more offshoots to spare"),
  ] {
    idle_until(edit game, year)
    tab = open_valley(game)
    expect outlooks(tab)[2].ends_with(in_winter)
    tab.click("Begin spring")
    expect outlooks(tab)[2].ends_with(in_spring)
    tab.close()
  }
}

test "an offshoot that's due in year 63 is told of, and one that's due in 64 isn't" {
  var game = in_year(rich_garden(), 56)
  game.play(:found(0, :two_wells))
  game = in_year(game, 57)
  game.play(:found(5, :two_wells))
  expect outlooks(open_valley(game))[1..3]
    == ["Its next offshoot comes in year 63", "No more offshoots to spare"]
}

test "passing the year neither founds an orchard nor sends an offshoot home" {
  tab = open_valley(rich_garden())
  before = (tab.count(css(".palm")), text(tab, ".orchard"))
  expect tab.is_visible(advice) and tab.count(css(".spare")) == 2
  pass_the_year(tab)
  expect text(tab, "#year").starts_with("Year 41 ")
  expect (tab.count(css(".palm")), text(tab, ".orchard")) == before
}

test "two tabs that reach for one spare offshoot get one palm between them" {
  var game = without_red_finger(21, 200)
  tab = open_game(game)
  tab.click("Plant plot 6")
  game.play(:send_home(0, 4))
  store_unheard(tab, game)
  tab.click(send_red_finger)
  expect text(tab, "#silver") == "140 silver"
  expect tab.is_visible("Red Finger, plot 5") and tab.is_visible("Plant plot 6")
}

test "a village on the horizon has more fields and palms with each orchard" {
  tab = open_valley(rich_garden())
  var looks = List<Text>()
  for plot in ["", "Dusk Tear, plot 1", "Fair Four, plot 6"] {
    if plot != "" { click_each(tab, [plot, "Found an orchard at Tamarisk"]) }
    parts = [".meadow", ".fields", ".far-palm"]
    looks.push(parts.map(part => "{tab.count(css("[data-village=tamarisk] {part}"))}").join(" "))
  }

  expect looks.join(" | ") == "0 1 2 | 1 2 3 | 1 3 4"
  expect tab.count(css("[data-village=two_wells] .fields")) == 1
}

test "the valley and its offshoots fit a phone, with much to found or with nothing" {
  for (game, card) in [(rich_garden(), "Dusk Tear, plot 1"), (full_valley(), "Plant plot 14")] {
    tab = open_valley(game)
    tab.click(card)
    for width in [360, 600, 900] {
      tab.resize(width, 740)
      for part in ["html", ".villages", "#plot-card", "#plot-card :is(.offshoots, .founding)"] {
        expect not tab.overflows_horizontally(css(part))
      }
    }

    tab.close()
  }
}
