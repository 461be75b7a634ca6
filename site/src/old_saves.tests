// Earlier releases saved in `:local`. A garden that's there opens as it was left.
import json
import test_tabs { BrowserTab, css, open_blank_tab, open_tab, wait }
import ./gestures { click_each, dry_tags, open_save, text }
import ./rules/game { Game }
import ./rules/gardens { year_30, year_31, year_50 }

with test_tabs

fn open_old(save: Str) -> BrowserTab {
  tab = open_blank_tab()
  tab.store(:local, "oasis", save)
  tab.visit("/")
  tab
}

fn year(tab: BrowserTab) -> Text { text(tab, "#year").cut_text(" of").0 }

test "an old save opens as it was left, and isn't seen again once it's played on" {
  tab = open_old(year_30)
  for _ in 0..2 {
    expect year(tab) == "Year 30" and text(tab, "#silver") == "266 silver"
    expect text(tab, "#climbs") == "Week 2 of 4, with 3 climbs left."
    expect text(tab, ".pouches button") == "No. 21 ♂7 · 3 pinches"
    tab.reload()
  }

  click_each(tab, ["Next week", "Next week", "Harvest", "On to winter"])
  tab.reload()
  expect year(tab) == "Year 31" and tab.is_visible("Winter planting")
  click_each(tab, ["New garden", "Begin again"])
  tab.reload()
  expect year(tab) == "Year 1"
}

test "an old save can give way to a new garden without being played on" {
  tab = open_old(year_30)
  click_each(tab, ["New garden", "Begin again"])
  tab.reload()
  expect year(tab) == "Year 1" and tab.stored(:local, "oasis") is none
}

test "the first move in an old save can be undone" {
  tab = open_old(year_30)
  tab.click("Next week")
  wait(1s)
  tab.click("Undo")
  expect json.try_decode<Game>(tab.stored(:unsent, "oasis") else "") == json.decode<Game>(year_30)
}

test "an old save that can't be read is told of, and its text is kept" {
  tab = open_old(`{"broken`)
  expect tab.count(css("#unread")) == 1 and year(tab) == "Year 1"
  tab.click("Begin spring")
  for _ in 0..2 {
    expect tab.count(css("#unread")) == 0 and tab.is_visible("Spring bloom")
    expect tab.stored(:local, "oasis.unread") == `{"broken`
    tab.reload()
  }
}

test "an old save stays for as long as no new one can be stored" {
  save = each(year_30, `{"broken`)
  tab = open_old(save)
  tab.set_storage_full(true)
  tab.press("n")
  wait(1s)
  expect tab.stored(:local, "oasis") == save
  tab.set_storage_full(false)
  tab.press("n")
  expect tab.stored(:local, "oasis") is none and tab.stored(:unsent, "oasis") is not none
}

test "an old save that a crash has put back never stands in for a newer one" {
  tab = open_old(year_30)
  click_each(tab, ["Next week", "Next week", "Harvest", "On to winter"])
  tab.store(:local, "oasis", year_30, is_heard: false)
  tab.reload()
  expect year(tab) == "Year 31"
  tab.store(:local, "oasis", year_30, is_heard: false)
  tab.store(:unsent, "oasis", `{"broken`, is_heard: false)
  tab.reload()
  expect year(tab) == "Year 1" and tab.count(css("#unread")) == 1
}

test "two tabs that open an old save tend one garden" {
  (one, other) = (open_old(year_30), open_tab("/"))
  one.click("Next week")
  wait(1s)
  other.click("Next week")
  wait(1s)
  expect text(one, "#climbs") == "Week 4 of 4, with 4 climbs left." and one.is_disabled("Undo")
}

test "a tab that slept catches up with one that still has the old page" {
  tab = open_old(json.encode(Game(1)))
  tab.click("Old Honey, plot 7")
  tab.store(:local, "oasis", year_30, is_heard: false)
  tab.click("Fell")
  expect year(tab) == "Year 30" and tab.count(css("#plot-card")) == 0
  expect tab.is_visible("The garden has changed in another tab, so that wasn’t done.")
}

test "a save from before orchards opens with the same palms, gifts, silver and renown" {
  tab = open_save(year_50)
  expect text(tab, "#silver, #renown") == "4,189 silver | 222 renown"
  expect tab.texts(css(".tag")) == [
    "Raven Thumb ♀7", "Raven Pearl ♀4", "Saffron Tear ♀4", "Raven Drop ♀7", "Raven Thumb ♀7",
    "The Tinker ♂7", "Old Jamil ♂7", "Violet Lantern ♀7", "Midnight Bride ♀6", "Seedling 31 ?",
    "Violet Secret ♀7", "Midnight Moon ♀6",
  ]
  tab.click("The valley")
  expect tab.texts(css(".villages small")).filter(it => it.starts_with("Has ")) == [
    "Has 7 palms of Red Finger, given in year 2",
    "Has 6 palms of The Watchman, given in year 9",
    "Has 5 palms of Midnight Pearl, given in year 19",
    "Has 3 palms of Raven Drop, given in year 31",
    "Has 2 palms of Midnight Bride, given in year 39",
    "Has 1 palm of Raven Thumb, given in year 47",
  ]
}

test "a save from before sharing opens with its dry palms still dry" {
  tab = open_save(year_31)
  wait(1s)
  expect text(tab, "#silver, #renown, #water")
    == "218 silver | 88 renown | 10 of 16 shares of water in use."
  expect dry_tags(tab) == [2, 3, 8, 13] and tab.stored(:unsent, "oasis") == year_31
  tab.click("Share out the water")
  expect text(tab, "#water") == "16 of 16 shares of water in use."
}

test "a save with names that would now be refused opens with them" {
  save = year_50
    .replace(`"Raven Pearl"`, "\"\u{2800}\"")
    .replace(`"Saffron Tear"`, "\"Raven\u{2800}Drop\"")
  tab = open_old(save)
  expect year(tab) == "Year 50" and tab.count(css("#unread")) == 0
  expect tab.texts(css(".tag .title"))[1..4] == ["\u{2800}", "Raven\u{2800}Drop", "Raven Drop"]
}
