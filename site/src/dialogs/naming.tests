import test_tabs { BrowserTab, css }
import ../gestures { click_each, open_game, text }
import ../rules/game { Game }
import ../rules/gardens { Planted, garden_of, in_year, plain, with_names }
import ../rules/playing { idle_until }

with test_tabs

fn at_first_flowering() -> BrowserTab {
  var game = Game(1)
  idle_until(edit game, 3)
  tab = open_game(game)
  expect text(tab, "[data-tag='2'] b") == "?" and tab.count(css("dialog")) == 0
  tab.click("Begin spring")
  tab
}

test "a seedling shows itself as it flowers, and takes a name" {
  tab = at_first_flowering()
  expect text(tab, "dialog h2") == "A female, and a good one"
  expect text(tab, "dialog dd") == "4 | 4 baskets | Early, weeks 1–2"
  suggested = tab.value("Name")
  tab.click("Suggest another name")
  expect tab.value("Name") != suggested
  tab.type("Name", " Little Sun ")
  tab.press("enter")
  expect tab.is_visible("Little Sun, plot 2") and text(tab, "[data-tag='2'] b") == "♀4"
  expect text(tab, "#renown") == "14 renown" and tab.count(css("dialog")) == 0
}

test "a name that can't be given says why" {
  tab = at_first_flowering()
  for (name, reason) in [
    (" ", "Type a name, or roll for one."),
    ("\u{2800}", "Type a name, or roll for one."),
    ("\u{2800} \u{2800}", "Type a name, or roll for one."),
    ("old honey", "Another variety has that name."),
    ("Old\u{2800}Honey", "Another variety has that name."),
    ("No. 9", "That’s what another palm is called until it has a name."),
    ("Seventeen letters", "A name has 16 letters at most."),
  ] {
    tab.type("Name", name)
    tab.press("enter")
    expect tab.is_visible(reason) and tab.is_disabled("Give the name")
  }
}

test "a variety that's left nameless earns nothing until it's named from its card" {
  tab = at_first_flowering()
  tab.press("escape")
  expect text(tab, "#renown") == "10 renown"
  click_each(tab, ["No. 4, plot 2", "Name it", "Give the name"])
  expect text(tab, "#renown") == "14 renown" and tab.is_visible("Rename")
}

test "seedlings that flower together are shown one after the other" {
  var game = Game(1)
  game.play(:fell(1))
  game.play(:fell(12))
  game.play(:sow(0, :wild))
  game.play(:sow(2, :wild))
  idle_until(edit game, 8)
  tab = open_game(game)
  tab.click("Begin spring")
  expect text(tab, "dialog hgroup p") == "No. 6 · Wild stone"
  tab.type("Name", "First")
  tab.click("Give the name")
  expect text(tab, "dialog hgroup p") == "No. 7 · Wild stone" and tab.value("Name") != "First"
  tab.click("Leave it nameless")
  expect tab.is_visible("First, plot 1") and tab.is_visible("No. 7, plot 3")
}

test "a reload closes the dialog, and the palm's card can still name it" {
  (sweetness, heading) =
    each((5, "A female, as sweet as the best"), (3, "A female, but a plain one"))
  garden = garden_of([
    Planted { plot: 0, age: 20, nature: plain(:female, 5) },
    Planted { plot: 1, age: 20, nature: plain(:male, 4) },
    Planted { plot: 2, age: 7, nature: plain(:female, sweetness) },
    Planted { plot: 3, age: 7, nature: plain(:male, 4) },
  ])
  tab = open_game(in_year(with_names(garden), 3))
  tab.click("Begin spring")
  expect text(tab, "dialog h2") == heading
  tab.reload()
  expect tab.count(css("dialog")) == 0 and text(tab, "#renown") == "9 renown"
  expect text(tab, ".tag .title") == "Palm 1 | Palm 2 | No. 3 | No. 4"
  click_each(tab, ["No. 4, plot 4", "Name it"])
  expect text(tab, "dialog h2") == "A male, with only pollen to give"
  tab.click("Give the name")
  expect text(tab, "#renown") == "13 renown"
}

test "a verdict compares a variety with the best of its own sex" {
  book = Game(1).book
  natures = [plain(:female, 6), plain(:female, 2), plain(:male, 3)]
  verdicts = natures.map(nature => Text(verdict(book, Variety { number: 4, nature })))
  expect verdicts
    == ["A female, and the sweetest yet", "A female, but a poor one", "A male, and the finest yet"]
}
