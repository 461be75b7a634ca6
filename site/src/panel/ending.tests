import json
import test_tabs { css, wait }
import ../gestures { click_each, open_game, pass_the_year, text }
import ../rules/game { Game, Move }
import ../rules/gardens { ended_with, in_year, rich_garden }
import ../rules/playing { idle_until, make_rounds }

with test_tabs

// One harvest of 36 silver, one stone sown and one gift, and then neglect.
fn brief_effort(until: Int) -> Game {
  var game = Game(1)
  game.play(:sow(0, :wild))
  game.play(:fell(0))
  game.play(:begin_spring)
  make_rounds(edit game)
  game.play(:end_year)
  game.play(:give(7, :two_wells))
  idle_until(edit game, until)
  game
}

test "the garden changes hands after twenty-one years" {
  tab = open_game(brief_effort(21))
  click_each(tab, ["Begin spring"])
  expect text(tab, "#climbs") == "Week 1 of 4, with 2 climbs left."
  click_each(tab, ["Next week", "Next week", "Next week", "Harvest", "On to winter"])
  expect text(tab, "dialog h2") == "Noura lays down the rope"
  expect text(tab, ".lifework b") == "Noura found No. 4 ♀4"
  expect text(tab, ".lifework small")
    == "Sowed 1 stone, gave away 1 offshoot, and harvested 36 silver"
  click_each(tab, ["Carry on as Idris", "Begin spring"])
  expect text(tab, "#year") == "Year 22 of 63, in Idris’s care"
  expect text(tab, "#climbs") == "Week 1 of 4, with 3 climbs left."
}

test "a farewell goes when another tab begins a new garden" {
  tab = open_game(brief_effort(21))
  pass_the_year(tab)
  expect tab.is_visible("Carry on as Idris")
  tab.store(:unsent, "oasis", json.encode(Game(2)))
  wait(1s)
  expect tab.count(css("dialog")) == 0
}

test "the last year ends with a verdict, and nothing more can be done" {
  tab = open_game(brief_effort(63))
  pass_the_year(tab)

  // Two Wells has 9 palms of sweetness 3, and the garden is empty.
  expect text(tab, "#verdict dd") == "27 | 0 | 27 | 1 living, 2 lost"
  expect text(tab, ".rank") == "A name in the sand"
  expect tab.texts(css(".lifework b"))[1..]
    == ["Idris found no new date", "Salma found no new date"]
  expect not tab.is_visible("Pass the year") and not tab.is_visible("Plant plot 1")
  click_each(tab, ["Begin a new garden", "Begin again"])
  expect text(tab, "#year") == "Year 1 of 63, in Noura’s care" and tab.is_visible("Plant plot 1")
}

test "the verdict gives the highest ranks, and names the next while there is one" {
  (green, mother) = ("A valley green from end to end", "The mother of oases")
  for (renown, rank, next) in [
    (350, "An oasis that they sing about", "At 450 renown: {green}."),
    (449, "An oasis that they sing about", "At 450 renown: {green}."),
    (450, green, "At 600 renown: {mother}."),
    (599, green, "At 600 renown: {mother}."),
    (600, mother, ""),
  ] {
    // This garden and its gifts cast 67 shade by the end.
    tab = open_game(ended_with(rich_garden(0), (renown - 67) * 100))
    expect text(tab, "#renown") == "{renown} renown"
    expect text(tab, ".rank") == rank and text(tab, "#verdict + .hint") == next
    tab.close()
  }
}

test "a lifetime counts each orchard as an offshoot given away, and none that came home" {
  var game = in_year(rich_garden(), 44)
  for move in [Move.found(0, :tamarisk), :send_home(0, 13)] { game.play(move) }
  tab = open_game(ended_with(game, 1000))
  expect tab.texts(css(".lifework small")).map(it => Text(it.split_text(", ").list()[1]))
    == ["gave away 0 offshoots", "gave away 2 offshoots", "gave away 1 offshoot"]
}
