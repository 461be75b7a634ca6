import test_tabs { css }
import ../gestures { click_each, open_game }
import ../rules/game { Game, Move }
import ../rules/gardens { Planted, garden_of, in_year, plain, with_drought_in, with_names }
import ../rules/nature { Nature }
import ../rules/playing { idle_until }

with test_tabs

test "winter brings advice, which leads to the palm that it's about" {
  var game = Game(1)
  idle_until(edit game, 3)
  tab = open_game(game)
  expect tab.texts(css(".advice .urgent"))
    == ["This is the last winter to take offshoots from The Watchman."]
  tab.click("This is the last winter to take offshoots from The Watchman.")
  expect tab.is_visible("3 ready, this is the last winter")
}

test "the advice has the urgent first, and then water, pollen and room to plant" {
  var game = with_names(garden_of([
    Planted { plot: 0, age: 20, nature: Nature { ..plain(:female), timing: :early } },
    Planted { plot: 1, age: 35, nature: Nature { ..plain(:male), timing: :late } },
    Planted { plot: 2, age: 20, nature: Nature { ..plain(:male), timing: :early } },
  ]))
  for move in [Move.name(1, "Dawn"), :name(3, "Piper"), :water(2, false)] { game.play(move) }
  tab = open_game(with_drought_in(in_year(game, 8), 9))
  first_two: List<Text> = [
    "Dawn will close before any known male opens.",
    "The old signs say that next year will bring drought.",
  ]
  expect tab.texts(css(".advice li")) == first_two + ["Piper is dry, and there’s water to spare."]
  click_each(tab, ["Piper, plot 3", "Fell"])
  expect tab.texts(css(".advice li"))
    == first_two + [
      "Every known male is old. A new one takes years to raise.",
      "There’s water to spare. Choose an empty plot, and plant it.",
    ]
}

test "winter brings news of what the year's end did" {
  var game = Game(1)
  game.play(:water(6, false))
  idle_until(edit game, 4)
  expect open_game(game).texts(css(".news li")) == [
    "Last year’s harvest sold for 0 silver.",
    "No. 4 sprouted an offshoot.",
    "A palm of Old Honey died of thirst.",
    "Red Finger sprouted an offshoot.",
    "Old Honey is lost for good.",
  ]
}
