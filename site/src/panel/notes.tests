import test_tabs { css }
import ../gestures { open_game }
import ../rules/game { Game }
import ../rules/playing { idle_until }

with test_tabs

test "winter brings advice, which leads to the palm that it's about" {
  var game = Game(1)
  idle_until(edit game, 3)
  tab = open_game(game)
  expect tab.texts(css(".advice .urgent"))
    == ["This is the last winter to take offshoots from The Watchman."]
  tab.click("This is the last winter to take offshoots from The Watchman.")
  expect tab.is_visible("3 ready, this is the last winter")
}

test "winter brings news of what the year's end did" {
  var game = Game(1)
  game.play(:water(6, false))
  idle_until(edit game, 4)
  expect open_game(game).texts(css(".news li")) == [
    "Last year’s harvest sold for 0 silver.",
    "No. 4 sprouted an offshoot.",
    "A palm of Old Honey died of thirst.",
    "Red Finger sprouted an offshoot.",
    "Old Honey is lost for good.",
  ]
}
