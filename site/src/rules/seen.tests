import ./playing { idle_until }

test "a seedling's variety is seen from the spring in which it flowers" {
  var game = Game(1)
  idle_until(edit game, 3)
  expect see(game).plots[1] is some(hidden) and hidden.variety is none and hidden.will_flower
  game.play(:begin_spring)
  expect see(game).plots[1]?.variety?.nature.sex == :female
}

test "droughts are seen one year ahead, and never past the last" {
  var game = Game(1)
  for (year, foreseen) in [(1, 2), (62, 63), (63, 63)] {
    idle_until(edit game, year)
    expect see(game).droughts.size == foreseen
  }

  expect see(game).droughts.count(it => it) == 8
}
