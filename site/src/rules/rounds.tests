import ./calendar { Year }
import ./game { Game }
import ./legacy { renown }
import ./playing { idle_until, make_rounds, play_well_until }
import ./seen { see }

test "the round gathers once, and reaches both females" {
  var game = Game(1), moves = List<Move>()
  game.play(:begin_spring)
  expect not see(game).palms().any(it => it.1.is_open)
  while game.season == :spring {
    moves.push(next_in_round(see(game)))
    game.play(next_in_round(see(game)))
  }

  expect moves
    == [Move.end_week, :gather(3), :dust(6, 0), :end_week, :dust(7, 0), :end_week, :end_week]
}

test "with no male, the round sets nothing" {
  var game = Game(1)
  game.play(:fell(3))
  game.play(:begin_spring)
  make_rounds(edit game)
  expect game.pickings.is_empty()
}

test "care and breeding are worth far more than neglect" {
  for seed in 0..6 {
    var tended = Game(seed), neglected = Game(seed)
    play_well_until(edit tended, 64)
    idle_until(edit neglected, 63)
    expect tended.season == :ended and tended.earnings.size == 63
    expect renown(see(tended)).total() > 170 and renown(see(neglected)).total() == 0
  }
}

test "the round is always allowed, and always ends" (seed: Int, years: Year) {
  var game = Game(seed)
  play_well_until(edit game, years)
  expect game.earnings.size == years - 1
}
