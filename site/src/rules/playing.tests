// Ways for tests to play the game.
import ./game { Game, Move }

// Lets the years go by without a single climb.
pub fn idle_until(edit game: Game, year: Int) {
  while game.year < year {
    for (plot, _) in game.grove.palms() {
      if game.grove.water_need() > game.flow() { game.play(:water(plot, false)) }
    }

    for move in [Move.begin_spring, :end_week, :end_week, :end_week, :end_week, :end_year] {
      game.play(move)
    }
  }
}
