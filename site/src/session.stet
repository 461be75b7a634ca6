// The game that's being played, and the only ways in which the page can change it.
import ./rules/game { Game }
import ./rules/grove { Plot }

pub var game = Game(Random.below(1_000_000_000))
pub var selected: Plot? = none

pub fn select(plot: Plot?) { @selected = plot }
