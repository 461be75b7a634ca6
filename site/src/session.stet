// The game that's being played, and the only ways in which the page can change it.
import widgets/toasts
import ./rules/game { Game, Move }
import ./rules/grove { Plot }

pub var game = Game(Random.below(1_000_000_000))
pub var selected: Plot? = none

pub fn select(plot: Plot?) { @selected = plot }

// The page offers only the moves that are allowed, so one is refused only if the garden has changed
// since it was drawn.
pub fn play(move: Move) {
  @game.play(move) catch _ { toasts.show("That can’t be done now.", kind: :warning) }
}
