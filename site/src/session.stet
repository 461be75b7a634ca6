// The game that's being played, and the only ways in which the page can change it.
import widgets/toasts
import ./rules/calendar { last_year }
import ./rules/game { Game, Move }
import ./rules/grove { Plot }
import ./rules/nature { bloom_weeks }
import ./rules/rounds { best_pouch }

pub var game = Game(Random.below(1_000_000_000))
pub var selected: Plot? = none

// The palm that the gardener is up.
pub var climbing: Plot? = none

var chosen_pouch: Int? = none

// The pollen that the next female will get. It's the player's choice for as long as that lasts.
pub live pouch = if @chosen_pouch is some(i) and (@game.pouches.get(i)?.pinches else 0) > 0 {
  some(i)
} else {
  best_pouch(@game)
}

pub live can_go_on = match @game.season {
  :winter => @game.grove.water_need() <= @game.flow()
  :spring | :autumn => true
  :ended => false
}

pub live next_step: Text = match @game.season {
  :winter => "Begin spring"
  :spring => if @game.week < bloom_weeks { "Next week" } else { "Harvest" }
  :autumn | :ended => if @game.year < last_year { "On to winter" } else { "Look back" }
}

pub fn select(plot: Plot?) { @selected = plot }
pub fn choose_pouch(index: Int) { @chosen_pouch = index }

// The page offers only the moves that are allowed, so one is refused only if the garden has changed
// since it was drawn.
pub fn play(move: Move) {
  season = @game.season
  @game.play(move) catch _ {
    toasts.show("That can’t be done now.", kind: :warning)
    return
  }

  @climbing = match move {
    :gather(plot) | :dust(plot, _) => plot
    else => none
  }

  if @game.season != season {
    @selected = none
    @chosen_pouch = none
  }
}

pub fn go_on() {
  match @game.season {
    :winter => play(:begin_spring)
    :spring => play(:end_week)
    :autumn => play(:end_year)
    :ended => {}
  }
}
