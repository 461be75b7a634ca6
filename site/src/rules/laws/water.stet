// The spring is small, and spring never begins with more of its water promised than there is.
import ../game { Game }
import ../grove { plot_count }
import ../palm { Palm }

// Which palms are watered changes only in winter, and spring waits until there's enough for them.
// Only the turn of the year makes a palm thirsty or mends it.
pub spec fn is_settled_in_winter(before: Game, after: Game) -> Bool {
  (if before.season == :winter and after.season != :winter { goes_round(before) })
    and every plot in 0..plot_count {
      if before.grove.plots[plot] is some(was) and after.grove.plots[plot] is some(now) {
        (after.year != before.year or now.thirst == was.thirst)
          and (now.is_watered == was.is_watered
            or (before.season == :winter and after.season == :winter))
      }
    }
}

pub spec fn goes_round(game: Game) -> Bool {
  game.grove.plots.sum(shares_drunk) <= shares_given(game)
}

pub spec fn shares_drunk(plot: Palm?) -> Int {
  if plot is some(palm) and palm.is_watered { shares_needed(palm) } else { 0 }
}

pub spec fn shares_needed(palm: Palm) -> Int {
  nature = palm.true_variety().nature
  if palm.times_flowered > 0 and nature.sex == :female and not nature.is_hardy { 2 } else { 1 }
}

pub spec fn shares_given(game: Game) -> Int {
  grown = game.grove.plots.count(plot => plot is some(palm) and palm.times_flowered > 0)
  usual = 9 + game.works.channels + grown / 4
  if game.is_drought(game.year) { usual * 2 / 3 } else { usual }
}
