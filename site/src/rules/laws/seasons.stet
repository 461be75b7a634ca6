// What the turn of a season does.
import ../book { has_learned }
import ../game { Game }
import ../grove { plot_count }
import ../palm { has_aged, has_met_spring }
import ./records

pub spec fn spring_began(before: Game, after: Game) -> Bool {
  after.season == :spring
    and after.year == before.year
    and after.gifts == before.gifts
    and records.chronicle_is_kept(before, after)
    and has_learned(before.book.entries, after.book.entries, after.grove.plots)
    and every plot in 0..plot_count {
      has_met_spring(before.grove.plots[plot], after.grove.plots[plot], before.year)
    }
}

pub spec fn year_ended(before: Game, after: Game) -> Bool {
  after.gifts == before.gifts
    and after.book == before.book
    and records.chronicle_is_kept(before, after)
    and if before.year == 63 {
      after.season == :ended and after.year == 63 and after.grove == before.grove
    } else {
      after.season == :winter and after.year == before.year + 1 and every plot in 0..plot_count {
        has_aged(before.grove.plots[plot], after.grove.plots[plot])
      }
    }
}
