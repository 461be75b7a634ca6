// What the turn of a season does.
import ../book { has_learned }
import ../calendar { Year }
import ../game { Game, Season, with_stones_of }
import ../grove { plot_count }
import ../nature { Week }
import ../palm { has_aged, has_met_spring }
import ./records

// The calendar stands still or takes its next step, so a bloom that has closed never opens again.
pub spec fn time_runs_forward(before: Game, after: Game) -> Bool {
  now = (after.year, after.season, after.week)
  now == (before.year, before.season, before.week) or match before.season {
    :winter => now == (before.year, Season.spring, 1)
    :spring if before.week < 4 =>
      after.year == before.year and after.season == :spring and after.week == before.week + 1
    :spring => now == (before.year, Season.autumn, 4)
    :autumn if before.year < 63 =>
      after.year == before.year + 1 and after.season == :winter and after.week == 1
    :autumn => now == (63, Season.ended, 4)
    :ended => false
  }
}

// The week counts only in spring. It waits at 1 before that, and at 4 after.
pub spec fn date_fits(year: Year, season: Season, week: Week) -> Bool {
  match season {
    :winter => week == 1
    :spring => true
    :autumn => week == 4
    :ended => week == 4 and year == 63
  }
}

pub spec fn spring_began(before: Game, after: Game) -> Bool {
  after.season == :spring
    and after.year == before.year
    and after.week == 1
    and after.works == before.works
    and after.orchards == before.orchards
    and after.silver == before.silver
    and after.earnings == before.earnings
    and after.stones == before.stones
    and records.chronicle_is_kept(before, after)
    and has_learned(before.book.entries, after.book.entries, after.grove.plots)
    and every plot in 0..plot_count {
      has_met_spring(before.grove.plots[plot], after.grove.plots[plot], before.year)
    }
}

pub spec fn week_ended(before: Game, after: Game) -> Bool {
  after.climbs_made == 0
    and if before.week < 4 {
      after.week == before.week + 1
        and after.pouches == before.pouches
        and after.stones == before.stones
        and after.silver == before.silver
    } else {
      after.season == :autumn
        and after.stones == with_stones_of(after.pickings, before.stones, before.year)
    }
}

pub spec fn year_ended(before: Game, after: Game) -> Bool {
  after.orchards == before.orchards
    and after.book == before.book
    and after.works == before.works
    and after.silver == before.silver
    and after.earnings == before.earnings
    and after.stones
      == (if before.year == 63 {
        before.stones
      } else {
        before.stones.filter(it => it.year + 7 >= after.year)
      })
    and records.chronicle_is_kept(before, after)
    and if before.year == 63 {
      after.season == :ended and after.year == 63 and after.grove == before.grove
    } else {
      after.season == :winter and after.year == before.year + 1 and every plot in 0..plot_count {
        has_aged(before.grove.plots[plot], after.grove.plots[plot])
      }
    }
}
