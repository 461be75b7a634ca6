// A seedling's nature is hidden until it flowers.
import ../game { Game }
import ../grove { plot_count }

// A seedling shows itself only by flowering, with all its waiting done.
pub spec fn seedlings_wait(before: Game, after: Game) -> Bool {
  every plot in 0..plot_count {
    if before.grove.plots[plot] is some(was) and after.grove.plots[plot] is some(now) {
      now.years_to_go >= was.years_to_go - (after.year - before.year)
        and (now.is_known == was.is_known or (was.years_to_go == 0 and now.bloom is :flowering(_)))
    }
  }
}
