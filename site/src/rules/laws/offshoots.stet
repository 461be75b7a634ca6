// What a move may do to the palms that stand, and where new ones come from. The numbers are written
// out, and not taken from the code that these laws judge.
import ../game { Game }
import ../grove { Plot, plot_count }
import ../nature { Variety }
import ../palm { Palm }

// A palm that's still standing is what it was, and remembers the offshoots that it gave.
pub spec fn palms_stay_true(before: Game, after: Game) -> Bool {
  every plot in 0..plot_count {
    if before.grove.plots[plot] is some(was) and after.grove.plots[plot] is some(now) {
      now.true_variety() == was.true_variety()
        and now.offshoots_cut >= was.offshoots_cut
        and (after.year != before.year
          or now.offshoots + now.offshoots_cut == was.offshoots + was.offshoots_cut)
        and now.age == was.age + after.year - before.year
    }
  }
}

// A new palm is a hidden seedling of a new variety, or else a bare copy that has just been cut.
pub spec fn plantings_are_fair(before: Game, after: Game) -> Bool {
  every plot in 0..plot_count {
    if before.grove.plots[plot] is none and after.grove.plots[plot] is some(palm) {
      is_new_seedling(palm, before)
        or (is_bare_copy(palm) and was_cut(palm.true_variety(), before, after))
    }
  }
}

// The orchards stay as they were. A new one bears today's date, and has just been cut.
pub spec fn orchards_are_fair(before: Game, after: Game) -> Bool {
  after.orchards == before.orchards
    or (after.orchards.last() is some(orchard)
      and after.orchards == before.orchards + [orchard]
      and orchard.year == before.year
      and was_cut(orchard.variety, before, after))
}

// No two new palms can point to the same cut, since a move fills one plot or begins one orchard at
// most.
pub spec fn one_palm_is_added_at_most(before: Game, after: Game) -> Bool {
  every plot in 0..plot_count {
    if is_filled(plot, before, after) {
      after.orchards == before.orchards
        and every other in 0..plot_count { other == plot or not is_filled(other, before, after) }
    }
  }
}

spec fn is_filled(plot: Plot, before: Game, after: Game) -> Bool {
  before.grove.plots[plot] is none and after.grove.plots[plot] is not none
}

spec fn is_new_seedling(palm: Palm, before: Game) -> Bool {
  not palm.is_known
    and palm.age == 0
    and palm.years_to_go == 7
    and palm.number() > before.grove.seedlings_sown
}

spec fn is_bare_copy(palm: Palm) -> Bool {
  palm.is_known
    and palm.age == 3
    and palm.years_to_go == 4
    and palm.offshoots == 0
    and palm.bloom == :resting
}

// Whether a young palm of this variety has just given up one of its three offshoots.
spec fn was_cut(variety: Variety, before: Game, after: Game) -> Bool {
  any plot in 0..plot_count {
    before.grove.plots[plot] is some(was)
      and after.grove.plots[plot] is some(now)
      and was.true_variety() == variety
      and was.age < 16
      and 0 <= was.offshoots_cut < 3
      and now.offshoots_cut == was.offshoots_cut + 1
      and now.offshoots == was.offshoots - 1 >= 0
  }
}
