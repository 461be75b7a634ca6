// What a move may do to the palms that stand, and where new ones come from. The numbers are written
// out, and not taken from the code that these laws judge.
import ../calendar { Year }
import ../game { Game }
import ../grove { Plot, plot_count }
import ../nature { Variety }
import ../palm { Palm }
import ../valley { Orchard }

// A palm that's still standing is what it was, and remembers the offshoots that it gave.
pub spec fn palms_stay_true(before: Game, after: Game) -> Bool {
  every plot in 0..plot_count {
    if before.grove.plots[plot] is some(was) and after.grove.plots[plot] is some(now) {
      now.true_variety() == was.true_variety()
        and now.offshoots_cut >= was.offshoots_cut
        and (after.year != before.year
          or now.offshoots + now.offshoots_cut == was.offshoots + was.offshoots_cut)
        and now.age == was.age + after.year - before.year
    }
  }
}

// A new palm is a hidden seedling of a new variety, or else a bare copy that has just been cut or
// sent home.
pub spec fn plantings_are_fair(before: Game, after: Game) -> Bool {
  every plot in 0..plot_count {
    if before.grove.plots[plot] is none and after.grove.plots[plot] is some(palm) {
      is_new_seedling(palm, before)
        or (is_bare_copy(palm) and was_cut(palm.true_variety(), before, after))
        or (is_bare_copy(palm) and was_sent_home(palm.true_variety(), before, after))
    }
  }
}

// An orchard is never lost, and changes only as it sends its spare offshoot to a plot. A new one
// bears today's date, and has just been cut.
pub spec fn orchards_are_fair(before: Game, after: Game) -> Bool {
  before.orchards.size <= after.orchards.size <= before.orchards.size + 1
    and every index, now in after.orchards {
      if before.orchards.get(index) is some(was) {
        now == was
          or (is_spared(was, now, before) and any plot in 0..plot_count {
            is_filled(plot, before, after) and after.grove.plots[plot]?.known() == was.variety
          })
      } else {
        now.year == before.year and now.sent_home is none and was_cut(now.variety, before, after)
      }
    }
}

// An orchard has an offshoot to spare in the six winters from its 7th year, its 14th and so on,
// unless it has sent one home since the first of them.
pub spec fn has_spare(orchard: Orchard, year: Int) -> Bool {
  any gain in 1..=9 {
    first = orchard.year + 7 * gain
    first <= year <= first + 5 and (if orchard.sent_home is some(sent) { sent < first })
  }
}

// Whether the orchard had an offshoot to spare this winter, and has just given up that and no more.
pub spec fn is_spared(was: Orchard, now: Orchard, before: Game) -> Bool {
  before.season == :winter
    and has_spare(was, before.year)
    and now == Orchard { ..was, sent_home: before.year }
}

// No offshoot comes home twice: the next waits until the orchard has another palm.
pub proof fn each_spare_comes_home_once(orchard: Orchard, sent: Year, later: Year) {
  require 1 <= orchard.year and has_spare(orchard, sent)
  require has_spare(Orchard { ..orchard, sent_home: sent }, later)
  claim 1 < orchard.palms_in(sent) < orchard.palms_in(later)
}

// No two new palms can point to the same offshoot, since a move fills one plot or begins one
// orchard at most.
pub spec fn one_palm_is_added_at_most(before: Game, after: Game) -> Bool {
  every plot in 0..plot_count {
    if is_filled(plot, before, after) {
      after.orchards.size == before.orchards.size
        and every other in 0..plot_count { other == plot or not is_filled(other, before, after) }
    }
  }
}

spec fn is_filled(plot: Plot, before: Game, after: Game) -> Bool {
  before.grove.plots[plot] is none and after.grove.plots[plot] is not none
}

spec fn is_new_seedling(palm: Palm, before: Game) -> Bool {
  not palm.is_known
    and palm.age == 0
    and palm.years_to_go == 7
    and palm.number() > before.grove.seedlings_sown
}

spec fn is_bare_copy(palm: Palm) -> Bool {
  palm.is_known
    and palm.age == 3
    and palm.years_to_go == 4
    and palm.offshoots == 0
    and palm.bloom == :resting
}

// Whether a young palm of this variety has just given up one of its three offshoots.
spec fn was_cut(variety: Variety, before: Game, after: Game) -> Bool {
  any plot in 0..plot_count {
    before.grove.plots[plot] is some(was)
      and after.grove.plots[plot] is some(now)
      and was.true_variety() == variety
      and was.age < 16
      and 0 <= was.offshoots_cut < 3
      and now.offshoots_cut == was.offshoots_cut + 1
      and now.offshoots == was.offshoots - 1 >= 0
  }
}

// Whether an orchard of this very variety has just given up its spare offshoot.
spec fn was_sent_home(variety: Variety, before: Game, after: Game) -> Bool {
  any index, was in before.orchards {
    was.variety == variety
      and after.orchards.get(index) is some(now)
      and is_spared(was, now, before)
  }
}
