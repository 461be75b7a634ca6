// Fruit sets only from pollen that was gathered, and carried by hand, before the bloom closed.
import ../book { Book }
import ../game { Game, Pouch, Season }
import ../grove { plot_count }
import ../nature { Nature, Sex }
import ../palm { Day, Palm, Pollen }
import ./records

// The weeks are written out, so that a slip in the table of timings would be noticed.
pub spec fn blooms_in(nature: Nature, week: Int) -> Bool {
  match nature.timing {
    :early => week == 1 or week == 2
    :middle => week == 2 or week == 3
    :late => week == 3 or week == 4
  }
}

// Whether a plot has a palm of this sex whose bloom is open today, and hasn't been climbed to.
pub spec fn awaits_climb(plot: Palm?, sex: Sex, today: Day) -> Bool {
  plot is some(palm)
    and palm.true_variety().nature.sex == sex
    and palm.bloom == :flowering(today.year)
    and blooms_in(palm.true_variety().nature, today.week)
}

spec fn is_fresh(pollen: Pollen, book: Book, today: Day) -> Bool {
  records.is_in_book(pollen.father, book)
    and pollen.gathered.year == today.year
    and pollen.gathered.week <= today.week
}

// Pollen is held only in the spring in which it was gathered.
pub spec fn pouch_fits(pouch: Pouch, book: Book, season: Season, today: Day) -> Bool {
  season == :spring
    and is_fresh(pouch.pollen, book, today)
    and 0 <= pouch.pinches <= pouch.pollen.father.nature.bounty
}

// There's no bloom in winter, and none from another year.
pub spec fn bloom_fits(palm: Palm, book: Book, season: Season, today: Day) -> Bool {
  palm.times_flowered <= palm.age + 1 and match palm.bloom {
    :resting => palm.times_flowered <= palm.age
    :spent => season != :winter
    :flowering(year) => season != :winter and year == today.year
    :pollinated(pollen, dusted) =>
      season != :winter and dusted.week <= today.week and is_fresh(pollen, book, today)
  }
}

// New pollen is today's, from a male who was open and is now spent. A pouch is never refilled.
pub spec fn pollen_is_gathered(before: Game, after: Game) -> Bool {
  after.pouches.size <= before.pouches.size + 1 and every index, now in after.pouches {
    if before.pouches.get(index) is some(was) {
      now.pollen == was.pollen and now.pinches <= was.pinches
    } else {
      now.pollen.gathered == before.today() and any plot in 0..plot_count {
        awaits_climb(before.grove.plots[plot], :male, before.today())
          and before.grove.plots[plot]?.known() == now.pollen.father
          and after.grove.plots[plot]?.bloom == :spent
      }
    }
  }
}

// A bloom takes pollen only today, in spring, while it's open, and from a pouch that loses a pinch.
pub spec fn pollen_is_carried(before: Game, after: Game) -> Bool {
  every plot in 0..plot_count {
    if after.grove.plots[plot]?.bloom is some(:pollinated(pollen, day))
        and before.grove.plots[plot]?.bloom != after.grove.plots[plot]?.bloom {
      day == Day { year: before.year, week: before.week }
        and before.season == :spring
        and awaits_climb(before.grove.plots[plot], :female, day)
        and any index, pouch in before.pouches {
          pouch.pollen == pollen and after.pouches.get(index)?.pinches == pouch.pinches - 1
        }
    }
  }
}

// A bloom that has been climbed to stays as it is for the rest of the year.
pub spec fn climbs_are_final(before: Game, after: Game) -> Bool {
  every plot in 0..plot_count {
    if after.year == before.year
        and before.grove.plots[plot]?.bloom is some(:spent | :pollinated(_, _)) {
      after.grove.plots[plot] == before.grove.plots[plot]
    }
  }
}

// The most silver that anything brings. A palm fills 6 baskets at most, at 11 silver each, a garden
// has 14 palms, and no village pays more than Seven Domes.
pub const best_crop = 6 * 11
pub const best_harvest = 14 * best_crop
const best_reward = 400

// There's a figure for each harvest, and none is more than a garden can earn.
pub spec fn earnings_fit(earnings: [Int], year: Int, season: Season) -> Bool {
  earnings.size == (if season is :autumn | :ended { year } else { year - 1 })
    and every income in earnings { 0 <= income <= best_harvest }
}

// No move may panic, so those that add silver have to show that the sum can't overflow. A Game has
// no more silver than its harvests and gifts have brought, and this bounds both of those.
pub proof fn silver_has_room(game: Game) {
  claim game.earnings.sum() <= 63 * best_harvest
  claim game.orchards.sum(orchard => orchard.reward()) <= best_reward * game.orchards.size
}

// The harvest is sold once, as spring ends. Nothing else brings silver but a village's reward.
pub spec fn silver_is_earned(before: Game, after: Game) -> Bool {
  if before.season == :spring and after.season != :spring {
    income = after.pickings.sum(picking => picking.silver())
    return after.grove == before.grove
      and after.silver == before.silver + income
      and after.earnings == before.earnings + [income]
  }

  reward = if after.orchards.get(before.orchards.size) is some(orchard) {
    if orchard.is_gift { orchard.village.reward } else { 0 }
  } else {
    0
  }

  after.earnings == before.earnings and after.silver <= before.silver + reward
}

// New stones come only from the fruit that has just been picked.
pub spec fn stones_are_picked(before: Game, after: Game) -> Bool {
  every stones in after.stones {
    before.stones.has(stones)
      or (stones.year == after.year
        and any picking in after.pickings { picking.cross == stones.cross })
  }
}
