// When each move is allowed, and what the player's own moves do. Without these, a game that refused
// every move, or ignored it, would keep all the other laws.
import ../book { Entry }
import ../game { Game, Move, Pouch }
import ../grove { Plot, plot_count }
import ../palm { Palm }
import ../seeds { Seed }
import ../valley { Gift, Village }
import ./fruit { awaits_climb }
import ./seasons
import ./water

pub spec fn is_allowed(game: Game, move: Move) -> Bool {
  plots = game.grove.plots
  is_winter = game.season == :winter
  can_climb = game.season == :spring and game.climbs_made < climbs_a_week(game)
  match move {
    :sow(plot, seed) => is_winter and plots[plot] is none and has_stone(game, seed)
    :transplant(from, to) => is_winter and plots[to] is none and has_offshoot(plots[from])
    :fell(plot) | :water(plot, _) => is_winter and plots[plot] is not none
    :give(plot, village) =>
      is_winter and has_offshoot(plots[plot]) and is_wanted(game, plot, village)
    :build(work) => is_winter and game.works.price(work) is some(price) and price <= game.silver
    :begin_spring => is_winter and water.goes_round(game)
    :gather(plot) => can_climb and awaits_climb(plots[plot], :male, game.today())
    :dust(plot, pouch) => can_climb
      and awaits_climb(plots[plot], :female, game.today())
      and (game.pouches.get(pouch)?.pinches else 0) > 0
    :end_week => game.season == :spring
    :end_year => game.season == :autumn
    :name(variety, name) => game.season != :ended and game.book.check_name(variety, name) is none
  }
}

spec fn climbs_a_week(game: Game) -> Int {
  (if (game.year - 1) % 21 < 14 { 3 } else { 2 }) + game.works.ladders
}

pub spec fn has_stone(game: Game, seed: Seed) -> Bool {
  match seed {
    :wild => true
    :caravan => game.silver >= 25
    :bred(cross) => any stones in game.stones { stones.cross == cross }
  }
}

spec fn has_offshoot(plot: Palm?) -> Bool { plot is some(palm) and palm.offshoots > 0 }

spec fn is_wanted(game: Game, plot: Plot, village: Village) -> Bool {
  game.grove.plots[plot]?.known() is some(variety)
    and village.wants(variety.nature)
    and game.book.entries[variety.number - 1].name is not none
    and game.year >= village.asks_from
    and every gift in game.gifts { gift.village != village }
}

// What a move that succeeds has done to the garden. The turns of the seasons are in seasons.stet.
pub spec fn is_done(move: Move, before: Game, after: Game) -> Bool {
  (was, now) = (before.grove.plots, after.grove.plots)
  match move {
    :sow(plot, seed) => only_changes(was, now, [plot])
      and now[plot] is some(palm)
      and is_sown_from(palm, seed)
      and after.book.entries
        == before.book.entries + [Entry { number: palm.number(), seed, sown: before.year }]
      and after.silver == before.silver - seed.price()
      and after.chronicle == before.chronicle
    :transplant(from, to) => only_changes(was, now, [from, to])
      and now[to]?.known() == was[from]?.known()
      and now[to] is not none
    :fell(plot) => only_changes(was, now, [plot]) and now[plot] is none
    :water(plot, is_watered) =>
      only_changes(was, now, [plot]) and now[plot]?.is_watered == is_watered
    :give(plot, village) => only_changes(was, now, [plot])
      and was[plot]?.known() is some(variety)
      and after.gifts == before.gifts + [Gift { village, variety, year: before.year }]
      and after.silver == before.silver + village.reward
    :gather(plot) => only_changes(was, now, [plot])
      and now[plot]?.bloom == :spent
      and after.pouches.size == before.pouches.size + 1
      and after.climbs_made == before.climbs_made + 1
    :dust(plot, pouch) => only_changes(was, now, [plot])
      and now[plot]?.bloom == :pollinated(before.pouches[pouch].pollen, before.today())
      and after.climbs_made == before.climbs_made + 1
    :build(work) => now == was
      and before.works.price(work) == before.silver - after.silver
      and after.works.channels == before.works.channels + (if work == :channel { 1 } else { 0 })
      and after.works.ladders == before.works.ladders + (if work == :ladder { 1 } else { 0 })
    :end_week => now == was
      and after.climbs_made == 0
      and (after.season, after.week) != (before.season, before.week)
    :name(variety, _) => now == was and after.book.entries[variety - 1].name is not none
    :begin_spring => seasons.spring_began(before, after)
    :end_year => seasons.year_ended(before, after)
  }
}

// A name changes only when the player changes it.
pub spec fn names_are_kept(move: Move, before: Game, after: Game) -> Bool {
  every index, was in before.book.entries {
    (move is :name(variety, _) and variety == index + 1)
      or after.book.entries.get(index)?.name == was.name
  }
}

spec fn only_changes(was: [Palm?], now: [Palm?], changed: [Plot]) -> Bool {
  every plot in 0..plot_count { changed.has(plot) or now[plot] == was[plot] }
}

spec fn is_sown_from(palm: Palm, seed: Seed) -> Bool {
  nature = palm.true_variety().nature
  not palm.is_known
    and seed.sweetness_range().0 <= nature.sweetness <= seed.sweetness_range().1
    and if nature.is_hardy { seed.may_be_hardy() }
}
