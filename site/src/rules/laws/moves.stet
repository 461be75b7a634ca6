// When each move is allowed, and what the player's own moves do. Without these, a game that refused
// every move, or ignored it, would keep all the other laws.
import unicode
import ../book { Entry }
import ../game { Game, Move, Pouch }
import ../grove { Plot, plot_count }
import ../palm { Palm, is_climbed, is_cut, is_sluice_set }
import ../seeds { Seed }
import ../valley { Orchard, Village }
import ./fruit { awaits_climb }
import ./offshoots { has_spare, is_spared }
import ./seasons
import ./sluices
import ./water

pub spec fn is_allowed(game: Game, move: Move) -> Bool {
  plots = game.grove.plots
  is_winter = game.season == :winter
  can_climb = game.season == :spring and game.climbs_made < climbs_a_week(game)
  match move {
    :sow(plot, seed) => is_winter and plots[plot] is none and has_stone(game, seed)
    :transplant(from, to) => is_winter and plots[to] is none and has_offshoot(plots[from])
    :fell(plot) | :water(plot, _) => is_winter and plots[plot] is not none
    :share_water => is_winter
    :give(plot, village) => is_winter and is_wanted(game, plot, village)
    :found(plot, village) =>
      is_winter and has_room_for(game, plot, village) and well_price(game) <= game.silver
    :send_home(index, plot) => is_winter
      and plots[plot] is none
      and game.orchards.get(index) is some(orchard)
      and has_spare(orchard, game.year)
      and 20 * orchard.variety.nature.sweetness <= game.silver
    :build(work) => is_winter and game.works.price(work) is some(price) and price <= game.silver
    :begin_spring => is_winter and water.goes_round(game)
    :gather(plot) => can_climb and awaits_climb(plots[plot], :male, game.today())
    :dust(plot, pouch) => can_climb
      and awaits_climb(plots[plot], :female, game.today())
      and (game.pouches.get(pouch)?.pinches else 0) > 0
    :end_week => game.season == :spring
    :end_year => game.season == :autumn
    :name(variety, name) => game.season != :ended and game.book.check_name(variety, name) is none
  }
}

// A gardener is old for the last seven of twenty-one years.
spec fn climbs_a_week(game: Game) -> Int {
  (if (game.year - 1) % 21 < 14 { 3 } else { 2 }) + game.works.ladders
}

spec fn has_stone(game: Game, seed: Seed) -> Bool {
  match seed {
    :wild => true
    :caravan => game.silver >= 25
    :bred(cross) => any stones in game.stones { stones.cross == cross }
  }
}

spec fn has_offshoot(plot: Palm?) -> Bool { plot is some(palm) and palm.offshoots > 0 }

spec fn meets_wish(game: Game, plot: Plot, village: Village) -> Bool {
  has_offshoot(game.grove.plots[plot])
    and game.grove.plots[plot]?.known() is some(variety)
    and village.wants(variety.nature)
    and game.book.entries[variety.number - 1].name is not none
}

pub spec fn is_wanted(game: Game, plot: Plot, village: Village) -> Bool {
  meets_wish(game, plot, village)
    and game.year >= village.asks_from
    and every orchard in game.orchards { orchard.village != village }
}

// The village has its gift, and one other orchard at most, and this variety is new to it.
pub spec fn has_room_for(game: Game, plot: Plot, village: Village) -> Bool {
  meets_wish(game, plot, village)
    and game.orchards.count(it => it.village == village) is 1 | 2
    and every orchard in game.orchards {
      orchard.village != village or orchard.variety != game.grove.plots[plot]?.known()
    }
}

spec fn well_price(game: Game) -> Int { 200 + 100 * game.orchards.count(it => not it.is_gift) }

// What a move that succeeds has done. The turns of the seasons are in seasons.stet.
pub spec fn is_done(move: Move, before: Game, after: Game) -> Bool {
  (was, now) = (before.grove.plots, after.grove.plots)
  has_climbed = after.climbs_made == before.climbs_made + 1
  match move {
    :sow(plot, seed) => now[plot] is some(palm) and is_sown(palm, seed, before, after)
    :transplant(from, to) => is_cut(was[from], now[from])
      and was[from]?.known() is some(variety)
      and now[to] is some(child)
      and child.is_just_cut()
      and child.known() == variety
    :fell(plot) => now[plot] is none
    :water(plot, is_watered) => is_sluice_set(was[plot], now[plot], is_watered)
    :share_water => sluices.is_shared_out(before, after)
    :give(plot, village) => is_cut(was[plot], now[plot])
      and was[plot]?.known() is some(variety)
      and after.orchards == before.orchards + [Orchard { village, variety, year: before.year }]
      and after.silver == before.silver + village.reward
    :found(plot, village) => is_cut(was[plot], now[plot])
      and was[plot]?.known() is some(variety)
      and after.orchards
        == before.orchards + [Orchard { village, variety, year: before.year, is_gift: false }]
      and after.silver == before.silver - well_price(before)
    :send_home(index, plot) => before.orchards.get(index) is some(orchard)
      and now[plot] is some(child)
      and child.is_just_cut()
      and child.known() == orchard.variety
      and after.silver == before.silver - 20 * orchard.variety.nature.sweetness
      and after.orchards.size == before.orchards.size
      and every i, it in before.orchards {
        if i == index { is_spared(it, after.orchards[i], before) } else { after.orchards[i] == it }
      }
    :build(work) => before.works.price(work) == before.silver - after.silver
      and after.works.channels == before.works.channels + (if work == :channel { 1 } else { 0 })
      and after.works.ladders == before.works.ladders + (if work == :ladder { 1 } else { 0 })
    :begin_spring => seasons.spring_began(before, after)
    :gather(plot) => has_climbed
      and is_climbed(was[plot], now[plot], :spent)
      and after.pouches.last() is some(pouch)
      and after.pouches == before.pouches + [pouch]
      and was[plot]?.known() == pouch.pollen.father
      and pouch.pollen.gathered == before.today()
      and pouch.pinches == pouch.pollen.father.nature.bounty
    :dust(plot, pouch) => has_climbed
      and is_climbed(
        was[plot],
        now[plot],
        :pollinated(before.pouches[pouch].pollen, before.today()),
      )
      and after.pouches.size == before.pouches.size
      and every index, held in before.pouches {
        after.pouches[index].pollen == held.pollen
          and after.pouches[index].pinches == held.pinches - (if index == pouch { 1 } else { 0 })
      }
    :end_week => seasons.week_ended(before, after)
    :end_year => seasons.year_ended(before, after)
    :name(variety, name) => after.book.entries.size == before.book.entries.size
      and after.book.entries[variety - 1] == Entry {
        ..before.book.entries[variety - 1],
        name: Text(unicode.trim(name.replace("\u{2800}", " "))),
      }
  }
}

// A move changes only the plots and the records that it's about.
pub spec fn leaves_the_rest(move: Move, before: Game, after: Game) -> Bool {
  every plot in 0..plot_count {
    is_about(move, plot) or after.grove.plots[plot] == before.grove.plots[plot]
  }
    and every index, entry in before.book.entries {
      move == :begin_spring
        or (move is :name(variety, _) and variety == index + 1)
        or after.book.entries.get(index) == entry
    }
    and (move is :sow(_, _) or after.book.entries.size == before.book.entries.size)
    and (move is :give(_, _) | :found(_, _) | :send_home(_, _) or after.orchards == before.orchards)
    and (move is :build(_) or after.works == before.works)
    and (move is :sow(_, _) | :give(_, _) | :found(_, _) | :send_home(_, _) | :build(_) | :end_week
      or after.silver == before.silver)
    and (move is :gather(_) | :dust(_, _) | :end_week
      or (after.pouches == before.pouches and after.climbs_made == before.climbs_made))
    and (move is :end_week | :end_year or after.stones == before.stones)
    and (move is :begin_spring | :end_week | :end_year
      or (after.season == before.season and after.today() == before.today()))
}

spec fn is_about(move: Move, plot: Plot) -> Bool {
  match move {
    :sow(it, _) | :fell(it) | :water(it, _) | :gather(it) | :dust(it, _) => it == plot
    :give(it, _) | :found(it, _) | :send_home(_, it) => it == plot
    :transplant(from, to) => plot == from or plot == to
    :share_water | :begin_spring | :end_year => true
    :build(_) | :end_week | :name(_, _) => false
  }
}

// The stone's nature is within what was promised, and nothing but the palm holds any of it.
spec fn is_sown(palm: Palm, seed: Seed, before: Game, after: Game) -> Bool {
  nature = palm.true_variety().nature
  palm.is_just_sown()
    and palm.number() == after.book.entries.size
    and seed.sweetness_range().0 <= nature.sweetness <= seed.sweetness_range().1
    and (not nature.is_hardy or seed.may_be_hardy())
    and after.book.entries
      == before.book.entries + [Entry { number: palm.number(), seed, sown: before.year }]
    and after.silver == before.silver - seed.price()
    and after.chronicle == before.chronicle
}
