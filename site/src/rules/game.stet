// A whole game, what's claimed of it, and `play`, which every move goes through. The moves
// themselves, and the questions that can be asked of a game, are in game/, by subject.
import json { Json }
import random
import ./book { Book }
import ./calendar { Year, is_drought, is_gardener_old, last_year }
import ./chronicle { Event, Happening, year_end_events }
import ./grove { Grove, Plot, plot_count }
import ./harvest { Picking, pick }
import ./inheritance { inherited_book, inherited_grove }
import ./laws/fruit
import ./laws/moves
import ./laws/offshoots
import ./laws/records
import ./laws/seasons
import ./laws/secrecy
import ./laws/sluices
import ./laws/water
import ./nature { Week, bloom_weeks }
import ./palm { Day, Palm, Pollen, end_of_youth, has_aged, last_offshoot_age }
import ./seeds { Cross, Seed }
import ./sharing { requests_of, share_out }
import ./valley { Orchard, Village, orchards_a_village, well_price }
import ./works { Work, Works }

part game/water, game/copying, game/villages, game/winter, game/seasons, game/recording

pub type Season = winter | spring | autumn | ended

// One male's pollen, of which each female takes a pinch.
pub data Pouch { pollen: Pollen, pinches: Int }

pub data SavedStones { cross: Cross, year: Int }

pub type Move =
  | sow(plot: Plot, seed: Seed)
  | transplant(from: Plot, to: Plot)
  | fell(plot: Plot)
  | water(plot: Plot, is_watered: Bool)
  | share_water
  | give(plot: Plot, village: Village)
  | found(plot: Plot, village: Village)
  | send_home(orchard: Int, plot: Plot)
  | build(work: Work)
  | begin_spring
  | gather(plot: Plot)
  | dust(plot: Plot, pouch: Int)
  | end_week
  | end_year
  | name(variety: Int, name: Text)

pub type Refusal =
  | wrong_season
  | too_little_water
  | too_little_silver
  | no_such_seed
  | no_climbs_left
  | no_pollen
  | already_built
  | not_wanted
  | none_to_spare

pub type Game {
  // All chance comes from this, so taking a move back and making it again changes nothing.
  seed: Int,
  pub readonly grove: Grove,
  pub readonly book: Book,
  pub readonly chronicle: List<Happening> = [],
  pub readonly year: Year = 1,
  pub readonly season: Season = :winter,
  pub readonly week: Week = 1,
  pub readonly climbs_made: Int = 0,
  pub readonly pouches: List<Pouch> = [],
  pub readonly pickings: List<Picking> = [],
  pub readonly stones: List<SavedStones> = [],
  pub readonly orchards: List<Orchard> = [],
  pub readonly works: Works = Works {},
  pub readonly silver: Int = 0,
  // What each year's harvest sold for.
  pub readonly earnings: List<Int> = [],
}
  // These are true of every game. A save is tested against them as it's read.
  claim seasons.date_fits(@year, @season, @week)
  claim records.book_fits_grove(@book, @grove)
  claim records.pedigrees_fit(@book)
  claim every happening in @chronicle { records.event_fits(happening.event, @book) }
  // allow(slow-guard): An orchard is compared with the earlier ones, and a 22nd would be refused.
  claim records.orchards_fit(@orchards, @book, @year)
  claim every pouch in @pouches {
    fruit.pouch_fits(pouch, @book, @season, Day { year: @year, week: @week })
  }
  claim every plot in @grove.plots {
    if plot is some(palm) {
      fruit.bloom_fits(palm, @book, @season, Day { year: @year, week: @week })
    }
  }
  claim @pickings == if @season is :autumn | :ended { pick(@grove) } else { [] }
  claim every stones in @stones {
    records.is_true_cross(stones.cross, @book) and 1 <= stones.year <= @year
  }
  claim fruit.earnings_fit(@earnings, @year, @season)
  claim 0 <= @silver <= @earnings.sum() + @orchards.sum(orchard => orchard.reward())
  claim 0 <= @works.channels <= 10 and 0 <= @works.ladders <= 2
  claim 0 <= @climbs_made <= 3 + @works.ladders and if @season != :spring { @climbs_made == 0 }
  // These hold for `play`, and for any other way to change a game that's added later.
  claim every pub method { @seed == old @seed }  // So a forecast comes true.
  claim every pub method { offshoots.palms_stay_true(old self, self) }
  claim every pub method { offshoots.plantings_are_fair(old self, self) }
  claim every pub method { offshoots.orchards_are_fair(old self, self) }
  claim every pub method { offshoots.one_palm_is_added_at_most(old self, self) }
  claim every pub method { secrecy.seedlings_wait(old self, self) }
  claim every pub method { records.book_is_kept(old self, self) }
  claim every pub method { records.chronicle_is_kept(old self, self) }
  claim every pub method { seasons.time_runs_forward(old self, self) }
  claim every pub method { fruit.pollen_is_gathered(old self, self) }
  claim every pub method { fruit.pollen_is_carried(old self, self) }
  claim every pub method { fruit.climbs_are_final(old self, self) }
  claim every pub method { fruit.silver_is_earned(old self, self) }
  claim every pub method { fruit.stones_are_picked(old self, self) }
  claim every pub method { water.is_settled_in_winter(old self, self) }

// Saves keep the name from when a village had nothing but its gift.
pub Game is Json { orchards as "gifts" }

pub fn Game.new(seed: Int) -> Game {
  grove = inherited_grove(seed)
  book = inherited_book(seed, grove)
  Game { seed, grove, book }
}

table suits_season(move: Move, season: Season) -> Bool {
  :name(_, _)                            | _ => season != :ended
  :gather(_) or :dust(_, _) or :end_week | _ => season == :spring
  :end_year                              | _ => season == :autumn
  _                                      | _ => season == :winter
}

pub fn Game.play(edit self, move: Move) {
  claim never panics
  claim succeeds == moves.is_allowed(old self, move)
  claim if fails { identical(self, old self) } else { moves.is_done(move, old self, self) }
  claim moves.leaves_the_rest(move, old self, self)
  claim if succeeds and move == :share_water { sluices.are_set_to(@grove.plots, old @sharing()) }

  if not suits_season(move, @season) { fail Refusal.wrong_season }
  match move {
    :sow(plot, seed) => @sow(plot, seed)
    :transplant(from, to) => @grove.transplant(from, to)
    :fell(plot) => @fell(plot)
    :water(plot, is_watered) => @grove.set_watered(plot, is_watered)
    :share_water => @share_water()
    :give(plot, village) => @give(plot, village)
    :found(plot, village) => @found(plot, village)
    :send_home(orchard, plot) => @send_home(orchard, plot)
    :build(work) => @build(work)
    :begin_spring => @begin_spring()
    :gather(plot) => @gather(plot)
    :dust(plot, pouch) => @dust(plot, pouch)
    :end_week => @end_week()
    :end_year => @end_year()
    :name(variety, name) => @book.name(variety, name)
  }

  // Taking this move by itself keeps the proof of the others quick.
  prove if move is :share_water { moves.is_done(move, old self, self) }
}
