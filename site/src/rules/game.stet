// A whole game, and the moves that carry it from one season to the next.
import json { Json }
import random
import ./book { Book }
import ./calendar { Year, is_drought, is_gardener_old, last_year }
import ./chronicle { Event, Happening, year_end_events }
import ./grove { Grove, Plot, plot_count }
import ./harvest { Picking, pick }
import ./inheritance { inherited_book, inherited_grove }
import ./laws/fruit
import ./laws/moves
import ./laws/offshoots
import ./laws/records
import ./laws/seasons
import ./laws/secrecy
import ./laws/sluices
import ./laws/water
import ./nature { Week, bloom_weeks }
import ./palm { Day, Palm, Pollen, end_of_youth, has_aged }
import ./seeds { Cross, Seed }
import ./sharing { requests_of, share_out }
import ./valley { Orchard, Village, orchards_a_village, well_price }
import ./works { Work, Works }

const first_flow = 9
pub const palms_to_save_a_share = 4
const seed_life = 7

pub type Season = winter | spring | autumn | ended

// One male's pollen, of which each female takes a pinch.
pub data Pouch { pollen: Pollen, pinches: Int }

pub data SavedStones { cross: Cross, year: Int }

pub type Move =
  | sow(plot: Plot, seed: Seed)
  | transplant(from: Plot, to: Plot)
  | fell(plot: Plot)
  | water(plot: Plot, is_watered: Bool)
  | share_water
  | give(plot: Plot, village: Village)
  | found(plot: Plot, village: Village)
  | send_home(orchard: Int, plot: Plot)
  | build(work: Work)
  | begin_spring
  | gather(plot: Plot)
  | dust(plot: Plot, pouch: Int)
  | end_week
  | end_year
  | name(variety: Int, name: Text)

pub type Refusal =
  | wrong_season
  | too_little_water
  | too_little_silver
  | no_such_seed
  | no_climbs_left
  | no_pollen
  | already_built
  | not_wanted
  | none_to_spare

pub type Game {
  // All chance comes from this, so taking a move back and making it again changes nothing.
  seed: Int,
  pub readonly grove: Grove,
  pub readonly book: Book,
  pub readonly chronicle: List<Happening> = [],
  pub readonly year: Year = 1,
  pub readonly season: Season = :winter,
  pub readonly week: Week = 1,
  pub readonly climbs_made: Int = 0,
  pub readonly pouches: List<Pouch> = [],
  pub readonly pickings: List<Picking> = [],
  pub readonly stones: List<SavedStones> = [],
  pub readonly orchards: List<Orchard> = [],
  pub readonly works: Works = Works {},
  pub readonly silver: Int = 0,
  // What each year's harvest sold for.
  pub readonly earnings: List<Int> = [],
}
  // These are true of every game. A save is tested against them as it's read.
  claim seasons.date_fits(@year, @season, @week)
  claim records.book_fits_grove(@book, @grove)
  claim records.pedigrees_fit(@book)
  claim every happening in @chronicle { records.event_fits(happening.event, @book) }
  // allow(slow-guard): An orchard is compared with the earlier ones, and a 22nd would be refused.
  claim records.orchards_fit(@orchards, @book, @year)
  claim every pouch in @pouches {
    fruit.pouch_fits(pouch, @book, @season, Day { year: @year, week: @week })
  }
  claim every plot in @grove.plots {
    if plot is some(palm) {
      fruit.bloom_fits(palm, @book, @season, Day { year: @year, week: @week })
    }
  }
  claim @pickings == if @season is :autumn | :ended { pick(@grove) } else { [] }
  claim every stones in @stones {
    records.is_true_cross(stones.cross, @book) and 1 <= stones.year <= @year
  }
  claim fruit.earnings_fit(@earnings, @year, @season)
  claim 0 <= @silver <= @earnings.sum() + @orchards.sum(orchard => orchard.reward())
  claim 0 <= @works.channels <= 10 and 0 <= @works.ladders <= 2
  claim 0 <= @climbs_made <= 3 + @works.ladders and if @season != :spring { @climbs_made == 0 }
  // These hold for `play`, and for any other way to change a game that's added later.
  claim every pub method { @seed == old @seed }  // So a forecast comes true.
  claim every pub method { offshoots.palms_stay_true(old self, self) }
  claim every pub method { offshoots.plantings_are_fair(old self, self) }
  claim every pub method { offshoots.orchards_are_fair(old self, self) }
  claim every pub method { offshoots.one_palm_is_added_at_most(old self, self) }
  claim every pub method { secrecy.seedlings_wait(old self, self) }
  claim every pub method { records.book_is_kept(old self, self) }
  claim every pub method { records.chronicle_is_kept(old self, self) }
  claim every pub method { seasons.time_runs_forward(old self, self) }
  claim every pub method { fruit.pollen_is_gathered(old self, self) }
  claim every pub method { fruit.pollen_is_carried(old self, self) }
  claim every pub method { fruit.climbs_are_final(old self, self) }
  claim every pub method { fruit.silver_is_earned(old self, self) }
  claim every pub method { fruit.stones_are_picked(old self, self) }
  claim every pub method { water.is_settled_in_winter(old self, self) }

// Saves keep the name from when a village had nothing but its gift.
pub Game is Json { orchards as "gifts" }

pub fn Game.new(seed: Int) -> Game {
  grove = inherited_grove(seed)
  book = inherited_book(seed, grove)
  Game { seed, grove, book }
}

pub fn Game.today(self) -> Day { Day { year: @year, week: @week } }

pub fn Game.is_drought(self, year: Int) -> Bool { is_drought(@seed, year) }

// Grown palms shade the channels, so less water is lost to the sun.
pub fn Game.shade_saving(self) -> Int {
  @grove.count(palm => palm.is_grown()) / palms_to_save_a_share
}

pub fn Game.usual_flow(self) -> Int { first_flow + @works.channels + @shade_saving() }

// The shares of water that the spring gives this year.
pub fn Game.flow(self) -> Int {
  claim result == water.shares_given(self)

  if @is_drought(@year) { @usual_flow() * 2 / 3 } else { @usual_flow() }
}

// Whether each plot would be watered, if this year's water were shared out.
pub fn Game.sharing(self) -> List<Bool> { share_out(requests_of(@grove.plots, @year), @flow()) }

// Whether the palms are watered just as sharing would leave them.
pub fn Game.is_water_shared(self) -> Bool {
  claim result == sluices.are_set_to(@grove.plots, @sharing())

  sharing = @sharing()
  for plot in 0..plot_count {
    if @grove.plots[plot] is some(palm) and palm.is_watered != sharing[plot] { return false }
  }

  true
}

pub fn Game.climbs_a_week(self) -> Int {
  (if is_gardener_old(@year) { 2 } else { 3 }) + @works.ladders
}

pub fn Game.climbs_left(self) -> Int { @climbs_a_week() - @climbs_made }

// The stones that can be sown now. The garden's own come first, from the most promising.
pub fn Game.seeds(self) -> List<Seed> {
  claim every seed: Seed {
    result.has(seed)
      == if seed is :bred(cross) {
        any stones in @stones { stones.cross == cross }
      } else {
        true
      }
  }

  crosses = @stones.map(stones => stones.cross)
  ranked = crosses.sorted_by(it => -(it.mother.nature.sweetness + it.father.nature.sweetness))
  ranked.map(cross => Seed.bred(cross)) + [Seed.wild, Seed.caravan]
}

// Whether any palm of this variety is alive, here or down the valley.
pub fn Game.has_survivor(self, variety: Int) -> Bool {
  @grove.count(palm => palm.number() == variety) > 0
    or @orchards.any(orchard => orchard.variety.number == variety)
}

// The palm as it'll be when an offshoot can next be taken, or none if it'll have died by then. Once
// winter is over, nothing can change what the year does to it.
pub fn Game.at_next_cutting(self, palm: Palm) -> Palm? {
  claim if @season == :winter { result == palm } else { has_aged(palm, result) }

  if @season == :winter { return palm }
  var older = copy palm
  older.end_year()
  if older.is_dead() { none } else { older }
}

pub fn Game.can_copy(self, palm: Palm) -> Bool {
  @at_next_cutting(palm)?.can_be_copied() else false
}

// The winters that are still to be played while this palm is young enough to have an offshoot.
pub fn Game.winters_to_cut(self, palm: Palm) -> Int {
  next = @at_next_cutting(palm) else return 0
  winters_to_play = last_year - @year + (if @season == :winter { 1 } else { 0 })
  (end_of_youth - next.age).clamp(0, winters_to_play)
}

// Whether it would have one in any of those winters, if it were watered every year.
pub fn Game.can_copy_in_time(self, palm: Palm) -> Bool {
  next = @at_next_cutting(palm) else return false
  winters = @winters_to_cut(palm)
  winters > 0 and next.has_offshoot_by(next.age + winters - 1)
}

// Whether this plot has an offshoot that meets the village's wish. It wants one that has a name.
fn Game.has_offshoot_for(self, plot: Plot, village: Village) -> Bool {
  palm = @grove.plots[plot] else return false
  variety = palm.known() else return false
  palm.offshoots > 0 and village.wants(variety.nature) and @book.is_named(variety.number)
}

// Whether the village would take an offshoot from this plot as its gift.
pub fn Game.can_give(self, plot: Plot, village: Village) -> Bool {
  claim result == moves.is_wanted(self, plot, village)

  is_asking = @year >= village.asks_from and @orchards.all(orchard => orchard.village != village)
  is_asking and @has_offshoot_for(plot, village)
}

// Whether the village would take one for another orchard, if its well were paid for.
pub fn Game.can_found(self, plot: Plot, village: Village) -> Bool {
  claim result == moves.has_room_for(self, plot, village)

  if not @has_offshoot_for(plot, village) { return false }
  variety = @grove.plots[plot]?.known()
  1 <= @orchards.count(orchard => orchard.village == village) < orchards_a_village
    and not @orchards.any(orchard => orchard.village == village and orchard.variety == variety)
}

table suits_season(move: Move, season: Season) -> Bool {
  :name(_, _)                            | _ => season != :ended
  :gather(_) or :dust(_, _) or :end_week | _ => season == :spring
  :end_year                              | _ => season == :autumn
  _                                      | _ => season == :winter
}

pub fn Game.play(edit self, move: Move) {
  claim never panics
  claim succeeds == moves.is_allowed(old self, move)
  claim if fails { identical(self, old self) } else { moves.is_done(move, old self, self) }
  claim moves.leaves_the_rest(move, old self, self)
  claim if succeeds and move == :share_water { sluices.are_set_to(@grove.plots, old @sharing()) }

  if not suits_season(move, @season) { fail Refusal.wrong_season }
  match move {
    :sow(plot, seed) => @sow(plot, seed)
    :transplant(from, to) => @grove.transplant(from, to)
    :fell(plot) => @fell(plot)
    :water(plot, is_watered) => @grove.set_watered(plot, is_watered)
    :share_water => @share_water()
    :give(plot, village) => @give(plot, village)
    :found(plot, village) => @found(plot, village)
    :send_home(orchard, plot) => @send_home(orchard, plot)
    :build(work) => @build(work)
    :begin_spring => @begin_spring()
    :gather(plot) => @gather(plot)
    :dust(plot, pouch) => @dust(plot, pouch)
    :end_week => @end_week()
    :end_year => @end_year()
    :name(variety, name) => @book.name(variety, name)
  }

  // Taking this move by itself keeps the proof of the others quick.
  prove if move is :share_water { moves.is_done(move, old self, self) }
}

fn Game.sow(edit self, plot: Plot, seed: Seed) {
  proved require @season == :winter

  if not @seeds().has(seed) { fail Refusal.no_such_seed }
  if @silver < seed.price() { fail Refusal.too_little_silver }
  var luck = random.stream(@seed, @grove.seedlings_sown + 1)
  @grove.sow(plot, seed.sprout(edit luck))
  @book.record_sowing(seed, @year)
  @silver -= seed.price()
}

fn Game.fell(edit self, plot: Plot) {
  proved require @season == :winter

  variety = @grove.fell(plot).number()
  @record(:felled(variety))
  @mourn(variety)
}

fn Game.share_water(edit self) {
  proved require @season == :winter
  claim sluices.is_shared_out(old self, self) and sluices.are_set_to(@grove.plots, old @sharing())

  spec before = self
  is_watered = @sharing()
  @grove.set_sluices(is_watered)
  prove water.shares_given(self) == water.shares_given(before)
  proof sluices.turns_keep_the_laws(
    @grove.plots,
    @year,
    requests_of(before.grove.plots, @year),
    is_watered,
    water.shares_given(before),
  )
}

fn Game.record(edit self, event: Event) {
  proved require records.event_fits(event, @book)

  @chronicle.push(Happening { year: @year, event })
}

// Records the loss of a named variety, if its last palm has just gone.
fn Game.mourn(edit self, variety: Int) {
  is_recorded = @chronicle.any(it => it.event == :lost(variety))
  if @book.is_named(variety) and not @has_survivor(variety) and not is_recorded {
    @record(:lost(variety))
  }
}

fn Game.give(edit self, plot: Plot, village: Village) {
  proved require @season == :winter

  // The village gets the very variety that it was shown, and the parent has one offshoot fewer.
  claim if succeeds {
    old @grove.plots[plot] is some(parent)
      and @orchards
        == old @orchards + [Orchard { village, variety: parent.true_variety(), year: @year }]
      and @grove.plots[plot]?.offshoots_cut == parent.offshoots_cut + 1
  }

  if not @can_give(plot, village) { fail Refusal.not_wanted }
  variety = @grove.cut_offshoot(plot).known() else panic("an offshoot is always known")
  @orchards.push(Orchard { village, variety, year: @year })
  prove @earnings.sum() <= 63 * 924
  prove (old @orchards).sum(orchard => orchard.reward()) <= 400 * (old @orchards).size
  @silver += village.reward
  @record(:gave(variety.number, village))
}

fn Game.found(edit self, plot: Plot, village: Village) {
  proved require @season == :winter

  if not @can_found(plot, village) { fail Refusal.not_wanted }
  price = well_price(@orchards)
  if @silver < price { fail Refusal.too_little_silver }
  variety = @grove.cut_offshoot(plot).known() else panic("an offshoot is always known")
  @orchards.push(Orchard { village, variety, year: @year, is_gift: false })
  @silver -= price
  @record(:founded(variety.number, village))
}

fn Game.send_home(edit self, index: Int, plot: Plot) {
  proved require @season == :winter

  orchard = @orchards.get(index) else fail Refusal.none_to_spare
  if not orchard.has_spare(@year) { fail Refusal.none_to_spare }
  if @silver < orchard.spare_price() { fail Refusal.too_little_silver }
  @grove.plant(plot, orchard.variety)
  @orchards[index].sent_home = @year
  @silver -= orchard.spare_price()
  @record(:came_home(orchard.variety.number, orchard.village))
}

fn Game.build(edit self, work: Work) {
  price = @works.price(work) else fail Refusal.already_built
  if @silver < price { fail Refusal.too_little_silver }
  @silver -= price
  @works.add(work)
}

fn Game.begin_spring(edit self) {
  proved require @season == :winter
  claim succeeds == (old @grove.water_need() <= old @flow())
  claim if fails { identical(self, old self) } else { seasons.spring_began(old self, self) }

  if @grove.water_need() > @flow() { fail Refusal.too_little_water }
  @grove.begin_spring(@year)
  @season = :spring
  for variety in @book.record_first_flowerings(@grove) { @record(:flowered(variety)) }
}

fn Game.gather(edit self, plot: Plot) {
  proved require @season == :spring
  claim if succeeds { @pouches.last()?.pollen.gathered == @today() }

  if @climbs_left() <= 0 { fail Refusal.no_climbs_left }
  pollen = @grove.gather(plot, @today())
  @pouches.push(Pouch { pollen, pinches: pollen.father.nature.bounty })
  @climbs_made += 1
}

fn Game.dust(edit self, plot: Plot, index: Int) {
  proved require @season == :spring

  if @climbs_left() <= 0 { fail Refusal.no_climbs_left }
  pouch = @pouches.get(index) else fail Refusal.no_pollen
  if pouch.pinches <= 0 { fail Refusal.no_pollen }
  @grove.dust(plot, pouch.pollen, @today())
  @pouches[index].pinches -= 1
  @climbs_made += 1
}

fn Game.end_week(edit self) {
  proved require @season == :spring

  @climbs_made = 0
  if @week < bloom_weeks { @week += 1 } else { @harvest() }
}

fn Game.harvest(edit self) {
  proved require @season == :spring and @week == bloom_weeks and @climbs_made == 0
  claim @pickings == pick(@grove)
  claim never panics

  @pickings = pick(@grove)
  prove @earnings.sum() <= 63 * 924
  prove @orchards.sum(orchard => orchard.reward()) <= 400 * @orchards.size
  prove every picking in @pickings { 0 <= picking.silver() <= 66 }
  income = @pickings.sum(picking => picking.silver())
  prove 0 <= income <= 924
  @silver += income
  @earnings.push(income)
  @stones = with_stones_of(@pickings, @stones, @year)
  @pouches.clear()
  @season = :autumn
}

// A cross that's picked again has only its newest stones.
pub fn with_stones_of(pickings: [Picking], kept: [SavedStones], year: Int) -> List<SavedStones> {
  claim every stones in result {
    kept.has(stones)
      or (stones.year == year and any picking in pickings { picking.cross == stones.cross })
  }

  claim every picking in pickings { result.has(SavedStones { cross: picking.cross, year }) }
  claim every stones in kept {
    result.has(stones) or any picking in pickings { picking.cross == stones.cross }
  }

  var store: List<SavedStones> = copy kept
  for picking in pickings {
    store.retain(stones => stones.cross != picking.cross)
    store.push(SavedStones { cross: picking.cross, year })
  }

  store
}

fn Game.end_year(edit self) {
  proved require @season == :autumn
  claim seasons.year_ended(old self, self)

  if @year == last_year {
    @season = :ended
    return
  }

  before = copy @grove
  @grove.end_year()
  @year += 1
  @week = 1
  @season = :winter
  @pickings.clear()
  year = @year
  @stones.retain(stones => year - stones.year <= seed_life)
  for event in year_end_events(before, @grove) { @record(event) }
  for (_, palm) in before.palms() { @mourn(palm.number()) }
}
