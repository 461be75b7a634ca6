// The moves from the start of spring to the turn of the year: pollen, the harvest and growing
// older.
part of game

const seed_life = 7

pub fn Game.today(self) -> Day { Day { year: @year, week: @week } }

fn Game.begin_spring(edit self) {
  proved require @season == :winter
  claim succeeds == (old @grove.water_need() <= old @flow())
  claim if fails { identical(self, old self) } else { seasons.spring_began(old self, self) }

  if @grove.water_need() > @flow() { fail Refusal.too_little_water }
  @grove.begin_spring(@year)
  @season = :spring
  for variety in @book.record_first_flowerings(@grove) { @record(:flowered(variety)) }
}

pub fn Game.climbs_a_week(self) -> Int {
  (if is_gardener_old(@year) { 2 } else { 3 }) + @works.ladders
}

pub fn Game.climbs_left(self) -> Int { @climbs_a_week() - @climbs_made }

fn Game.gather(edit self, plot: Plot) {
  proved require @season == :spring
  claim if succeeds { @pouches.last()?.pollen.gathered == @today() }

  if @climbs_left() <= 0 { fail Refusal.no_climbs_left }
  pollen = @grove.gather(plot, @today())
  @pouches.push(Pouch { pollen, pinches: pollen.father.nature.bounty })
  @climbs_made += 1
}

fn Game.dust(edit self, plot: Plot, index: Int) {
  proved require @season == :spring

  if @climbs_left() <= 0 { fail Refusal.no_climbs_left }
  pouch = @pouches.get(index) else fail Refusal.no_pollen
  if pouch.pinches <= 0 { fail Refusal.no_pollen }
  @grove.dust(plot, pouch.pollen, @today())
  @pouches[index].pinches -= 1
  @climbs_made += 1
}

fn Game.end_week(edit self) {
  proved require @season == :spring

  @climbs_made = 0
  if @week < bloom_weeks { @week += 1 } else { @harvest() }
}

fn Game.harvest(edit self) {
  proved require @season == :spring and @week == bloom_weeks and @climbs_made == 0
  claim @pickings == pick(@grove)
  claim never panics

  proof fruit.silver_has_room(self)
  @pickings = pick(@grove)

  // Each of a Game's earnings has to be within what a garden can bear (see `fruit.earnings_fit`).
  prove every picking in @pickings { 0 <= picking.silver() <= fruit.best_crop }
  income = @pickings.sum(picking => picking.silver())
  prove 0 <= income <= fruit.best_harvest
  @silver += income
  @earnings.push(income)
  @stones = with_stones_of(@pickings, @stones, @year)
  @pouches.clear()
  @season = :autumn
}

// A cross that's picked again has only its newest stones.
pub fn with_stones_of(pickings: [Picking], kept: [SavedStones], year: Int) -> List<SavedStones> {
  claim every stones in result {
    kept.has(stones)
      or (stones.year == year and any picking in pickings { picking.cross == stones.cross })
  }

  claim every picking in pickings { result.has(SavedStones { cross: picking.cross, year }) }
  claim every stones in kept {
    result.has(stones) or any picking in pickings { picking.cross == stones.cross }
  }

  var store: List<SavedStones> = copy kept
  for picking in pickings {
    store.retain(stones => stones.cross != picking.cross)
    store.push(SavedStones { cross: picking.cross, year })
  }

  store
}

fn Game.end_year(edit self) {
  proved require @season == :autumn
  claim seasons.year_ended(old self, self)

  if @year == last_year {
    @season = :ended
    return
  }

  before = copy @grove
  @grove.end_year()
  @year += 1
  @week = 1
  @season = :winter
  @pickings.clear()
  year = @year
  @stones.retain(stones => year - stones.year <= seed_life)
  for event in year_end_events(before, @grove) { @record(event) }
  for (_, palm) in before.palms() { @mourn(palm.number()) }
}
