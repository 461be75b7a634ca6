// A game as the player sees it, which is all that the page is given. It holds neither a hidden
// nature nor the luck that picks them, and laws/secrecy.stet proves that it doesn't depend on
// those.
import ./book { Book }
import ./calendar { Year, last_year }
import ./chronicle { Event, Happening }
import ./game { Copying, Game, Pouch, Season }
import ./grove { Plot, plot_count }
import ./harvest { Picking }
import ./nature { Nature, Variety, Week }
import ./palm { Bloom }
import ./seeds { Seed }
import ./valley { Orchard, Village, well_price }
import ./works { Works }

pub data SeenPalm {
  number: Int,
  // This is none for a seedling that hasn't flowered.
  variety: Variety?,
  age: Int,
  years_to_go: Int,
  times_flowered: Int,
  is_grown: Bool,
  is_old: Bool,
  is_watered: Bool,
  water_need: Int,
  thirst: Int,
  needs_water_to_live: Bool,
  will_flower: Bool,
  bloom: Bloom,
  is_open: Bool,
  crop: Int,
  offshoots: Int,
  // The first is for the palm's card, and the second for its variety's fate (see
  // game/copying.stet).
  copying_by_the_end: Copying,
  can_ever_be_copied: Bool,
  // The villages that would take one as their gift, and those that would if it came with a well.
  wanted_by: List<Village>,
  has_room_in: List<Village>,
}

pub data SeenGame {
  plots: List<SeenPalm?>,
  book: Book,
  chronicle: List<Happening>,
  year: Year,
  season: Season,
  week: Week,
  climbs_left: Int,
  pouches: List<Pouch>,
  pickings: List<Picking>,
  seeds: List<Seed>,
  orchards: List<Orchard>,
  works: Works,
  silver: Int,
  earnings: List<Int>,
  water_need: Int,
  flow: Int,
  usual_flow: Int,
  // Whether sharing out the water would change nothing.
  is_water_shared: Bool,
  // Whether each year is dry, from the first as far as next year's forecast.
  droughts: List<Bool>,
}

pub fn see(game: Game) -> SeenGame {
  SeenGame {
    plots: List.filled_by(plot_count, plot => see_plot(game, plot)),
    book: game.book,
    chronicle: game.chronicle,
    year: game.year,
    season: game.season,
    week: game.week,
    climbs_left: game.climbs_left(),
    pouches: game.pouches,
    pickings: game.pickings,
    seeds: game.seeds(),
    orchards: game.orchards,
    works: game.works,
    silver: game.silver,
    earnings: game.earnings,
    water_need: game.grove.water_need(),
    flow: game.flow(),
    usual_flow: game.usual_flow(),
    is_water_shared: game.is_water_shared(),
    droughts: List.filled_by(min(game.year + 1, last_year), i => game.is_drought(i + 1)),
  }
}

pub fn see_plot(game: Game, plot: Plot) -> SeenPalm? {
  palm = try game.grove.plots[plot]
  SeenPalm {
    number: palm.number(),
    variety: palm.known(),
    age: palm.age,
    years_to_go: palm.years_to_go,
    times_flowered: palm.times_flowered,
    is_grown: palm.is_grown(),
    is_old: palm.is_old(),
    is_watered: palm.is_watered,
    water_need: palm.water_need(),
    thirst: palm.thirst,
    needs_water_to_live: palm.needs_water_to_live(game.year),
    will_flower: palm.will_flower(),
    bloom: palm.bloom,
    is_open: palm.is_open(game.today()),
    crop: palm.crop(),
    offshoots: palm.offshoots,
    copying_by_the_end: game.copying_by_the_end(palm),
    can_ever_be_copied: game.can_ever_be_copied(palm),
    wanted_by: Village.all.filter(village => game.can_give(plot, village)),
    has_room_in: Village.all.filter(village => game.can_found(plot, village)),
  }
}

// Each palm, with the plot that it stands in.
pub fn SeenGame.palms(self) -> List<(Plot, SeenPalm)> {
  var palms = List<(Plot, SeenPalm)>()
  for plot in 0..plot_count {
    if @plots[plot] is some(palm) { palms.push((plot, palm)) }
  }

  palms
}

pub data KnownPalm { plot: Plot, palm: SeenPalm, nature: Nature }

// Every palm but the hidden seedlings.
pub fn SeenGame.known_palms(self) -> List<KnownPalm> {
  var known = List<KnownPalm>()
  for plot in 0..plot_count {
    if @plots[plot] is some(palm) and palm.variety is some(variety) {
      known.push(KnownPalm { plot, palm, nature: variety.nature })
    }
  }

  known
}

// The palms that flower this year, with the males first, and then in the order that they open.
pub fn SeenGame.in_bloom(self) -> List<KnownPalm> {
  blooms = @known_palms().filter(it => it.palm.bloom != :resting)
  blooms.sorted_by(it => (it.nature.sex == :female, it.nature.timing.opens))
}

pub fn SeenGame.first_empty_plot(self) -> Plot? {
  Plot.of(try @plots.find_where(plot => plot is none))
}

pub fn SeenGame.is_drought(self, year: Year) -> Bool { @droughts[year - 1] }

pub fn SeenGame.is_drought_coming(self) -> Bool { @year < last_year and @is_drought(@year + 1) }

// The varieties that flowered for the first time this year.
pub fn SeenGame.newcomers(self) -> List<Int> {
  @news().filter_map(event => if event is :flowered(variety) { variety } else { none })
}

pub fn SeenGame.news(self) -> List<Event> {
  year = @year
  @chronicle.filter(it => it.year == year).map(it => it.event)
}

// The village's orchards, beginning with its gift.
pub fn SeenGame.orchards_in(self, village: Village) -> List<Orchard> {
  @orchards.filter(orchard => orchard.village == village)
}

// The orchards that have an offshoot to spare, each with its position among them all. The sweetest
// come first, and then the older.
pub fn SeenGame.spares(self) -> List<(Int, Orchard)> {
  year = @year
  orchards = List.filled_by(@orchards.size, i => (Int(i), @orchards[i]))
  spares = orchards.filter(it => it.1.has_spare(year))
  spares.sorted_by(it => (-it.1.variety.nature.sweetness, it.1.year))
}

pub fn SeenGame.can_pay_for_well(self) -> Bool { well_price(@orchards) <= @silver }

// The palms that could found an orchard somewhere if its well were paid for, from the sweetest.
pub fn SeenGame.founders(self) -> List<(Plot, SeenPalm)> {
  founders = @palms().filter(it => not it.1.has_room_in.is_empty())
  founders.sorted_by(it => -(it.1.variety?.nature.sweetness else 1))
}

// The plot of the sweetest palm that the village would take an offshoot from.
pub fn SeenGame.best_donor(self, village: Village) -> Plot? {
  donors = @palms().filter(it => it.1.wanted_by.has(village))
  (plot, _) = try donors.max_by(it => it.1.variety?.nature.sweetness else 1)
  plot
}
