// Every garden that tests share, and the pieces for building others. Plots are counted from 0, as
// in the rules. Only the page counts them from 1.
import random
import ./book { Book }
import ./calendar { Year, is_drought }
import ./game { Game, Move, SavedStones, altered_game }
import ./grove { Plot, grove_of, plot_count }
import ./nature { Nature, Sex, Variety }
import ./palm { Palm, altered_palm, offshoot_head_start }
import ./playing { idle_until, live, make_rounds }
import ./seeds { Cross }
import ./valley { Village }
import ./works { Works }

// --- Natures and palms ---

// A plain nature blooms in mid-spring with 4 baskets or 4 pinches, and isn't hardy.
pub fn plain(sex: Sex, sweetness: Int = 3) -> Nature {
  Nature { sex, sweetness, bounty: 4, timing: :middle, hue: :red }
}

// A palm that has been watered every winter since it was sown, as it is in the winter of that age.
pub fn palm_aged(variety: Variety, age: Int) -> Palm {
  var palm = Palm.seedling(variety)
  live(edit palm, age)
  palm
}

// An offshoot that has been watered every winter since it was planted.
pub fn offshoot_aged(variety: Variety, age: Int) -> Palm {
  var palm = Palm.offshoot(variety)
  live(edit palm, age - offshoot_head_start)
  palm
}

// --- Planting a garden ---

pub data Planted { plot: Plot, age: Int, nature: Nature }

// A first winter with just these palms, and no silver, channels or ladders.
pub fn garden_of(palms: [Planted]) -> Game {
  var plots = List<Palm?>.filled(plot_count, none), book = Book()
  for i, palm in palms {
    plots[palm.plot] = palm_aged(Variety { number: i + 1, nature: palm.nature }, palm.age)
    book.record_sowing(:wild, 1 - palm.age)
  }

  grove = grove_of(plots, palms.size)
  _ = book.record_first_flowerings(grove)
  altered_game(Game(1), grove: grove, book: book)
}

// The same, with palms of one age in the first plots. Their varieties are numbered from 1.
pub fn grown(natures: [Nature], age: Int = 20) -> Game {
  garden_of(List.filled_by(natures.size, plot => Planted { plot, age, nature: natures[plot] }))
}

// --- Changing one thing about a garden ---

// The same garden in a later winter, as if no palm had aged. The years between earn nothing.
pub fn in_year(game: Game, year: Year) -> Game {
  earnings = game.earnings + List.filled(year - 1 - game.earnings.size, 0)
  altered_game(game, date: (year, :winter, 1), earnings: earnings)
}

pub fn in_drought(game: Game) -> Game {
  var year = game.year
  while not game.is_drought(year) { year += 1 }
  in_year(game, year)
}

// The same garden, as if each of its harvests had sold for this much. Its silver is as it was.
pub fn with_harvests_of(game: Game, silver: Int) -> Game {
  altered_game(game, earnings: List.filled(game.earnings.size, silver))
}

// No garden has more silver than it has earned, so it may need `with_harvests_of` first.
pub fn with_silver(game: Game, silver: Int) -> Game {
  require silver <= game.earnings.sum() + game.orchards.sum(orchard => orchard.reward())

  altered_game(game, silver: silver)
}

pub fn with_channels(game: Game, channels: Int) -> Game {
  altered_game(game, works: Works { ..game.works, channels })
}

// The same garden with all the channels and ladders that can be built.
pub fn with_all_works(game: Game) -> Game {
  altered_game(game, works: Works { channels: 10, ladders: 2 })
}

// The same garden once the game is over, with harvests that sold for this much in all.
pub fn ended_with(game: Game, harvested: Int) -> Game {
  earnings = List.filled_by(63, i => (harvested - i * 900).clamp(0, 900))
  altered_game(game, date: (63, :ended, 4), earnings: earnings)
}

// The same game, with each nameless variety that has flowered named "Palm" and its number.
pub fn with_names(game: Game) -> Game {
  var named = copy game
  for entry in game.book.entries.filter(it => it.variety is not none and it.name is none) {
    named.play(:name(entry.number, "Palm {entry.number}"))
  }

  named
}

// The same game, with this palm in this plot. Its variety has to be one that the game has sown.
pub fn with_palm(game: Game, plot: Plot, palm: Palm) -> Game {
  var plots = copy game.grove.plots
  plots[plot] = palm
  altered_game(game, grove: grove_of(plots, game.grove.seedlings_sown))
}

pub fn thirsty(game: Game, plots: [Plot], thirst: Int = 2) -> Game {
  var changed = copy game
  for plot in plots {
    palm = game.grove.plots[plot] else panic("it's empty")
    changed = with_palm(changed, plot, altered_palm(palm, thirst: thirst))
  }

  changed
}

// A game that the player can't tell from this one, in which every hidden seedling has this nature.
pub fn disguised(game: Game, nature: Nature) -> Game {
  var changed = copy game
  for (plot, palm) in game.grove.palms() {
    if not palm.is_known {
      changed = with_palm(changed, plot, altered_palm(palm, nature: nature))
    }
  }

  changed
}

// The same game with other luck, which has brought the same droughts and forecasts so far.
pub fn with_other_luck(game: Game) -> Game {
  years = List.filled_by(game.year + 1, i => i + 1)
  var seed = 0, other = copy game
  while other == game or years.any(year => other.is_drought(year) != game.is_drought(year)) {
    seed += 1
    other = altered_game(game, seed: seed)
  }

  other
}

// The same game with luck that brings a drought in this year.
pub fn with_drought_in(game: Game, year: Year) -> Game {
  var seed = 1
  while not is_drought(seed, year) { seed += 1 }
  altered_game(game, seed: seed)
}

// --- Gardens for a card or a list ---

// The winter of this year, with nothing but a female of this age in the first plot.
pub fn with_lone_palm(age: Int, year: Year) -> Game {
  in_year(grown([plain(:female)], age: age), year)
}

// A first winter with this many named varieties alive, and this many lost.
pub fn with_varieties(living: Int, lost: Int) -> Game {
  nature = plain(:female)
  var game = grown(List.filled(living, nature))
  for _ in 0..lost {
    for move in [Move.sow(13, :wild), :fell(13)] { game.play(move) }
  }

  var book = copy game.book
  for number in living + 1..=living + lost { book.record_flowering(Variety { number, nature }) }
  with_names(altered_game(game, book: book))
}

// A first winter with stones of this many crosses in store. Mother n has sweetness 1 + n % 7.
pub fn with_crosses(count: Int) -> Game {
  mothers = List.filled_by(count, plot => plain(:female, 1 + (plot + 1) % 7))
  game = grown(mothers + [plain(:male)])
  varieties = game.book.entries.filter_map(entry => entry.variety)
  crosses = varieties[..count].map(mother => Cross { mother, father: varieties[count] })
  altered_game(game, stones: crosses.map(cross => SavedStones { cross, year: 1 }))
}

// --- Gardens that are short of water ---

// Eight grown palms that need 12 shares, in a drought that gives 7.
pub fn eight_palms(channels: Int = 0) -> Game {
  natures = [
    plain(:female, 7),
    plain(:male, 2),
    plain(:female, 5),
    plain(:female, 5),
    plain(:male, 4),
    Nature { ..plain(:female, 3), is_hardy: true },
    plain(:male, 3),
    plain(:female, 4),
  ]
  in_drought(with_channels(grown(natures), channels))
}

// Four females that would die if left dry, and a male, in a drought that gives 6 shares.
pub fn four_at_stake() -> Game {
  natures = [3, 6, 4, 5].map(sweetness => plain(:female, sweetness)) + [plain(:male, 7)]
  thirsty(in_drought(grown(natures)), [0, 1, 2, 3])
}

// Four females with a thirst of 2, of whom the sweetest is this old, in a drought of 6 shares.
pub fn thirsty_with_an_elder(age: Int) -> Game {
  palms = List.filled_by(4, plot => {
    Planted { plot, age: if plot == 0 { age } else { 20 }, nature: plain(:female, 7 - plot) }
  })

  thirsty(in_drought(garden_of(palms)), [0, 1, 2, 3])
}

// Two sweet females, four poor ones with a thirst of 2, and two males.
pub fn poor_and_thirsty(year: Year) -> Game {
  females = [7, 7, 1, 1, 1, 1].map(sweetness => plain(:female, sweetness))
  garden = grown(females + [plain(:male, 3), plain(:male, 2)])
  thirsty(in_year(garden, year), [2, 3, 4, 5])
}

// Palms of any age and thirst, some of them dry, and some of them planted offshoots. It's the
// winter of a drought, or of one of the last two years.
pub fn random_garden(edit luck: random.Rng) -> Game {
  var planted = List<Planted>()
  for plot in 0..plot_count {
    (sex, sweetness) = (Sex.all[luck.below(2)], 1 + luck.below(7))
    nature = Nature { ..plain(sex, sweetness), is_hardy: luck.below(4) == 0 }
    age = match luck.below(6) {
      0..=1 => 6 + luck.below(3)
      2 => 40 + luck.below(2)
      else => luck.below(42)
    }

    if luck.below(5) > 0 { planted.push(Planted { plot, age, nature }) }
  }

  var game = garden_of(planted)
  for (plot, palm) in game.grove.palms() {
    if luck.below(5) == 0 and palm.known() is some(variety) {
      game = with_palm(game, plot, offshoot_aged(variety, 3 + luck.below(6)))
    }

    game = thirsty(game, [plot], thirst: luck.below(3))
    game.play(:water(plot, luck.below(2) == 0))
  }

  if luck.below(3) == 0 { return in_year(game, 62 + luck.below(2)) }
  in_drought(with_channels(game, luck.below(11)))
}

// --- Gardens with orchards ---

// The winter of year 40, with all the works built and no well dug. Two Wells and Tamarisk have had
// their gifts since year 30, and every other palm has three offshoots.
pub fn rich_garden(silver: Int = 1000) -> Game {
  palms: List<(Str?, Nature)> = [
    ("Dusk Tear", plain(:female, 7)),
    ("First Gift", plain(:female, 4)),
    ("The Uncle", plain(:male, 4)),
    ("Plain Three", plain(:female, 3)),
    (none, plain(:female, 6)),
    ("Fair Four", plain(:female, 4)),
    ("Tough Five", Nature { ..plain(:female, 5), is_hardy: true }),
  ]
  var game = in_year(with_all_works(grown(palms.map(it => it.1), age: 12)), 30)
  for plot, palm in palms {
    if palm.0 is some(name) { game.play(:name(plot + 1, name)) }
  }

  for village in [Village.two_wells, :tamarisk] { game.play(:give(1, village)) }
  with_silver(with_harvests_of(in_year(game, 40), 900), silver)
}

// Red Finger went to Two Wells in year 2, and the garden has had none of her since.
pub fn without_red_finger(year: Year, silver: Int) -> Game {
  var game = Game(1)
  idle_until(edit game, 2)
  for move in [Move.give(7, :two_wells), :fell(7)] { game.play(move) }
  idle_until(edit game, year)
  with_silver(with_harvests_of(game, 900), silver)
}

// The winter of year 46. Four orchards have an offshoot to spare, and so has the one palm at home.
pub fn four_spares() -> Game {
  gifts: List<(Year, Village, Nature)> = [
    (2, :two_wells, plain(:female, 3)),
    (9, :salt_gate, plain(:male, 1)),
    (32, :long_market, Nature { ..plain(:female, 7), bounty: 5 }),
    (39, :tamarisk, plain(:female, 7)),
  ]
  var game = grown(gifts.map(it => it.2) + [plain(:female, 2)], age: 8)
  game.play(:name(5, "Homebody"))
  for plot, (year, village, _) in gifts {
    game = in_year(game, year)
    for move in [Move.name(plot + 1, "Of Year {year}"), :give(plot, village), :fell(plot)] {
      game.play(move)
    }
  }

  with_silver(with_harvests_of(in_year(game, 46), 900), 1000)
}

// The winter of year 54, with three orchards in every village, each with an offshoot to spare.
// Every name is as long as a name can be.
pub fn full_valley() -> Game {
  marvel = Nature { ..plain(:female, 7), bounty: 6, is_hardy: true }
  natures = List.filled(6, marvel) + List.filled(3, Nature { ..marvel, sex: :male })
  var game = with_silver(with_harvests_of(in_year(grown(natures, age: 12), 47), 900), 20_000)
  for plot in 0..9 { game.play(:name(plot + 1, "Mmmmmmmmmmmmmmm{plot}")) }
  for village in Village.all {
    for plot in 0..9 {
      if game.can_give(plot, village) { game.play(:give(plot, village)) }
      if game.can_found(plot, village) { game.play(:found(plot, village)) }
    }
  }

  in_year(game, 54)
}

// --- Games to save ---

// The second winter, with a gift made and a stone of the garden's own sown.
pub fn winter_game() -> Game {
  var game = Game(1)
  game.play(:begin_spring)
  make_rounds(edit game)
  game.play(:end_year)
  game.play(:give(7, :two_wells))
  game.play(:sow(0, game.seeds()[0]))
  game
}

// The spring after, with Old Honey dusted.
pub fn spring_game() -> Game {
  var game = winter_game()
  for move in [Move.begin_spring, :end_week, :gather(3), :dust(6, 0)] { game.play(move) }
  game
}

pub fn autumn_game() -> Game {
  var game = spring_game()
  make_rounds(edit game)
  game
}

// Two Wells has three orchards, the first, third and fourth, and Tamarisk the second and fifth. The
// second has sent an offshoot home.
pub fn valley_game() -> Game {
  var game = rich_garden()
  for move in [
    Move.found(0, :two_wells), :found(5, :two_wells), :found(6, :tamarisk), :send_home(1, 13),
  ] {
    game.play(move)
  }

  game
}

// --- Saves that earlier releases wrote ---

// The last release that saved in `:local` wrote this, in week 2 of the spring of year 30.
pub const year_30: Str = embed "../../../test/support/year-30.json"

// The last release that couldn't share out the water wrote this, with a well dug, an offshoot come
// home and four palms left dry.
pub const year_31: Str = embed "../../../test/support/year-31.json"

// The last release without orchards wrote this, in the winter of year 50.
pub const year_50: Str = embed "../../../test/support/year-50.json"
