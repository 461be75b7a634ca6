import random
import ./calendar { Year }
import ./game { Game, Planted, Refusal, disguised, garden_of, in_drought, unimproved_in, with_palm }
import ./nature { Nature, Sex }
import ./palm { offshoot_aged, with_thirst }
import ./playing { make_rounds }
import ./seen { SeenGame, SeenPalm, see }

// Plots are counted from 1 here, as they are on the page.

fn nature_of(sex: Sex, sweetness: Int, is_hardy: Bool = false) -> Nature {
  Nature { sex, sweetness, bounty: 4, timing: :middle, hue: :red, is_hardy }
}

fn grown(natures: [Nature]) -> Game {
  garden_of(List.filled_by(natures.size, plot => Planted { plot, age: 20, nature: natures[plot] }))
}

fn palm_in(game: Game, plot: Int) -> Palm { game.grove.plots[plot - 1] else panic("it's empty") }

pub fn thirsty(game: Game, plots: [Int], thirst: Int = 2) -> Game {
  var changed = copy game
  for plot in plots {
    changed = with_palm(changed, plot - 1, with_thirst(palm_in(game, plot), thirst))
  }

  changed
}

fn dry_plots(game: Game) -> List<Int> {
  game.grove.palms().filter(it => not it.1.is_watered).map(it => it.0 + 1)
}

fn dry_once_shared(game: Game) -> List<Int> {
  var shared = copy game
  shared.play(:share_water)
  dry_plots(shared)
}

// Eight grown palms that need 12 shares, in a drought that gives 7.
pub fn eight_palms(channels: Int = 0) -> Game {
  natures = [
    nature_of(:female, 7),
    nature_of(:male, 2),
    nature_of(:female, 5),
    nature_of(:female, 5),
    nature_of(:male, 4),
    nature_of(:female, 3, is_hardy: true),
    nature_of(:male, 3),
    nature_of(:female, 4),
  ]
  in_drought(grown(natures), channels)
}

// Four females that would die if left dry, and a male, in a drought that gives 6 shares.
pub fn four_dying() -> Game {
  natures = [3, 6, 4, 5].map(sweetness => nature_of(:female, sweetness)) + [nature_of(:male, 7)]
  thirsty(in_drought(grown(natures), 0), [1, 2, 3, 4])
}

// Four females with a thirst of 2, of whom the sweetest is this old, in a drought of 6 shares.
pub fn thirsty_with_an_elder(age: Int) -> Game {
  palms = List.filled_by(4, plot => {
    Planted { plot, age: if plot == 0 { age } else { 20 }, nature: nature_of(:female, 7 - plot) }
  })

  thirsty(in_drought(garden_of(palms), 0), [1, 2, 3, 4])
}

// Two sweet females, four poor ones with a thirst of 2, and two males.
pub fn poor_and_thirsty(year: Year) -> Game {
  females = [7, 7, 1, 1, 1, 1].map(sweetness => nature_of(:female, sweetness))
  garden = grown(females + [nature_of(:male, 3), nature_of(:male, 2)])
  thirsty(unimproved_in(garden, year), [3, 4, 5, 6])
}

test "two males come first, and a palm that doesn't fit is passed over for one that does" {
  game = eight_palms()
  expect (game.flow(), game.usual_flow(), game.grove.water_need()) == (7, 11, 12)
  expect dry_once_shared(game) == [2, 4, 8]
}

test "a palm that would die comes before the males, and one that's only thirsty doesn't" {
  expect dry_once_shared(thirsty(thirsty(eight_palms(), [8]), [4], thirst: 1)) == [2, 3, 4]
}

test "a male that would die counts among the two only if he's one of the two best" {
  expect dry_once_shared(thirsty(eight_palms(), [2])) == [4, 6, 8]
  expect dry_once_shared(thirsty(eight_palms(), [5])) == [2, 4, 8]
}

test "a planted offshoot is one of the two males from the year that he'd first flower" {
  garden = eight_palms(channels: 1)
  male = palm_in(garden, 5).known() else panic("he's grown")
  for (age, dry) in [(4, [4, 6, 8]), (6, [4, 6, 8]), (7, [2, 4, 8])] {
    game = with_palm(garden, 4, offshoot_aged(male, age))
    expect game.flow() == 7 and dry_once_shared(game) == dry
  }
}

test "when not all that would die can be saved, the sweetest are" {
  expect four_dying().flow() == 6 and dry_once_shared(four_dying()) == [1, 5]
}

test "a hidden seedling comes last in its group, whatever it is" (hidden: Nature) {
  adults = List.filled_by(3, i => Planted { plot: i + 2, age: 20, nature: nature_of(:female, 1) })
  seedlings = List.filled_by(2, plot => Planted { plot, age: 7, nature: hidden })
  palms = seedlings + adults
  expect dry_once_shared(in_drought(garden_of(palms), 0)) == [1, 2]
  expect dry_once_shared(in_drought(garden_of(palms), 2)) == [2]
  expect dry_once_shared(thirsty(in_drought(garden_of(palms), 0), [2])) == [5]
  expect dry_once_shared(thirsty(in_drought(garden_of(palms), 0), [1, 3, 4, 5])) == [1, 2]
}

test "the water is shared out only in winter, even in an empty garden" {
  var game = garden_of([])
  game.play(:share_water)
  expect game == garden_of([])
  game.play(:begin_spring)
  expect game.play(:share_water) fails Refusal.wrong_season
  make_rounds(edit game)
  expect game.play(:share_water) fails Refusal.wrong_season
}

// The sharing as the ticket tells it, from what the page is given.
fn dry_in_model(game: SeenGame) -> List<Int> {
  var best_first = List<(Plot, SeenPalm)>()
  for sweetness in reverse 1..=7 {
    best_first += game.palms().filter(it => it.1.variety?.nature.sweetness == sweetness)
  }

  best_first += game.palms().filter(it => it.1.variety is none)
  dying = best_first.filter(it => it.1.thirst == 2 and it.1.age != 41 and game.year != 63)
  var males = best_first.filter(it => it.1.variety?.nature.sex == :male and it.1.years_to_go == 0)
  males.truncate(2)
  var left = game.flow, served = Set<Plot>(), dry = List<Int>()
  for (plot, palm) in dying + males + best_first {
    if served.has(plot) { continue }
    served.add(plot)
    if palm.water_need <= left { left -= palm.water_need } else { dry.push(plot + 1) }
  }

  dry.sorted()
}

// Palms of any age and thirst, some of them dry, and some of them planted offshoots. It's the
// winter of a drought, or of one of the last two years.
pub fn random_garden(edit luck: random.Rng) -> Game {
  var planted = List<Planted>()
  for plot in 0..plot_count {
    nature = nature_of(Sex.all[luck.below(2)], 1 + luck.below(7), is_hardy: luck.below(4) == 0)
    age = match luck.below(6) {
      0..=1 => 6 + luck.below(3)
      2 => 40 + luck.below(2)
      else => luck.below(42)
    }

    if luck.below(5) > 0 { planted.push(Planted { plot, age, nature }) }
  }

  var game = garden_of(planted)
  for (plot, palm) in game.grove.palms() {
    if luck.below(5) == 0 and palm.known() is some(variety) {
      game = with_palm(game, plot, offshoot_aged(variety, 3 + luck.below(6)))
    }

    game = thirsty(game, [plot + 1], thirst: luck.below(3))
    game.play(:water(plot, luck.below(2) == 0))
  }

  if luck.below(3) == 0 { return unimproved_in(game, 62 + luck.below(2)) }
  in_drought(game, luck.below(11))
}

test "any garden is shared out as a plain model has it, and nothing else changes" (
  seed: Int,
  hidden: Nature,
) {
  var luck = random.new(seed)
  for _ in 0..20 {
    before = random_garden(edit luck)
    var game = copy before
    game.play(:share_water)
    expect dry_plots(game) == dry_in_model(see(before))
    expect see(before).is_water_shared == (game == before) and see(game).is_water_shared
    expect dry_once_shared(disguised(before, hidden)) == dry_plots(game)
    for (plot, palm) in before.grove.palms() { game.play(:water(plot, palm.is_watered)) }
    expect game == before
  }
}
