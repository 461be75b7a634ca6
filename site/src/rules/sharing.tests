import random
import ./game { Game, Refusal }
import ./gardens {
  Planted, disguised, eight_palms, four_at_stake, garden_of, in_drought, offshoot_aged, plain,
  random_garden, thirsty, with_channels, with_palm,
}
import ./nature { Nature }
import ./playing { make_rounds }
import ./seen { SeenGame, SeenPalm, see }

fn dry_plots(game: Game) -> List<Plot> {
  game.grove.palms().filter(it => not it.1.is_watered).map(it => it.0)
}

fn dry_once_shared(game: Game) -> List<Plot> {
  var shared = copy game
  shared.play(:share_water)
  dry_plots(shared)
}

test "two males come first, and a palm that doesn't fit is passed over for one that does" {
  game = eight_palms()
  expect (game.flow(), game.usual_flow(), game.grove.water_need()) == (7, 11, 12)
  expect dry_once_shared(game) == [1, 3, 7]
}

test "a palm that would die comes before the males, and one that's only thirsty doesn't" {
  expect dry_once_shared(thirsty(thirsty(eight_palms(), [7]), [3], thirst: 1)) == [1, 2, 3]
}

test "a male that would die counts among the two only if he's one of the two best" {
  expect dry_once_shared(thirsty(eight_palms(), [1])) == [3, 5, 7]
  expect dry_once_shared(thirsty(eight_palms(), [4])) == [1, 3, 7]
}

test "a planted offshoot is one of the two males from the year that he'd first flower" {
  garden = eight_palms(channels: 1)
  male = garden.grove.plots[4]?.known() else panic("he's grown")
  for (age, dry) in [(4, [3, 5, 7]), (6, [3, 5, 7]), (7, [1, 3, 7])] {
    game = with_palm(garden, 4, offshoot_aged(male, age))
    expect game.flow() == 7 and dry_once_shared(game) == dry
  }
}

test "when not all that would die can be saved, the sweetest are" {
  expect four_at_stake().flow() == 6 and dry_once_shared(four_at_stake()) == [0, 4]
}

test "a hidden seedling comes last in its group, whatever it is" (hidden: Nature) {
  adults = List.filled_by(3, i => Planted { plot: i + 2, age: 20, nature: plain(:female, 1) })
  seedlings = List.filled_by(2, plot => Planted { plot, age: 7, nature: hidden })
  garden = in_drought(garden_of(seedlings + adults))
  expect dry_once_shared(garden) == [0, 1]
  expect dry_once_shared(with_channels(garden, 2)) == [1]
  expect dry_once_shared(thirsty(garden, [1])) == [4]
  expect dry_once_shared(thirsty(garden, [0, 2, 3, 4])) == [0, 1]
}

test "the water is shared out only in winter, even in an empty garden" {
  var game = garden_of([])
  game.play(:share_water)
  expect game == garden_of([])
  game.play(:begin_spring)
  expect game.play(:share_water) fails Refusal.wrong_season
  make_rounds(edit game)
  expect game.play(:share_water) fails Refusal.wrong_season
}

// The sharing as README.md tells it, from what the page is given.
fn dry_in_model(game: SeenGame) -> List<Plot> {
  var best_first = List<(Plot, SeenPalm)>()
  for sweetness in reverse 1..=7 {
    best_first += game.palms().filter(it => it.1.variety?.nature.sweetness == sweetness)
  }

  best_first += game.palms().filter(it => it.1.variety is none)
  at_stake = best_first.filter(it => it.1.thirst == 2 and it.1.age != 41 and game.year != 63)
  var males = best_first.filter(it => it.1.variety?.nature.sex == :male and it.1.years_to_go == 0)
  males.truncate(2)
  var left = game.flow, served = Set<Plot>(), dry = List<Plot>()
  for (plot, palm) in at_stake + males + best_first {
    if served.has(plot) { continue }
    served.add(plot)
    if palm.water_need <= left { left -= palm.water_need } else { dry.push(plot) }
  }

  dry.sorted()
}

test "any garden is shared out as a plain model has it, and nothing else changes" (
  seed: Int,
  hidden: Nature,
) {
  var luck = random.new(seed)
  for _ in 0..20 {
    before = random_garden(edit luck)
    var game = copy before
    game.play(:share_water)
    expect dry_plots(game) == dry_in_model(see(before))
    expect see(before).is_water_shared == (game == before) and see(game).is_water_shared
    expect dry_once_shared(disguised(before, hidden)) == dry_plots(game)
    for (plot, palm) in before.grove.palms() { game.play(:water(plot, palm.is_watered)) }
    expect game == before
  }
}
