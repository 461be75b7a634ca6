import json
import random
import ./calendar { Gardener }
import ./game { Game, Move, Refusal }
import ./gardens { full_valley, plain, rich_garden, with_silver, without_red_finger }
import ./grove { GroveRefusal, Plot, plot_count }
import ./legacy { lifework, renown, standings }
import ./playing { idle_until, make_rounds, outcome, play_well_until }
import ./seen { see }

test "each village wants just what its wish says" {
  for (nature, expected) in [
    (plain(:female, 3), "two_wells"),
    (Nature { ..plain(:female, 4), bounty: 5 }, "two_wells tamarisk long_market"),
    (Nature { ..plain(:female, 5), is_hardy: true }, "two_wells tamarisk kiln_hill"),
    (plain(:female, 6), "two_wells tamarisk pilgrims_rest"),
    (plain(:female, 7), "two_wells tamarisk pilgrims_rest seven_domes"),
    (Nature { ..plain(:male, 7), bounty: 6, is_hardy: true }, "salt_gate"),
  ] {
    expect Village.all.filter(it => it.wants(nature)).map(it => it.name).join(" ") == expected
  }
}

test "each village asks later than the last, and pays more" {
  expect Village.all.map(it => it.asks_from) == [2, 9, 16, 24, 31, 39, 47]
  expect Village.all.map(it => Int(it.reward)) == [30, 60, 100, 160, 220, 300, 400]
}

// These are the plots of `rich_garden`. Each palm is a variety of its own, numbered from 1.
const dusk_tear: Plot = 0
const first_gift: Plot = 1
const male: Plot = 2
const sweetness_3: Plot = 3
const nameless: Plot = 4
const sweetness_4: Plot = 5
const hardy: Plot = 6

fn expect_refused(game: Game, move: Move, reason: Refusal) {
  var tried = copy game
  refusal = outcome(edit tried, move)
  expect (move, refusal) == (move, "{reason}") and tried == game
}

test "an orchard costs an offshoot and a well, and each well more than the last" {
  var game = rich_garden()
  before = renown(see(game)).total()
  expect well_price(game.orchards) == 200
  for (village, expected) in [
    (Village.tamarisk, (800, 2, 7, 300)),
    (Village.two_wells, (500, 1, 14, 400)),
  ] {
    game.play(:found(dusk_tear, village))
    offshoots = game.grove.plots[dusk_tear]?.offshoots else panic("she's gone")
    gain = renown(see(game)).total() - before
    expect (game.silver, offshoots, gain, well_price(game.orchards)) == expected
  }

  expect Gardener.all.map(it => lifework(see(game), it).orchards_begun) == [0, 4, 0]
}

test "an orchard grows and casts shade from its own year" {
  var game = rich_garden()
  for move in [Move.found(dusk_tear, :tamarisk), :fell(dusk_tear)] { game.play(move) }
  for (year, palms, shade) in [(40, 1, 7), (46, 1, 7), (47, 2, 14), (63, 4, 28)] {
    idle_until(edit game, year)
    standing = standings(see(game))[0]
    expect (standing.in_valley, standing.shade) == (palms, shade)
  }
}

test "a village takes only a named variety that meets its wish, and is new to it" {
  var game = rich_garden()
  game.play(:found(dusk_tear, :tamarisk))
  for plot in [dusk_tear, first_gift, male, sweetness_3, nameless, 13] {
    expect_refused(game, :found(plot, :tamarisk), :not_wanted)
  }

  for plot in [7, 8, 9] { game.play(:transplant(sweetness_4, plot)) }
  for plot in [sweetness_4, 7] { expect_refused(game, :found(plot, :tamarisk), :not_wanted) }
}

test "a well takes its whole price, and a village has no room for a fourth orchard" {
  var game = rich_garden()
  game.play(:found(dusk_tear, :tamarisk))
  expect_refused(with_silver(game, 299), :found(sweetness_4, :tamarisk), :too_little_silver)
  game = with_silver(game, 300)
  game.play(:found(sweetness_4, :tamarisk))
  expect game.silver == 0
  expect_refused(with_silver(game, 30_000), :found(hardy, :tamarisk), :not_wanted)
}

test "a village's first orchard is its gift, which needs no well and is paid for once" {
  var game = rich_garden()
  game.play(:found(dusk_tear, :tamarisk))
  expect_refused(game, :found(hardy, :kiln_hill), :not_wanted)
  expect_refused(game, :give(hardy, :tamarisk), :not_wanted)
  game.play(:give(hardy, :kiln_hill))
  expect game.silver == 800 + 160 and well_price(game.orchards) == 300
}

test "nothing is founded in spring or autumn" {
  var game = rich_garden()
  game.play(:begin_spring)
  expect_refused(game, :found(dusk_tear, :tamarisk), :wrong_season)
  make_rounds(edit game)
  expect_refused(game, :found(dusk_tear, :tamarisk), :wrong_season)
}

test "an orchard has one offshoot to spare for six winters of every seven, and never two" {
  var barren = List<Int>()
  for year in 2..=63 {
    var game = without_red_finger(year, 200)
    if outcome(edit game, :send_home(0, 4)) != "done" { barren.push(year) }
    expect_refused(game, :send_home(0, 5), :none_to_spare)
  }

  expect barren == [2, 3, 4, 5, 6, 7, 8, 15, 22, 29, 36, 43, 50, 57]
}

test "an offshoot comes home for its price, and costs the orchard nothing" {
  expect_refused(without_red_finger(21, 59), :send_home(0, 4), :too_little_silver)
  for (silver, left) in [(60, 0), (200, 140)] {
    var game = without_red_finger(21, silver)
    before = renown(see(game))
    game.play(:send_home(0, 4))
    expect game.silver == left and renown(see(game)) == before
    expect game.grove.plots[4] is some(palm)
      and palm.age == 3
      and palm.known() == Game(1).grove.plots[7]?.known()
    expect standings(see(game))[2].in_valley == 3
  }
}

test "felling an offshoot that came home doesn't bring another before its time" {
  var game = without_red_finger(21, 200)
  for move in [Move.send_home(0, 4), :fell(4)] { game.play(move) }
  for year in [21, 22] {
    idle_until(edit game, year)
    expect_refused(game, :send_home(0, 5), :none_to_spare)
  }

  idle_until(edit game, 23)
  game.play(:send_home(0, 5))
  expect not game.chronicle.any(it => it.event == :lost(3))
}

test "an offshoot that came home flowers and sprouts like any other" {
  var game = without_red_finger(21, 200)
  game.play(:send_home(0, 4))
  idle_until(edit game, 25)
  expect game.grove.plots[4]?.times_flowered == 0 and game.grove.plots[4]?.offshoots == 0
  idle_until(edit game, 26)
  expect game.grove.plots[4]?.times_flowered == 1 and game.grove.plots[4]?.offshoots == 1
}

test "an offshoot comes home only in winter, to an empty plot, from an orchard that's there" {
  var game = without_red_finger(20, 200)
  for index in [-1, 1, Int.min_value()] {
    expect_refused(game, :send_home(index, 4), :none_to_spare)
  }

  expect game.play(:send_home(0, 3)) fails GroveRefusal.plot_taken
  expect game == without_red_finger(20, 200)
  game.play(:begin_spring)
  expect_refused(game, :send_home(0, 4), :wrong_season)
}

test "a variety isn't lost while it grows in a village's second orchard" {
  var game = rich_garden()
  for move in [Move.found(dusk_tear, :tamarisk), :fell(dusk_tear)] { game.play(move) }
  expect standings(see(game))[0].fate == :spreading
  expect not game.chronicle.any(it => it.event == :lost(1))
}

test "the valley is full with 21 orchards, whose 14 wells cost from 200 to 1,500" {
  game = full_valley()
  expect game.orchards.size == 21 and game.orchards.all(it => it.has_spare(54))
  expect game.silver == 20_000 + 1270 - 14 * (200 + 1500) / 2
}

// An orchard as README.md tells it, followed a winter at a time.
data Model { variety: Variety, age: Int = 0, winters_left: Int = 0 }

fn Model.grow(edit self) {
  @age += 1
  @winters_left = if @age % 7 == 0 { 6 } else { max(0, @winters_left - 1) }
}

test "in a game that spreads its varieties, just the offshoots that a model has come home" (
  seed: Int,
) {
  set_time_limit(2m)
  var luck = random.new(seed), game = Game(seed), models = List<Model>()
  while game.season != :ended {
    for plot in 0..plot_count {
      for village in Village.all {
        game.play(:found(plot, village)) catch _ {}
      }
    }

    for index, edit model in models {
      if luck.below(4) > 0 { continue }
      plot: Plot = luck.below(plot_count)
      can_come = model.winters_left > 0
        and game.grove.plots[plot] is none
        and game.silver >= 20 * model.variety.nature.sweetness
      expect (outcome(edit game, :send_home(index, plot)) == "done") == can_come
      if not can_come { continue }
      expect game.grove.plots[plot]?.known() == model.variety
      model.winters_left = 0
    }

    play_well_until(edit game, game.year + 1)
    for orchard in game.orchards[models.size..] { models.push(Model { variety: orchard.variety }) }
    for edit model in models { model.grow() }
  }

  expect json.try_decode<Game>(json.encode(game)) == game
}
