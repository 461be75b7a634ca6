import random
import ./game { Game }
import ./gardens { eight_palms, poor_and_thirsty, random_garden, thirsty }
import ./playing { idle_until, make_rounds }
import ./seen { see }

test "at the start there's only room to plant" {
  expect advise(see(Game(1))) == [Advice.room_to_plant]
}

test "a male left dry is missed at once" {
  var game = Game(1)
  game.play(:water(3, false))
  expect advise(see(game)) == [Advice.no_male, :could_be_watered(3)]
}

// The advice about dry palms, once those in these plots are left dry.
fn about_dry(garden: Game, plots: [Plot]) -> List<Advice> {
  var game = copy garden
  for plot in plots { game.play(:water(plot, false)) }
  advise(see(game)).filter(it => {
    it is :will_die_of_thirst(_) | :could_be_watered(_) | :several_could_be_watered(_)
  })
}

test "dry palms that could each be watered are counted, and a single one is named" {
  // Plots 0, 2 and 3 need two shares each, and plots 1 and 4 need one. The garden is five short.
  game = eight_palms()
  expect about_dry(game, [0, 2, 3]).is_empty()
  expect about_dry(game, [0, 2, 1, 4]) == [Advice.several_could_be_watered(2)]
  expect about_dry(game, [0, 2, 3, 1]) == [Advice.several_could_be_watered(4)]
  expect about_dry(eight_palms(channels: 2), [0, 2, 1]) == [Advice.could_be_watered(1)]
}

test "each dry palm that would die is named, and isn't counted with the others" {
  game = thirsty(eight_palms(channels: 10), [0, 1])
  warnings: List<Advice> = [:will_die_of_thirst(0), :will_die_of_thirst(1)]
  expect about_dry(game, [0, 1, 2]) == warnings + [Advice.could_be_watered(2)]
  expect about_dry(game, [0, 1, 2, 3]) == warnings + [Advice.several_could_be_watered(2)]
}

test "a dry palm whose thirst can't kill it is counted with the others" {
  expect about_dry(poor_and_thirsty(63), [2, 3, 4]) == [Advice.several_could_be_watered(3)]
}

// Whether the palm in this plot outlasts the year, with every other palm left dry.
fn outlasts_the_year(garden: Game, plot: Plot, is_watered: Bool) -> Bool {
  var game = copy garden
  for (other, _) in garden.grove.palms() { game.play(:water(other, is_watered and other == plot)) }
  game.play(:begin_spring)
  make_rounds(edit game)
  game.play(:end_year)
  game.grove.plots[plot] is not none
}

test "a dry palm is said to die just when playing the year shows that water would save it" (
  seed: Int,
) {
  var luck = random.new(seed)
  game = random_garden(edit luck)
  advice = advise(see(game))
  for (plot, palm) in game.grove.palms() {
    is_at_stake = outlasts_the_year(game, plot, true) and not outlasts_the_year(game, plot, false)
    expect advice.has(:will_die_of_thirst(plot)) == (is_at_stake and not palm.is_watered)
  }
}

test "the last winter for offshoots, and for a thirsty palm, are both pointed out" {
  var game = Game(1)
  game.play(:water(6, false))
  idle_until(edit game, 3)
  expect advise(see(game))
    == [Advice.will_die_of_thirst(6), :last_offshoots(3), :could_give(7, :two_wells)]
  idle_until(edit game, 4)
  expect game.grove.plots[6] is none and game.grove.plots[3]?.offshoots == 0
}

test "a drought is forecast the year before" (seed: Int) {
  var game = Game(seed), was_forecast = false
  for year in 1..=63 {
    idle_until(edit game, year)
    expect advise(see(game)).has(:drought) == was_forecast
    expect game.flow() == if was_forecast { game.usual_flow() * 2 / 3 } else { game.usual_flow() }
    was_forecast = advise(see(game)).has(:drought_next_year)
  }

  expect not was_forecast
}

test "a female that's said to close too early can't be given fruit, and any other can" {
  var warnings = 0
  for seed in 0..40 {
    var game = Game(seed)
    game.play(:fell(3))
    idle_until(edit game, 6)
    if game.grove.water_need() > game.flow() or advise(see(game)).has(:no_male) { continue }
    is_warned = advise(see(game)).has(:closes_too_early(1))
    game.play(:begin_spring)
    make_rounds(edit game)
    expect game.pickings.any(it => it.plot == 1) == not is_warned
    if is_warned { warnings += 1 }
  }

  expect warnings > 0
}

test "a village is announced as it begins to ask, and is offered the sweetest that it wants" {
  var game = Game(1)
  idle_until(edit game, 4)
  expect advise(see(game)).has(:could_give(7, :two_wells))
  game.play(:name(4, "Sweeter"))
  expect advise(see(game)).has(:could_give(1, :two_wells))
  for year in [15, 16, 17] {
    idle_until(edit game, year)
    expect advise(see(game)).has(:begins_to_ask(:tamarisk)) == (year == 16)
  }
}

test "males are said to be failing only when none is in his prime" {
  var game = Game(1)
  idle_until(edit game, 23)
  expect game.grove.plots[3]?.age == 35 and not advise(see(game)).has(:males_are_failing)
  game.play(:fell(12))
  expect advise(see(game)).has(:males_are_failing)
}
