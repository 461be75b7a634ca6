// Ways for tests to play the game.
import random { Rng }
import ./game { Game, Move }
import ./grove { Plot, plot_count }
import ./names { suggest_name }
import ./nature { Nature, Sex }
import ./palm { Palm }
import ./rounds { next_in_round }
import ./seen { see }
import ./valley { Village }

// Takes one palm through this many years, outside any game.
pub fn live(edit palm: Palm, years: Int) {
  for year in 0..years {
    palm.begin_spring(year)
    palm.end_year()
  }
}

// Lets the years go by without a single climb.
pub fn idle_until(edit game: Game, year: Int) {
  while game.year < year {
    for (plot, _) in game.grove.palms() {
      if game.grove.water_need() > game.flow() { game.play(:water(plot, false)) }
    }

    for move in [Move.begin_spring, :end_week, :end_week, :end_week, :end_week, :end_year] {
      game.play(move)
    }
  }
}

pub fn make_rounds(edit game: Game) {
  while game.season == :spring { game.play(next_in_round(see(game))) }
}

// Tries a move, and gives the reason for its refusal, or else "done".
pub fn outcome(edit game: Game, move: Move) -> Text {
  game.play(move) catch refusal { return "{refusal}" }
  "done"
}

// Any move at all, allowed or not, though most often one that suits the season.
pub fn careless_move(game: Game, edit luck: Rng) -> Move {
  plot: Plot = luck.below(plot_count)
  other: Plot = luck.below(plot_count)
  seeds = game.seeds()
  if game.season == :spring and luck.below(2) == 0 { return next_in_round(see(game)) }
  match luck.below(25) {
    0..=1 => :sow(plot, seeds[luck.below(seeds.size)])
    2..=3 => :transplant(plot, other)
    4 => if game.grove.water_need() > game.flow() { :fell(plot) } else { :build(:channel) }
    5..=8 => :water(plot, game.grove.water_need() < game.flow())
    9..=10 => :give(plot, Village.all[luck.below(Village.all.size)])
    11 => :build(:ladder)
    12 => :name(game.grove.plots[plot]?.number() else 0, "Palm {luck.below(30)}")
    13 => :gather(plot)
    14 => :dust(plot, luck.below(3))
    15..=16 => :begin_spring
    17 => :end_week
    18..=19 => :found(plot, Village.all[luck.below(Village.all.size)])
    20..=21 => :send_home(luck.below(game.orchards.size + 1), plot)
    22 => :share_water
    else => :end_year
  }
}

// Plays as a fair player might: it names what's good, fells what isn't, copies its best palms,
// sows its best stones, and gives and builds whatever it can.
pub fn play_well_until(edit game: Game, year: Int) {
  while game.year < year and game.season != :ended {
    work_the_winter(edit game)
    game.play(:begin_spring)
    for entry in copy game.book.entries {
      if entry.name is none and entry.variety is some(variety) and worth(variety.nature) >= 8 {
        game.play(:name(entry.number, suggest_name(game.book, variety)))
      }
    }

    make_rounds(edit game)
    game.play(:end_year)
  }
}

fn worth(nature: Nature) -> Int {
  nature.sweetness * 2 + (if nature.is_hardy { 2 } else { 0 }) + nature.bounty / 2
}

fn known(game: Game, sex: Sex) -> List<(Plot, Int)> {
  palms = game.grove.palms().filter_map(((plot, palm)) => {
    nature = (try palm.known()).nature
    if nature.sex == sex { (plot, worth(nature) - palm.age / 12) } else { none }
  })

  palms.sorted_by(it => -it.1)
}

fn attempt(edit game: Game, move: Move) {
  game.play(move) catch _ {}
}

fn work_the_winter(edit game: Game) {
  for (plot, _) in game.grove.palms() {
    for village in Village.all { attempt(edit game, :give(plot, village)) }
    game.play(:water(plot, true))
  }

  attempt(edit game, :build(:channel))
  if game.works.channels >= 5 { attempt(edit game, :build(:ladder)) }
  for (plot, _) in known(game, :male)[min(2, known(game, :male).size)..] { game.play(:fell(plot)) }
  plant(edit game)
  for (plot, _) in known(game, :female).reversed() {
    if game.grove.water_need() > game.usual_flow() { game.play(:fell(plot)) }
  }

  for (plot, _) in game.grove.palms().sorted_by(it => (it.1.thirst, it.1.age)) {
    if game.grove.water_need() > game.flow() { game.play(:water(plot, false)) }
  }
}

fn plant(edit game: Game) {
  for plot in 0..plot_count {
    if game.grove.water_need() >= game.usual_flow() { return }
    if game.year > 35 and known(game, :female).first() is some((best, _)) {
      attempt(edit game, :transplant(best, plot))
    }

    seed = game.seeds().max_by(it => it.sweetness_range().0 + it.sweetness_range().1) else :wild
    if game.year < 57 { attempt(edit game, :sow(plot, seed)) }
  }
}
