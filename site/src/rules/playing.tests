// Ways for tests to play the game.
import ./game { Game, Move }
import ./grove { Plot, plot_count }
import ./names { suggest_name }
import ./nature { Nature, Sex }
import ./rounds { next_in_round }
import ./valley { Village }

// Lets the years go by without a single climb.
pub fn idle_until(edit game: Game, year: Int) {
  while game.year < year {
    for (plot, _) in game.grove.palms() {
      if game.grove.water_need() > game.flow() { game.play(:water(plot, false)) }
    }

    for move in [Move.begin_spring, :end_week, :end_week, :end_week, :end_week, :end_year] {
      game.play(move)
    }
  }
}

pub fn make_rounds(edit game: Game) {
  while game.season == :spring { game.play(next_in_round(game)) }
}

// Plays as a fair player might: it names what's good, fells what isn't, copies its best palms,
// sows its best stones, and gives and builds whatever it can.
pub fn play_well_until(edit game: Game, year: Int) {
  while game.year < year and game.season != :ended {
    work_the_winter(edit game)
    game.play(:begin_spring)
    for entry in copy game.book.entries {
      if entry.name is none and entry.variety is some(variety) and worth(variety.nature) >= 8 {
        game.play(:name(entry.number, suggest_name(game.book, variety)))
      }
    }

    make_rounds(edit game)
    game.play(:end_year)
  }
}

fn worth(nature: Nature) -> Int {
  nature.sweetness * 2 + (if nature.is_hardy { 2 } else { 0 }) + nature.bounty / 2
}

fn known(game: Game, sex: Sex) -> List<(Plot, Int)> {
  palms = game.grove.palms().filter_map(((plot, palm)) => {
    nature = (try palm.known()).nature
    if nature.sex == sex { (plot, worth(nature) - palm.age / 12) } else { none }
  })

  palms.sorted_by(it => -it.1)
}

fn attempt(edit game: Game, move: Move) {
  game.play(move) catch _ {}
}

fn work_the_winter(edit game: Game) {
  for (plot, _) in game.grove.palms() {
    for village in Village.all { attempt(edit game, :give(plot, village)) }
    game.play(:water(plot, true))
  }

  attempt(edit game, :build(:channel))
  if game.works.channels >= 5 { attempt(edit game, :build(:ladder)) }
  for (plot, _) in known(game, :male)[min(2, known(game, :male).size)..] { game.play(:fell(plot)) }
  plant(edit game)
  for (plot, _) in known(game, :female).reversed() {
    if game.grove.water_need() > game.usual_flow() { game.play(:fell(plot)) }
  }

  for (plot, _) in game.grove.palms().sorted_by(it => (it.1.thirst, it.1.age)) {
    if game.grove.water_need() > game.flow() { game.play(:water(plot, false)) }
  }
}

fn plant(edit game: Game) {
  for plot in 0..plot_count {
    if game.grove.water_need() >= game.usual_flow() { return }
    if game.year > 35 and known(game, :female).first() is some((best, _)) {
      attempt(edit game, :transplant(best, plot))
    }

    seed = game.seeds().max_by(it => it.sweetness_range().0 + it.sweetness_range().1) else :wild
    if game.year < 57 { attempt(edit game, :sow(plot, seed)) }
  }
}
