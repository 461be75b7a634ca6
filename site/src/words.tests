import ./rules/game { Game }
import ./rules/gardens { with_lone_palm }
import ./rules/grove { Plot }
import ./rules/legacy { Fate, standings }
import ./rules/playing { make_rounds }
import ./rules/seen { see }

const red_finger: Plot = 7

data Care { is_watered: Bool, is_cut: Bool }

fn next_season(edit game: Game) {
  match game.season {
    :winter => game.play(:begin_spring)
    :spring => make_rounds(edit game)
    else => game.play(:end_year)
  }
}

// Plays on, giving the palm water whenever that's possible, and tries to cut it each winter.
fn winters_with_a_cut(take game: Game, plot: Plot) -> Int {
  var future = game, winters = 0
  while future.season != :ended and future.grove.plots[plot]?.is_young() == true {
    if future.season == :winter {
      future.play(:water(plot, true))
      if future.grove.plots[plot]?.offshoots != 0 { winters += 1 }
    }

    next_season(edit future)
  }

  winters
}

fn expect_true_outlook(game: Game, plot: Plot) {
  palm = see(game).plots[plot] else return
  winters = winters_with_a_cut(game, plot)
  expected: Text = match (palm.offshoots, winters) {
    (0, 0) => "None, and no more will come"
    (0, _) => "None just now, more to come"
    (count, 0) => "{count}, but it’s too late to take any"
    (count, 1) if game.season == :winter => "{count} ready, this is the last winter"
    (count, 1) => "{count} ready, next winter is the last"
    (count, _) => "{count} ready, {winters} winters left"
  }

  expect offshoot_outlook(palm, game.season) == expected
}

// The game in each season of these years, for as long as it lasts and the palm stands.
fn tended(take start: Game, plot: Plot, years: [Care]) -> List<Game> {
  var game = start, moments = List<Game>()
  for care in years {
    palm = game.grove.plots[plot] else break
    game.play(:water(plot, care.is_watered))
    if care.is_cut and palm.offshoots > 0 {
      game.play(:transplant(plot, 13))
      game.play(:fell(13))
    }

    for _ in 0..3 {
      moments.push(game)
      next_season(edit game)
    }

    if game.season == :ended { return moments + [game] }
  }

  moments
}

test "what's said of a palm's offshoots comes true, in any season and after any care" (
  years: [Care; 8],
) {
  var start = Game(1)
  for plot in [1, 3, 6, 12] { start.play(:fell(plot)) }
  for game in tended(start, red_finger, years) {
    expect_true_outlook(game, red_finger)
    can_be_copied = winters_with_a_cut(game, red_finger) > 0
    expect standings(see(game))[2].fate == if can_be_copied { Fate.thriving } else { Fate.fading }
  }
}

type YoungAge = Int where 8 <= it <= 16
type LateYear = Int where 55 <= it <= 63

test "it comes true as the game ends too, though a variety's fate is as in any other year" (
  age: YoungAge,
  year: LateYear,
  years: [Care; 9],
) {
  (late, early) = (named_palm(age, year), named_palm(age, 1))
  early_moments = tended(early, 0, years)
  for i, game in tended(late, 0, years) {
    expect_true_outlook(game, 0)
    if game.season == :ended { continue }
    expect standings(see(game))[0].fate == standings(see(early_moments[i]))[0].fate
  }
}

fn named_palm(age: Int, year: Int) -> Game {
  var game = with_lone_palm(age, year)
  game.play(:name(1, "Last Light"))
  game
}
