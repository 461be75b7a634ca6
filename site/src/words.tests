import ./rules/game { Game }
import ./rules/grove { Plot }
import ./rules/legacy { Fate, standings }
import ./rules/playing { make_rounds }
import ./rules/seen { see }

const red_finger: Plot = 7

data Care { is_watered: Bool, is_cut: Bool }

fn next_season(edit game: Game) {
  match game.season {
    :winter => game.play(:begin_spring)
    :spring => make_rounds(edit game)
    else => game.play(:end_year)
  }
}

// Plays on, giving Red Finger water whenever that's possible, and tries to cut her each winter.
fn winters_with_a_cut(take game: Game) -> Int {
  var future = game, winters = 0
  while future.year < 10 {
    if future.season == :winter and future.grove.plots[red_finger] is not none {
      future.play(:water(red_finger, true))
      if future.grove.plots[red_finger]?.offshoots != 0 { winters += 1 }
    }

    next_season(edit future)
  }

  winters
}

fn expect_true_outlook(game: Game) {
  palm = see(game).plots[red_finger] else return
  winters = winters_with_a_cut(game)
  expected: Text = match (palm.offshoots, winters) {
    (0, 0) => "None, and no more will come"
    (0, _) => "None just now, more to come"
    (count, 0) => "{count}, but it’s too late to take any"
    (count, 1) if game.season == :winter => "{count} ready, this is the last winter"
    (count, 1) => "{count} ready, next winter is the last"
    (count, _) => "{count} ready, {winters} winters left"
  }

  expect offshoot_outlook(palm, game.season) == expected
  expect standings(see(game))[2].fate == if winters > 0 { Fate.thriving } else { Fate.fading }
}

test "what's said of a palm's offshoots comes true, in any season and after any care" (
  years: [Care; 8],
) {
  var game = Game(1)
  for plot in [1, 3, 6, 12] { game.play(:fell(plot)) }
  for care in years {
    palm = game.grove.plots[red_finger] else break
    game.play(:water(red_finger, care.is_watered))
    if care.is_cut and palm.offshoots > 0 {
      game.play(:transplant(red_finger, 0))
      game.play(:fell(0))
    }

    for _ in 0..3 {
      expect_true_outlook(game)
      next_season(edit game)
    }
  }
}
