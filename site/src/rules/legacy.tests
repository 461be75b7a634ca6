import ./game { Game, Refusal }
import ./playing { idle_until, play_well_until }
import ./seen { see }

fn fates(game: Game) -> List<Fate> { standings(see(game)).map(it => it.fate) }

test "Old Honey is fading from the start, and the rest can be copied" {
  game = Game(1)
  expect fates(game) == [Fate.fading, :thriving, :thriving]
  expect renown(see(game)) == Renown { shade: 5 + 2 + 3, harvests: 0 }
}

test "an offshoot casts no shade until it flowers, and a nameless palm never counts" {
  var game = Game(1)
  game.play(:transplant(7, 0))
  game.play(:fell(12))
  idle_until(edit game, 5)
  expect renown(see(game)).shade == 10
  game.play(:begin_spring)
  expect renown(see(game)).shade == 13
}

test "a village takes one offshoot, of the kind that it asked for" {
  var game = Game(1)
  expect game.play(:give(7, :two_wells)) fails Refusal.not_wanted
  idle_until(edit game, 2)
  expect game.play(:give(3, :two_wells)) fails Refusal.not_wanted
  expect game.play(:give(6, :two_wells)) fails Refusal.not_wanted
  game.play(:give(7, :two_wells))
  expect game.silver == 30 and game.grove.plots[7]?.offshoots == 1
  expect game.play(:give(7, :two_wells)) fails Refusal.not_wanted
}

test "a variety that was given away outlives the garden's palms, and spreads" {
  var game = Game(1)
  idle_until(edit game, 2)
  game.play(:give(7, :two_wells))
  game.play(:fell(7))
  idle_until(edit game, 15)
  expect standings(see(game))[2].in_valley == 2
  idle_until(edit game, 16)
  expect fates(game) == [Fate.lost, :fading, :spreading]
  expect standings(see(game)).map(it => it.shade) == [0, 2, 9]
  expect not game.chronicle.any(it => it.event == :lost(3))
}

test "a rank begins at its threshold" {
  expect [0, 79, 80, 999].map(rank_for) == [Rank.dust, :dust, :garden, :mother]
  expect [169, 170, 259, 260].map(rank_for) == [Rank.garden, :valley, :valley, :caravans]
  expect [349, 350].map(rank_for) == [Rank.caravans, :songs]
  expect [449, 450, 599, 600].map(rank_for) == [Rank.songs, :green, :green, :mother]
}

test "the three lifetimes add up to the whole game" {
  var game = Game(2)
  play_well_until(edit game, 64)
  works = Gardener.all.map(gardener => lifework(see(game), gardener))
  expect works.sum(it => it.earnings) == game.earnings.sum()
  expect works.sum(it => it.orchards_begun) == game.orchards.size
  expect works.sum(it => it.stones_sown) == game.grove.seedlings_sown - 5
  expect renown(see(game)).harvests == game.earnings.sum() / 100
}

test "a gardener who raised only a male found no new date" {
  var game = Game(1)
  game.play(:fell(1))
  idle_until(edit game, 6)
  expect game.book.entry(5).variety?.nature.sex == :male
    and lifework(see(game), :noura).finest is none
}
