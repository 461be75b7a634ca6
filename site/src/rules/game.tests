import ./book { NameRefusal }
import ./grove { GroveRefusal }
import ./nature { Sex, Timing }
import ./playing { idle_until }
import ./seen { see }

// These are the plots of the palms that Noura inherits.
const honey: Plot = 6
const watchman: Plot = 3
const red_finger: Plot = 7

fn after(moves: [Move], seed: Int = 1) -> Game {
  var game = Game(seed)
  for move in moves { game.play(move) }
  game
}

// Gives pollen to both of the old females, which earns 4 baskets at 6 and 4 at 3.
fn tend_for_a_year(edit game: Game) {
  for move in [Move.begin_spring, :end_week, :gather(watchman), :dust(honey, 0), :end_week] {
    game.play(move)
  }

  for move in [Move.dust(red_finger, 0), :end_week, :end_week, :end_year] { game.play(move) }
}

test "a tended year earns silver, and leaves stones to sow" {
  var game = Game(1)
  expect game.seeds() == [Seed.wild, Seed.caravan]
  tend_for_a_year(edit game)
  expect (game.year, game.silver, game.earnings) == (2, 36, [36])
  expect game.stones.map(it => (it.cross.mother.number, it.cross.father.number)) == [(1, 2), (3, 2)]
}

test "a spring with no climbing sets no fruit" {
  game = after([:begin_spring, :end_week, :end_week, :end_week, :end_week])
  expect game.season == :autumn and game.pickings.is_empty() and game.silver == 0
}

test "pollen can't be carried before a bloom opens, after it closes, or twice" {
  var game = after([:begin_spring])
  expect game.play(:gather(watchman)) fails GroveRefusal.not_open
  game.play(:end_week)
  expect game.play(:dust(honey, 0)) fails Refusal.no_pollen
  game.play(:gather(watchman))
  expect game.play(:gather(watchman)) fails GroveRefusal.not_open
  expect game.play(:dust(red_finger, 0)) fails GroveRefusal.not_open
  game.play(:end_week)
  game.play(:end_week)
  expect game.play(:dust(honey, 0)) fails GroveRefusal.not_open
  game.play(:dust(red_finger, 0))
  expect game.play(:dust(red_finger, 0)) fails GroveRefusal.not_open
}

test "climbs and pinches run out" {
  var game = after([:begin_spring, :end_week, :gather(watchman)])
  expect game.climbs_left() == 2 and game.pouches[0].pinches == 4
  var tired = Game { ..game, climbs_made: 3 }
  expect tired.play(:dust(honey, 0)) fails Refusal.no_climbs_left
  game.pouches[0].pinches = 0
  expect game.play(:dust(honey, 0)) fails Refusal.no_pollen
}

test "spring waits until the water goes round" {
  var game = after([:sow(0, :wild), :sow(2, :wild), :sow(4, :wild)])
  expect (game.grove.water_need(), game.flow()) == (10, 9)
  expect game.play(:begin_spring) fails Refusal.too_little_water
  game.play(:water(4, false))
  game.play(:begin_spring)
  expect game.play(:water(4, true)) fails Refusal.wrong_season
}

test "silver buys water and foreign stones" {
  var game = Game(1)
  expect game.play(:build(:channel)) fails Refusal.too_little_silver
  expect game.play(:sow(0, :caravan)) fails Refusal.too_little_silver
  tend_for_a_year(edit game)
  tend_for_a_year(edit game)
  game.play(:build(:channel))
  game.play(:sow(0, :caravan))
  expect (game.silver, game.flow()) == (72 - 30 - 25, 10)
}

test "stones keep for seven winters" {
  var game = Game(1)
  tend_for_a_year(edit game)
  seed = game.seeds()[0]
  for (year, is_kept) in [(8, true), (9, false)] {
    idle_until(edit game, year)
    expect game.seeds().has(seed) == is_kept
  }

  expect game.play(:sow(0, seed)) fails Refusal.no_such_seed
}

fn years_of(game: Game, event: Event) -> List<Int> {
  game.chronicle.filter(it => it.event == event).map(it => it.year)
}

test "the book learns of a seedling in the spring that it flowers" {
  var game = after([:sow(0, :wild)])
  idle_until(edit game, 3)
  expect game.book.entry(4).variety is none
  expect game.play(:name(4, "Hope")) fails NameRefusal.not_flowered
  game.play(:begin_spring)
  expect game.book.entry(4).variety?.nature.sex == :female and years_of(game, :flowered(4)) == [3]
  expect game.book.title(4) == "No. 4" and game.book.entry(6).seed == some(Seed.wild)
  game.play(:name(4, "  Hope "))
  expect game.book.title(4) == "Hope"
}

test "a name can't be blank, long or another's" {
  var game = Game(1)
  expect game.play(:name(1, " ")) fails NameRefusal.blank
  expect game.play(:name(1, "é".repeat(17))) fails NameRefusal.too_long
  expect game.play(:name(1, "red FINGER ")) fails NameRefusal.taken
  expect game.play(:name(99, "Nobody")) fails NameRefusal.not_flowered
  expect game.play(:name(Int.min_value(), "Nobody")) fails NameRefusal.not_flowered
  game.play(:name(1, "OLD HONEY"))
  game.play(:name(1, "é".repeat(16)))
}

test "a name can't be the title that a seedling will get, or pass for another's" {
  var game = Game(1)
  for name in ["No. 4", "Seedling 6"] {
    expect game.play(:name(3, name)) fails NameRefusal.reserved
  }

  expect game.play(:name(3, "Old  Honey")) fails NameRefusal.taken
  game.play(:name(1, "Caf\u{e9}"))
  expect game.play(:name(3, "Cafe\u{301}")) fails NameRefusal.taken
  expect game.play(:name(3, "\u{200b}")) fails NameRefusal.blank
}

test "a variety is lost with its last palm, and not before" {
  var game = after([:transplant(red_finger, 0), :fell(red_finger)])
  expect years_of(game, :lost(3)).is_empty()
  game.play(:fell(0))
  game.play(:fell(1))
  expect years_of(game, :lost(3)) == [1] and years_of(game, :lost(4)).is_empty()
  idle_until(edit game, 13)
  expect years_of(game, :fell_of_age(1)) == [12] and years_of(game, :lost(1)) == [12]
}

test "two palms that die together lose their variety once" {
  var game = after([:transplant(red_finger, 0), :water(0, false), :water(red_finger, false)])
  idle_until(edit game, 5)
  expect years_of(game, :died_of_thirst(3)) == [4, 4] and years_of(game, :lost(3)) == [4]
}

test "a gift of one variety doesn't save another from being lost" {
  var game = Game(1)
  idle_until(edit game, 2)
  for move in [Move.give(red_finger, :two_wells), :fell(red_finger), :fell(honey)] {
    game.play(move)
  }

  expect years_of(game, :lost(1)) == [2] and years_of(game, :lost(3)).is_empty()
}

test "a cross that's picked again is offered once, and keeps from the later harvest" {
  var game = Game(1)
  for _ in 0..2 { tend_for_a_year(edit game) }
  expect game.stones.map(it => (it.cross.mother.number, it.year)) == [(1, 2), (3, 2)]
}

test "the next stone is the same, wherever and whenever it's sown" (seed: Int, plot: Plot) {
  var early = Game(seed), late = Game(seed)
  early.play(:sow(0, :wild))
  idle_until(edit late, 2)
  if late.grove.plots[plot] is not none { late.play(:fell(plot)) }
  late.play(:sow(plot, :wild))
  expect json.encode(late.grove.plots[plot]) == json.encode(early.grove.plots[0])
}

test "every garden's third spring brings an early female" (seed: Int) {
  var game = Game(seed)
  idle_until(edit game, 3)
  game.play(:begin_spring)
  expect see(game).newcomers() == [4]
  expect game.book.entry(4).variety is some(found)
    and (found.nature.sex, found.nature.timing) == (Sex.female, Timing.early)
}

// A Game's fields can be set only here, so gardens.tests makes its gardens through this.
pub fn altered_game(
  game: Game,
  seed: Int? = none,
  grove: Grove? = none,
  book: Book? = none,
  date: (Year, Season, Week)? = none,
  stones: List<SavedStones>? = none,
  works: Works? = none,
  silver: Int? = none,
  earnings: List<Int>? = none,
) -> Game {
  (year, season, week) = date else (game.year, game.season, game.week)
  Game {
    ..game,
    seed: seed else game.seed,
    grove: grove else game.grove,
    book: book else game.book,
    year,
    season,
    week,
    stones: stones else game.stones,
    works: works else game.works,
    silver: silver else game.silver,
    earnings: earnings else game.earnings,
  }
}
