// A save is read only if its parts agree with each other.
import json { Tree }
import random
import ./game { Game, Move }
import ./playing { careless_move, make_rounds, play_well_until }
import ./valley { rich_garden }

// The second winter, with a gift made and a stone of the garden's own sown.
pub fn winter_game() -> Game {
  var game = Game(1)
  game.play(:begin_spring)
  make_rounds(edit game)
  game.play(:end_year)
  game.play(:give(7, :two_wells))
  game.play(:sow(0, game.seeds()[0]))
  game
}

// The spring after, with Old Honey dusted.
pub fn spring_game() -> Game {
  var game = winter_game()
  for move in [Move.begin_spring, :end_week, :gather(3), :dust(6, 0)] { game.play(move) }
  game
}

fn replace_at(edit tree: Tree, path: [Str], value: Str) {
  step = path.first() else {
    tree = Tree.read_json(value) else panic("that isn't JSON")
    return
  }

  if edit tree is :list(items) {
    replace_at(edit items[step.to_int() else panic("a list needs a position")], path[1..], value)
  } else {
    var part = tree.get(step) else Tree.null
    replace_at(edit part, path[1..], value)
    if not tree.put(step, part) { panic("the save has no such part") }
  }
}

// Reads a save back, once the value at a path such as "gifts.0.year" has been replaced.
fn read_with(game: Game, path: Str, value: Str) -> Game? {
  var save = json.parse(json.encode(game)).tree()
  replace_at(edit save, path.split('.').list(), value)
  json.try_decode<Game>(save.json())
}

fn expect_refused(game: Game, changes: [(Str, Str)]) {
  for (path, value) in changes {
    expect (path, read_with(game, path, value) is none) == (path, true)
  }
}

const honey =
  `{"number":1,"nature":{"sex":"female","sweetness":5,"bounty":4,"timing":"middle","hue":"gold"}}`

test "a save is refused if its records disagree with its garden" {
  game = spring_game()
  expect read_with(game, "book.entries.0.variety", honey) == game
  expect_refused(game, [
    ("book.entries", "[]"),
    ("book.entries.0.number", "2"),
    ("book.entries.0.variety", "null"),
    ("book.entries.0.variety.nature.sweetness", "7"),
    ("book.entries.5.variety", honey.replace(`"number":1`, `"number":6`)),
    ("book.entries.5.name", `"Too Soon"`),
    ("grove.seedlings_sown", "7"),
    ("grove.plots.0.variety.number", "0"),
    ("gifts.0.variety.nature.sweetness", "7"),
    ("gifts.0.village", `"salt_gate"`),
    ("gifts.0.year", "3"),
    ("chronicle.0.event", `{"felled":7}`),
    ("chronicle.0.event", `{"flowered":6}`),
  ])
}

// Two Wells has three orchards, the first, third and fourth, and Tamarisk the second and fifth. The
// second has sent an offshoot home.
pub fn valley_game() -> Game {
  var game = rich_garden()
  for move in [
    Move.found(0, :two_wells), :found(5, :two_wells), :found(6, :tamarisk), :send_home(1, 13),
  ] {
    game.play(move)
  }

  game
}

test "a save is refused if a village has an orchard that it wouldn't have taken" {
  game = valley_game()
  its_gift = json.parse(json.encode(game)).at("gifts").item(1).at("variety").json()
  expect read_with(game, "gifts.0.sent_home", "37") is not none
  expect read_with(game, "gifts.3.village", `"tamarisk"`) is not none
  expect_refused(game, [
    ("gifts.4.village", `"two_wells"`),
    ("gifts.4.village", `"kiln_hill"`),
    ("gifts.4.variety", its_gift),
    ("gifts.4.is_gift", "true"),
    ("gifts.0.is_gift", "false"),
    ("gifts.4.year", "41"),
    ("gifts.0.sent_home", "36"),
    ("gifts.0.sent_home", "41"),
    ("silver", "{game.earnings.sum() + 30 + 100 + 1}"),
  ])
}

test "a save is refused if its pollen is stale, or comes from nowhere" {
  game = spring_game()
  expect read_with(game, "pouches.0.pinches", "0") is not none
  expect_refused(game, [
    ("pouches.0.pollen.gathered.year", "1"),
    ("pouches.0.pollen.gathered.week", "3"),
    ("pouches.0.pollen.father.nature.sweetness", "7"),
    ("pouches.0.pinches", "5"),
    ("grove.plots.7.bloom", `{"flowering":1}`),
    ("grove.plots.6.bloom.pollinated.0.father.number", "9"),
    ("week", "1"),
    ("season", `"winter"`),
    ("season", `"ended"`),
  ])
}

pub fn autumn_game() -> Game {
  var game = spring_game()
  make_rounds(edit game)
  game
}

test "a save is refused if its fruit or its stones never grew" {
  game = autumn_game()
  expect read_with(game, "pickings.0.baskets", "4") == game
  expect_refused(game, [
    ("pickings", "[]"),
    ("pickings.0.baskets", "5"),
    ("grove.plots.6.bloom", `{"flowering":2}`),
    ("stones.0.cross.father", honey),
    ("stones.0.cross.mother.nature.sweetness", "7"),
    ("stones.0.year", "3"),
    ("book.entries.5.seed.bred.mother.number", "9"),
  ])
}

test "a save is refused if one of its numbers is out of reach" {
  game = spring_game()
  expect read_with(game, "works", `{"channels":10,"ladders":2}`) is not none
  expect_refused(game, [
    ("works.channels", "11"),
    ("works.ladders", "-1"),
    ("climbs_made", "-1"),
    ("silver", "67"),
    ("earnings", "[36,0]"),
    ("earnings.0", "925"),
    ("grove.plots.6.age", "42"),
    ("grove.plots.6.thirst", "3"),
    ("grove.plots.6.times_flowered", "99"),
    ("grove.plots.0.years_to_go", "6"),
  ])
}

test "a game that's played fairly is never refused, at any moment" (seed: Int) {
  set_time_limit(2m)
  var luck = random.new(seed), game = Game(seed)
  play_well_until(edit game, 1 + luck.below(63))
  for _ in 0..40 {
    game.play(careless_move(game, edit luck)) catch _ { continue }
    expect json.try_decode<Game>(json.encode(game)) == game
  }
}

// The path of every value in a save, at any depth.
fn paths_in(node: json.Node) -> List<Text> {
  var parts = List<(Text, List<Text>)>()
  if node.as_list() is some(items) {
    for item in items { parts.push(("{parts.size}", paths_in(item))) }
  } else if node.as_object() is some(members) {
    for member in members { parts.push((member.name, paths_in(member.value))) }
  }

  parts.flat_map(((step, below)) => [step] + below.map(path => "{step}.{path}"))
}

// The games that are still read when any one value in the save is replaced by an odd one.
pub fn damaged_but_read(game: Game, within: Str = "") -> List<Game> {
  odd_values = ["-1", "0", "99", "{Int.max_value()}", "{Int.min_value()}", "true", "[]", "null"]
  paths = paths_in(json.parse(json.encode(game)).root()).filter(path => path.starts_with(within))
  games = paths.flat_map(path => odd_values.filter_map(value => read_with(game, path, value)))
  games.filter(it => it != game)
}
