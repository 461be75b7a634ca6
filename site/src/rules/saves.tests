// A save is read only if its parts agree with each other.
import json
import random
import ./damage { read_with }
import ./game { Game }
import ./gardens { autumn_game, spring_game, valley_game }
import ./playing { careless_move, play_well_until }

fn expect_refused(game: Game, changes: [(Str, Str)]) {
  for (path, value) in changes {
    expect (path, read_with(game, path, value) is none) == (path, true)
  }
}

const honey =
  `{"number":1,"nature":{"sex":"female","sweetness":5,"bounty":4,"timing":"middle","hue":"gold"}}`

test "a save is refused if its records disagree with its garden" {
  game = spring_game()
  expect read_with(game, "book.entries.0.variety", honey) == game
  expect_refused(game, [
    ("book.entries", "[]"),
    ("book.entries.0.number", "2"),
    ("book.entries.0.variety", "null"),
    ("book.entries.0.variety.nature.sweetness", "7"),
    ("book.entries.5.variety", honey.replace(`"number":1`, `"number":6`)),
    ("book.entries.5.name", `"Too Soon"`),
    ("grove.seedlings_sown", "7"),
    ("grove.plots.0.variety.number", "0"),
    ("gifts.0.variety.nature.sweetness", "7"),
    ("gifts.0.village", `"salt_gate"`),
    ("gifts.0.year", "3"),
    ("chronicle.0.event", `{"felled":7}`),
    ("chronicle.0.event", `{"flowered":6}`),
  ])
}

test "a save is refused if a village has an orchard that it wouldn't have taken" {
  game = valley_game()
  its_gift = json.parse(json.encode(game)).at("gifts").item(1).at("variety").json()
  expect read_with(game, "gifts.0.sent_home", "37") is not none
  expect read_with(game, "gifts.3.village", `"tamarisk"`) is not none
  expect_refused(game, [
    ("gifts.4.village", `"two_wells"`),
    ("gifts.4.village", `"kiln_hill"`),
    ("gifts.4.variety", its_gift),
    ("gifts.4.is_gift", "true"),
    ("gifts.0.is_gift", "false"),
    ("gifts.4.year", "41"),
    ("gifts.0.sent_home", "36"),
    ("gifts.0.sent_home", "41"),
    ("silver", "{game.earnings.sum() + 30 + 100 + 1}"),
  ])
}

test "a save is refused if its pollen is stale, or comes from nowhere" {
  game = spring_game()
  expect read_with(game, "pouches.0.pinches", "0") is not none
  expect_refused(game, [
    ("pouches.0.pollen.gathered.year", "1"),
    ("pouches.0.pollen.gathered.week", "3"),
    ("pouches.0.pollen.father.nature.sweetness", "7"),
    ("pouches.0.pinches", "5"),
    ("grove.plots.7.bloom", `{"flowering":1}`),
    ("grove.plots.6.bloom.pollinated.0.father.number", "9"),
    ("week", "1"),
    ("season", `"winter"`),
    ("season", `"ended"`),
  ])
}

test "a save is refused if its fruit or its stones never grew" {
  game = autumn_game()
  expect read_with(game, "pickings.0.baskets", "4") == game
  expect_refused(game, [
    ("pickings", "[]"),
    ("pickings.0.baskets", "5"),
    ("grove.plots.6.bloom", `{"flowering":2}`),
    ("stones.0.cross.father", honey),
    ("stones.0.cross.mother.nature.sweetness", "7"),
    ("stones.0.year", "3"),
    ("book.entries.5.seed.bred.mother.number", "9"),
  ])
}

test "a save is refused if one of its numbers is out of reach" {
  game = spring_game()
  expect read_with(game, "works", `{"channels":10,"ladders":2}`) is not none
  expect_refused(game, [
    ("works.channels", "11"),
    ("works.ladders", "-1"),
    ("climbs_made", "-1"),
    ("silver", "67"),
    ("earnings", "[36,0]"),
    ("earnings.0", "925"),
    ("grove.plots.6.age", "42"),
    ("grove.plots.6.thirst", "3"),
    ("grove.plots.6.times_flowered", "99"),
    ("grove.plots.0.years_to_go", "6"),
  ])
}

test "a game that's played fairly is never refused, at any moment" (seed: Int) {
  set_time_limit(2m)
  var luck = random.new(seed), game = Game(seed)
  play_well_until(edit game, 1 + luck.below(63))
  for _ in 0..40 {
    game.play(careless_move(game, edit luck)) catch _ { continue }
    expect json.try_decode<Game>(json.encode(game)) == game
  }
}
