// Nothing that the player is told or shown depends on a hidden seedling's nature. Each test looks
// at two games that differ only in that.
import json
import random
import test_tabs { BrowserTab, css, open_tab }
import ./gestures { reload_with }
import ./rules/advice { advise }
import ./rules/calendar { Gardener }
import ./rules/game { Game, Move }
import ./rules/gardens { disguised, with_other_luck }
import ./rules/legacy { lifework, standings }
import ./rules/nature { Nature }
import ./rules/playing { careless_move, idle_until, make_rounds, outcome, play_well_until }
import ./rules/rounds { next_in_round }
import ./rules/seen { see }
import ./rules/valley { Village }
import ./telling { tell_advice, tell_event }

// Between them, these have both ends of every trait.
const marvel = Nature { sex: :female, sweetness: 7, bounty: 6, timing: :early, hue: :black }

const dud = Nature {
  sex: :male,
  sweetness: 1,
  bounty: 2,
  timing: :late,
  hue: :gold,
  is_hardy: true,
}

fn all_that_is_told(game: Game) -> List<Text> {
  seen = see(game)
  [
    json.encode(disguised(game, dud)),
    advise(seen).map(advice => tell_advice(seen, advice)).join(" "),
    seen.news().map(event => tell_event(game.book, event)).join(" "),
    "{standings(seen)} {Gardener.all.map(gardener => lifework(seen, gardener))}",
    "{Village.all.map(village => seen.best_donor(village))} {game.seeds()}",
    "{game.grove.water_need()} {game.flow()} {next_in_round(seen)}",
  ]
}

test "in a careless game, no advice, news or refusal tells of a seedling" (
  seed: Int,
  one: Nature,
  other: Nature,
) {
  set_time_limit(2m)
  var luck = random.new(seed), game = Game(seed)
  play_well_until(edit game, 1 + luck.below(60))
  for _ in 0..150 {
    move = careless_move(game, edit luck)
    var a = disguised(game, one), b = disguised(game, other)
    known = game.grove.count(palm => palm.is_known)
    result = outcome(edit game, move)
    expect outcome(edit a, move) == result and outcome(edit b, move) == result
    has_flowered = move == :begin_spring and game.grove.count(palm => palm.is_known) > known
    if not has_flowered and result == "done" { expect all_that_is_told(a) == all_that_is_told(b) }
  }
}

const attributes = [
  "class", "style", "d", "transform", "fill", "cx", "cy", "rx", "ry", "title", "aria-label",
  "aria-description", "data-tip",
]

const first_plot_parts: List<Text> = [
  ":not(.undergrowth) + .undergrowth",
  "[data-plot='1']",
  "[data-tag='1']",
  "#plot-card",
]

// The attributes of an element and of all that's inside it.
fn markup(tab: BrowserTab, selector: Str) -> Text {
  var found = attributes.map(name => tab.attribute(css(selector), name) else "").join("|")
  for child in 1..=tab.count(css("{selector} > *")) {
    found.add("<{markup(tab, "{selector} > :nth-child({child})")}>")
  }

  found
}

// All the page's text, with each record and each seedling's card open, and how one is drawn.
fn all_that_is_shown(tab: BrowserTab, game: Game) -> List<Text> {
  reload_with(tab, json.encode(game))
  var shown = List<Text>()
  for record in ["The valley", "Chronicle", "Varieties"] {
    tab.click(record)
    shown.push("{tab.screen()} {tab.count(css("main *"))}")
  }

  for (plot, palm) in game.grove.palms().filter(it => not it.1.is_known) {
    tab.click("Seedling {palm.number()}, plot {plot + 1}")
    shown.push(tab.screen())
  }

  tab.click("Seedling 6, plot 1")
  shown + first_plot_parts.map(part => markup(tab, part))
}

// A wild, a bred and a caravan seedling, and an inherited one. The wild one is left dry.
fn nursery() -> Game {
  var game = Game(1)
  game.play(:fell(1))
  for _ in 0..2 {
    game.play(:begin_spring)
    make_rounds(edit game)
    game.play(:end_year)
  }

  for move in [Move.sow(0, :wild), :sow(2, game.seeds()[0]), :sow(4, :caravan), :water(0, false)] {
    game.play(move)
  }

  game
}

test "the page is the same whatever its seedlings are, in every season" with test_tabs {
  set_time_limit(3m)
  var game = nursery(), moments = [copy game].list()
  game.play(:begin_spring)
  game.play(:end_week)
  moments.push(game)
  make_rounds(edit game)
  moments.push(game)
  game.play(:end_year)
  idle_until(edit game, 5)
  moments.push(game)
  game.play(:water(0, true))
  game.play(:fell(12))
  idle_until(edit game, 10)
  moments.push(game)
  tab = open_tab("/")
  for moment in moments {
    shown = all_that_is_shown(tab, disguised(moment, marvel))
    expect shown.size >= 9
    expect all_that_is_shown(tab, with_other_luck(disguised(moment, dud))) == shown
  }
}
