import random
import test_tabs { BrowserTab, css, open_tab, wait }
import ../gestures { click_each, open_game, pass_the_year, saved_game, tend_by_hand, text }
import ../rules/game { Game }
import ../rules/gardens { grown, in_year, plain, with_all_works }
import ../rules/nature { Nature, Timing }
import ../rules/playing { idle_until }

with test_tabs

test "pollen is carried by hand, while the blooms are open" {
  tab = open_tab("/")
  tab.click("Begin spring")
  expect tab.texts(css(".blooms .who")) == ["♂2 The Watchman", "♀5 Old Honey", "♀3 Red Finger"]
  expect text(tab, ".blooms small") == "Not yet | Not yet | Not yet"
  expect tab.count(css(".climb")) == 0 and tab.count(css(".flowers.sheathed")) == 3
  tab.click("Next week")
  expect tab.is_disabled("Dust plot 7") and not tab.is_visible("Dust plot 8")
  tab.click("Gather from plot 4")
  expect text(tab, ".pouches button") == "The Watchman ♂2 · 4 pinches"
  tab.click("Dust plot 7")
  expect text(tab, "#climbs") == "Week 2 of 4, with 1 climb left."
  expect text(tab, ".pouches button") == "The Watchman ♂2 · 3 pinches"
  expect text(tab, ".blooms small") == "Gathered | Set | Not yet"
  expect tab.count(css("[data-plot='7'] .flowers.set")) == 1
}

test "a bloom that closes before the pollen comes bears nothing" {
  tab = open_tab("/")
  click_each(tab, ["Begin spring", "Next week", "Next week", "Gather from plot 4"])
  expect text(tab, ".blooms small") == "Gathered | Closing | Open"
  tab.click("Next week")
  expect text(tab, ".blooms small") == "Gathered | Missed | Closing"
  expect not tab.is_visible("Dust plot 7")
  expect tab.count(css("[data-plot='7'] .faded")) == 1
    and tab.count(css("[data-plot='8'] .open")) == 1
  click_each(tab, ["Dust plot 8", "Harvest"])
  expect text(tab, "#harvest") == "4 baskets sold for 12 silver."
  expect tab.count(css(".bunch")) == 4 and tab.count(css("[data-plot='8'] .bunch.hue-red")) == 4
}

test "a harvest pays for water, and leaves stones to sow" {
  tab = open_tab("/")
  tend_by_hand(tab)
  expect text(tab, ".pickings .aside") == "4 × 6 = 24 silver | 4 × 3 = 12 silver"
  expect text(tab, "#silver") == "36 silver"
  click_each(tab, ["On to winter", "Deepen the spring", "Plant plot 1"])
  expect text(tab, "#year") == "Year 2 of 63, in Noura’s care"
    and text(tab, "#silver") == "6 silver"
  expect text(tab, "#water") == "7 of 10 shares of water in use."
  expect tab.texts(css(".stones span small"))[..2]
    == ["♀5 × ♂2 · Sweetness 1 to 6", "♀3 × ♂2 · Sweetness 1 to 5"]
  tab.click("Sow Old Honey × The Watchman")
  expect tab.is_visible("Sex unknown · Old Honey × The Watchman")
}

test "a dry palm doesn't flower, and wilts" {
  tab = open_tab("/")
  click_each(tab, ["Water plot 4", "Begin spring"])
  expect tab.texts(css(".blooms .who")) == ["♀5 Old Honey", "♀3 Red Finger"]
  click_each(tab, ["Next week", "Next week", "Next week", "Harvest"])
  expect text(tab, "#harvest") == "No pollen was carried, so no fruit set."
  click_each(tab, ["On to winter", "The Watchman, plot 4"])
  expect tab.is_visible("1, and it dies at 3") and tab.count(css(".palm.thirsty")) == 1
}

test "spring can't begin with too little water" {
  tab = open_tab("/")
  for plot in [1, 3, 5] { click_each(tab, ["Plant plot {plot}", "Sow Wild stone"]) }
  expect tab.is_disabled("Begin spring")
  tab.click("Give it 1 share of water")
  expect not tab.is_disabled("Begin spring")
}

// By year 6 of this game there's a second male, No. 5, who is early and sweeter than The Watchman.
fn with_two_males() -> Game {
  var game = Game(1)
  idle_until(edit game, 6)
  game
}

test "the player chooses the father, and otherwise it's the sweetest" {
  tab = open_game(with_two_males())
  click_each(tab, ["Begin spring", "Gather from plot 13", "Dust plot 2", "Next week"])
  tab.click("Gather from plot 4")
  expect text(tab, ".pouches [aria-pressed=true]") == "No. 5 ♂4 · 3 pinches"
  click_each(tab, ["The Watchman ♂2 · 4 pinches", "Dust plot 7", "Next week"])
  click_each(tab, ["No. 5 ♂4 · 3 pinches", "Dust plot 8", "Next week", "Harvest"])
  expect text(tab, ".pickings span small") == "by No. 5 | by The Watchman | by No. 5"

  // Old Honey is 36, so her crop is halved.
  expect text(tab, ".pickings .aside")
    == "4 × 4 = 16 silver | 2 × 6 = 12 silver | 4 × 3 = 12 silver"
}

const poor_pouch = "No. 1 ♂1 · 2 pinches"

// Week 2, with a poor pouch and then a sweet one in hand, and three females to dust.
fn with_two_pouches() -> BrowserTab {
  males = [Nature { ..plain(:male, 1), bounty: 2, timing: :early }, plain(:male, 7)]
  females = [7, 5, 3].map(sweetness => plain(:female, sweetness))
  tab = open_game(in_year(grown(males + females), 3))
  click_each(tab, ["Begin spring", "Gather from plot 1", "Next week", "Gather from plot 2"])
  tab
}

fn crosses_once_passed(tab: BrowserTab) -> List<Text> {
  pass_the_year(tab)
  tab.click("Plant plot 14")
  stones = tab.texts(css(".stones span small")).filter(it => it.contains("×"))
  stones.map(it => Text(it.cut_text(" ·").0)).sorted().reversed()
}

test "a passing year uses the pouch that was chosen until it's empty, and then the sweetest" {
  tab = with_two_pouches()
  tab.click(poor_pouch)
  expect crosses_once_passed(tab) == ["♀7 × ♂1", "♀5 × ♂1", "♀3 × ♂7"]
  expect text(tab, "#silver") == "80 silver"
}

test "with no pouch chosen, a passing year uses the sweetest" {
  expect crosses_once_passed(with_two_pouches()) == ["♀7 × ♂7", "♀5 × ♂7", "♀3 × ♂7"]
}

test "a choice of pouch doesn't pass to another father when Undo takes its pouch back" {
  males = [7, 4, 1].map(sweetness => plain(:male, sweetness))
  tab = open_game(in_year(grown(males + [plain(:female, 7)]), 3))
  click_each(tab, ["Begin spring", "Next week", "Gather from plot 1", "Gather from plot 2"])
  click_each(tab, ["No. 2 ♂4 · 4 pinches", "Undo", "Gather from plot 3"])
  expect text(tab, ".pouches [aria-pressed=true]") == "No. 1 ♂7 · 4 pinches"
  expect crosses_once_passed(tab) == ["♀7 × ♂7"]
}

test "a choice of pouch outlasts a harvest that's taken back" {
  tab = with_two_pouches()
  click_each(tab, [poor_pouch, "Next week", "Next week", "Harvest", "Undo", "Undo", "Undo"])
  expect crosses_once_passed(tab) == ["♀7 × ♂1", "♀5 × ♂1", "♀3 × ♂7"]
}

test "a reload forgets the pouch that was chosen, and marks the sweetest" {
  tab = with_two_pouches()
  tab.click(poor_pouch)
  expect text(tab, ".pouches [aria-pressed=true]") == poor_pouch
  tab.reload()
  expect text(tab, ".pouches [aria-pressed=true]") == "No. 2 ♂7 · 4 pinches"
}

test "a choice of pouch is only for its own spring" {
  tab = with_two_pouches()
  tab.click(poor_pouch)
  _ = crosses_once_passed(tab)
  click_each(tab, ["Begin spring", "Gather from plot 1", "Next week", "Gather from plot 2"])
  expect text(tab, ".pouches [aria-pressed=true]") == "No. 2 ♂7 · 4 pinches"
}

// Three males, no two as sweet, with little pollen for their five females.
fn with_rival_males(edit luck: random.Rng) -> Game {
  var sweetnesses = [1, 2, 3, 4, 5, 6, 7, 7]
  luck.shuffle(edit sweetnesses[..7])
  natures = List.filled_by(8, plot => Nature {
    sex: if plot < 3 { :male } else { :female },
    sweetness: sweetnesses[plot],
    bounty: 2 + luck.below(2),
    timing: Timing.all[luck.below(2) + (if plot < 3 { 0 } else { 1 })],
    hue: :red,
  })

  in_year(with_all_works(grown(natures)), 3)
}

// If this step spent a pinch, it came from the chosen father, or else from the sweetest in hand.
fn expect_right_father(before: Game, after: Game, chosen: Int?) {
  in_hand = before.pouches.filter(it => it.pinches > 0).map(it => it.pollen.father)
  right =
    in_hand.first_where(it => it.number == chosen) else in_hand.max_by(it => it.nature.sweetness)
  for (plot, palm) in after.grove.palms() {
    if palm.bloom is :pollinated(pollen, _)
        and before.grove.plots[plot]?.bloom is some(:flowering(_)) {
      expect pollen.father == right
    }
  }
}

test "whoever dusts, and whatever is undone, each female gets the father that's due" {
  set_time_limit(5m)
  var luck = random.new(each(0..30)), chosen: Int? = none
  tab = open_game(with_rival_males(edit luck))
  click_each(tab, ["Begin spring", "Next week"])
  for _ in 0..luck.below(24) {
    before = saved_game(tab)
    place = luck.below(3)
    control = match luck.below(7) {
      0..=2 => "Gather from plot {1 + place}"
      3 => "Dust plot {4 + luck.below(5)}"
      4..=5 => css(".pouches button:nth-child({1 + place})")
      else => if before.climbs_made > 0 { "Undo" } else { continue }
    }

    if not tab.is_visible(control) or tab.is_disabled(control) { continue }
    tab.click(control)
    after = saved_game(tab)
    expect_right_father(before, after, chosen)
    if after == before { chosen = after.pouches[place].pollen.father.number }
    if after.pouches.all(it => it.pollen.father.number != chosen) { chosen = none }
  }

  var before = saved_game(tab)
  tab.click("Pass the year")
  while before.season == :spring {
    after = saved_game(tab)
    expect_right_father(before, after, chosen)
    before = after
    wait(100ms)  // The gardener takes longer than this over each step.
  }

  expect not before.pickings.is_empty()
}

test "a week's climbs run out, and the next week brings more" {
  tab = open_game(with_two_males())
  click_each(tab, ["Begin spring", "Next week", "Gather from plot 13", "Gather from plot 4"])
  tab.click("Dust plot 2")
  expect text(tab, "#climbs") == "Week 2 of 4, with 0 climbs left."
    and tab.is_disabled("Dust plot 7")
  tab.click("Next week")
  expect not tab.is_disabled("Dust plot 7")
}

test "shade saves water, and a ladder adds a climb" {
  tab = open_game(with_two_males())
  expect text(tab, "#water") == "8 of 10 shares of water in use."
  for _ in 0..3 { pass_the_year(tab) }

  click_each(tab, ["Build a ladder", "Old Honey, plot 7", "Fell", "Begin spring"])
  expect text(tab, "#climbs") == "Week 1 of 4, with 4 climbs left."
}

test "the chart of blooms marks each palm's weeks, and this one" {
  tab = open_tab("/")
  click_each(tab, ["Begin spring", "Next week", "Next week"])
  count_by_week = [1, 2, 3, 4].map(
    n => (
      tab.count(css(".weeks .open:nth-child({n})")),
      tab.count(css(".weeks .now:nth-child({n})")),
    )
  )
  expect count_by_week == [(0, 0), (2, 0), (3, 3), (1, 0)]
}

// A spring in which the only palms are Red Finger's three offshoots, in plots 1, 7 and 11.
fn with_three_copies() -> Game {
  var game = Game(1)
  for plot in [1, 3, 6, 12] { game.play(:fell(plot)) }
  game.play(:transplant(7, 0))
  idle_until(edit game, 2)
  game.play(:transplant(7, 6))
  idle_until(edit game, 4)
  game.play(:transplant(7, 10))
  game.play(:fell(7))
  idle_until(edit game, 8)
  game.play(:begin_spring)
  game
}

test "a row of the blooms selects its own palm, by mouse, tap or key, and takes no climb" {
  way = each("click", "tap", "enter", "space")
  tab = open_game(with_three_copies())
  expect text(tab, ".blooms .who") == "♀3 Red Finger | ♀3 Red Finger | ♀3 Red Finger"
  for i, plot in [1, 7, 11] {
    row = css(".blooms li:nth-child({i + 1}) button")
    match way {
      "click" => tab.click(row)
      "tap" => tab.tap(row)
      else => tab.press_in(row, way)
    }

    expect tab.attribute(css(".tag.selected"), "data-tag") == "{plot}"
    expect tab.count(css("[data-plot='{plot}'] .basin.selected")) == 1
    expect tab.attribute(css("#plot-card"), "aria-label") == "Plot {plot}"
    expect tab.attribute(row, "aria-pressed") == "true"
    expect tab.count(css(".blooms [aria-pressed=true]")) == 1
  }

  expect text(tab, "#climbs") == "Week 1 of 4, with 3 climbs left." and tab.is_disabled("Undo")
}
