import json
import random
import test_tabs { BoundingBox, css, open_blank_tab }
import ../gestures { open_game, reload_with, text }
import ../rules/game { Game }
import ../rules/gardens { Planted, garden_of, grown, plain, with_all_works }
import ../rules/grove { plot_count }
import ../rules/nature { Nature }

with test_tabs

fn in_week_two(take winter: Game) -> Game {
  var game = winter
  game.play(:begin_spring)
  game.play(:end_week)
  game
}

fn is_inside(inner: BoundingBox, outer: BoundingBox) -> Bool {
  outer.x <= inner.x
    and inner.x + inner.width <= outer.x + outer.width
    and outer.y <= inner.y
    and inner.y + inner.height <= outer.y + outer.height
}

test "on a phone, two young males and a seedling in the bottom row can be read and tapped" {
  tab = open_game(in_week_two(garden_of([
    Planted { plot: 12, age: 7, nature: plain(:male) },
    Planted { plot: 13, age: 7, nature: plain(:male, 6) },
    Planted { plot: 9, age: 2, nature: plain(:male) },
  ])))
  tab.resize(each(360, 390), 800)
  for (plot, title, traits) in [(13, "No. 1", "♂3"), (14, "No. 2", "♂6")] {
    tag = tab.bounding_box(css("[data-tag='{plot}']"))
    buttons = tab.bounding_boxes(css(".climb"))
    expect text(tab, "[data-tag='{plot}'] b") == traits and not buttons.any(it => it.overlaps(tag))
    tab.tap("{title}, plot {plot}")
    expect text(tab, "#plot-card h2") == title
    tab.tap("Gather from plot {plot}")
    expect tab.texts(css(".pouches button")).last() == "{title} {traits} · 4 pinches"
  }

  marks = tab.bounding_boxes(css("[data-tag='10'] .growth i"))
  expect marks.size == 7 and marks.all(it => is_inside(it, tab.bounding_box(css(".stage"))))
}

// Each plot has a palm with as long a name as can be given, if it has flowered.
fn full_garden(nature: Nature, age_in: fn(Int) -> Int) -> Game {
  palms = List.filled_by(plot_count, plot => Planted { plot, age: age_in(plot), nature })
  var game = with_all_works(garden_of(palms))
  for (_, palm) in copy game.grove.palms() {
    if palm.is_known {
      game.play(:name(palm.number(), "W".repeat(14) + palm.number().zero_pad(2)))
    }
  }

  game
}

// The shortest palms and the tallest, each behind the other, and then ages that are drawn. Spring
// has the widest buttons with males, and winter the widest tags with females, who have two drops.
fn crowded_gardens() -> List<Game> {
  var luck = random.new(1), ages = List<List<Int>>()
  for (outer, middle) in [(2, 2), (7, 7), (41, 41), (2, 41), (41, 2), (7, 41), (41, 7)] {
    ages.push(List.filled_by(plot_count, plot => if 5 <= plot <= 8 { middle } else { outer }))
  }

  for _ in 0..5 { ages.push(List.filled_by(plot_count, _ => luck.below(42))) }
  ages.flat_map(it => [
    full_garden(plain(:female), plot => it[plot]),
    in_week_two(full_garden(plain(:male), plot => it[plot])),
  ])
}

// These are on both sides of each width at which the layout changes.
const windows = [
  (360, 740), (390, 800), (520, 800), (699, 800), (700, 800), (899, 600), (900, 600), (1079, 600),
  (1080, 600), (1280, 600), (1280, 800), (1920, 1080),
]

test "from 360 pixels up, no tag or button is cut off or lies on another, in any garden" {
  set_time_limit(5m)
  tab = open_blank_tab()
  tab.add_touch_screen()  // Buttons are at their largest with one.
  tab.visit("/")
  var faults = Set<Text>()
  for game in crowded_gardens() {
    reload_with(tab, json.encode(game))
    for (across, down) in windows {
      tab.resize(across, down)
      stage = tab.bounding_box(css(".stage"))
      boxes = tab.bounding_boxes(css(".stage button"))
      expect boxes.size >= plot_count + game.grove.count(palm => palm.is_open(game.today()))
      for i, box in boxes {
        if not is_inside(box, stage) { faults.add("cut off in {game.season.name} at {across}") }
        if boxes[..i].any(it => it.overlaps(box)) {
          faults.add("covered in {game.season.name} at {across}")
        }
      }
    }
  }

  expect faults.keys().sorted() == []
}

test "on the narrowest phone, every tag, Gather and Dust takes its own tap" {
  set_time_limit(2m)
  age = each(8, 41)
  natures = List.filled_by(plot_count, plot => plain(if plot % 2 == 0 { :female } else { :male }))
  var game = in_week_two(with_all_works(grown(natures, age: age)))
  game.play(:gather(1))
  tab = open_game(game)
  tab.resize(360, 740)
  for plot in 1..=plot_count {
    tab.tap("No. {plot}, plot {plot}")
    expect tab.attribute(css("#plot-card"), "aria-label") == "Plot {plot}"
    if plot == 2 { continue }
    label = if plot % 2 == 0 { "Gather from plot {plot}" } else { "Dust plot {plot}" }
    tab.tap(label)
    expect not tab.is_visible(label) and text(tab, "#climbs") == "Week 2 of 4, with 3 climbs left."
    tab.press("ctrl+z")
  }
}
