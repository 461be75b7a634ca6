import test_tabs { BoundingBox, BrowserTab, css }
import ../gestures { open_game, text }
import ../rules/game { Game, Planted, garden_of }
import ../rules/nature { Nature }

with test_tabs

const male = Nature { sex: :male, sweetness: 3, bounty: 4, timing: :middle, hue: :red }

fn in_week_two(take winter: Game) -> Game {
  var game = winter
  game.play(:begin_spring)
  game.play(:end_week)
  game
}

fn is_inside(inner: BoundingBox, outer: BoundingBox) -> Bool {
  outer.x <= inner.x
    and inner.x + inner.width <= outer.x + outer.width
    and outer.y <= inner.y
    and inner.y + inner.height <= outer.y + outer.height
}

test "on a phone, two young males and a seedling in the bottom row can be read and tapped" {
  tab = open_game(in_week_two(garden_of([
    Planted { plot: 12, age: 7, nature: male },
    Planted { plot: 13, age: 7, nature: Nature { ..male, sweetness: 6 } },
    Planted { plot: 9, age: 2, nature: male },
  ])))
  tab.resize(each(360, 390), 800)
  buttons = tab.bounding_boxes(css(".climb"))
  for (plot, title, traits) in [(13, "No. 1", "♂3"), (14, "No. 2", "♂6")] {
    tag = tab.bounding_box(css("[data-tag='{plot}']"))
    expect text(tab, "[data-tag='{plot}'] b") == traits and not buttons.any(it => it.overlaps(tag))
    tab.tap("{title}, plot {plot}")
    expect text(tab, "#plot-card h2") == title
    tab.tap("Gather from plot {plot}")
    expect tab.texts(css(".pouches button")).last() == "{title} {traits} · 4 pinches"
  }

  marks = tab.bounding_boxes(css("[data-tag='10'] .growth i"))
  expect marks.size == 7 and marks.all(it => is_inside(it, tab.bounding_box(css(".stage"))))
}
