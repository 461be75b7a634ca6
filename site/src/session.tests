import json
import test_tabs { BrowserTab, becomes_true, css, open_tab, wait }
import ./gestures {
  click_each, open_game, pass_the_year, reload_with, saved_game, saved_text, store_unheard,
  tend_by_hand, text,
}
import ./rules/damage { damaged_but_read }
import ./rules/game { Game }
import ./rules/gardens { autumn_game, spring_game, valley_game, winter_game }
import ./rules/playing { idle_until, play_well_until }

with test_tabs

test "a reload carries on from the middle of a week" {
  tab = open_tab("/")
  click_each(tab, ["Begin spring", "Next week", "Gather from plot 4"])
  tab.reload()
  tab.click("Dust plot 7")
  expect text(tab, "#climbs") == "Week 2 of 4, with 1 climb left."
}

test "every year of a game reads back as it was saved" {
  var garden = Game(3)
  for year in 2..=64 {
    play_well_until(edit garden, year)
    expect json.try_decode<Game>(json.encode(garden)) == garden
  }
}

test "a save that breaks the rules isn't loaded" {
  tab = open_tab("/")
  tend_by_hand(tab)
  stored = saved_text(tab)
  expect stored.contains(`"offshoots":3`)
  reload_with(tab, stored.replace(`"offshoots":3`, `"offshoots":9`))
  expect text(tab, "#silver") == "0 silver" and tab.is_visible("Begin spring")
}

test "a save whose book has no pages gives way to a new garden, and is set aside" {
  tab = open_tab("/")
  tend_by_hand(tab)
  var save = json.parse(saved_text(tab)).tree()
  expect save.put_at(["book", "entries"], :list([]))
  reload_with(tab, save.json())
  expect text(tab, "#silver") == "0 silver" and tab.count(css(".tag")) == 5
  tab.click("Begin spring")
  expect tab.stored(:unsent, "oasis.unread") == save.json()
}

test "the player is told that a save can't be read, until a move replaces it" {
  tab = open_tab("/")
  tend_by_hand(tab)
  expect tab.count(css("#unread")) == 0
  cut_short = Text(saved_text(tab).first_bytes(500))
  expect cut_short.size == 500 and cut_short != saved_text(tab)
  reload_with(tab, cut_short)
  expect text(tab, "#year").starts_with("Year 1 ") and tab.is_visible("Winter planting")
  expect text(tab, "#unread")
    .starts_with("Your saved garden couldn’t be read, so another is shown.")
  tab.click("Begin spring")
  expect tab.count(css("#unread")) == 0 and tab.stored(:unsent, "oasis.unread") == cut_short
}

test "wherever a save is cut or garbled, the page says so just if it can't be read" {
  set_time_limit(2m)
  whole = json.encode(autumn_game())
  tab = open_tab("/")
  for at in 0..whole.size by 101 {
    (head, tail) = (whole[..at], whole[at + 1..])
    for save in ["{head}", "{head}{tail}", "{head}9{tail}", whole] {
      tab.store(:unsent, "oasis", save)
      wait(1s)
      expect tab.count(css("#unread")) == if json.try_decode<Game>(save) is none { 1 } else { 0 }
    }
  }
}

test "whatever is changed in a save, it's refused or the page can show it" {
  set_time_limit(3m)
  tabs = ["Varieties", "The valley", "Chronicle"].map(record => {
    tab = open_tab("/")
    tab.click(record)
    tab
  })

  damaged = [winter_game(), spring_game(), autumn_game()].flat_map(game => damaged_but_read(game))
  for game in damaged + damaged_but_read(valley_game(), within: "gifts") {
    tabs[0].store(:unsent, "oasis", json.encode(game))
    wait(1s)
    for tab in tabs {
      expect text(tab, "#silver") == "{game.silver} silver"
      expect tab.count(css(".tag")) == game.grove.palms().size
    }
  }
}

test "Undo takes back a felling, and a week that was skipped by mistake" {
  tab = open_tab("/")
  expect tab.is_disabled("Undo")
  click_each(tab, ["Old Honey, plot 7", "Fell", "Undo", "Begin spring"])
  tab.double_click("Next week")
  tab.click("Undo")
  expect text(tab, "#climbs") == "Week 2 of 4, with 3 climbs left."
    and tab.is_visible("Dust plot 7")
}

test "Undo stops at a new year, and at a seedling's first flowering" {
  tab = open_tab("/")
  tend_by_hand(tab)
  expect not tab.is_disabled("Undo")
  tab.click("On to winter")
  expect tab.is_disabled("Undo")
  var garden = Game(1)
  idle_until(edit garden, 3)
  later = open_game(garden)
  click_each(later, ["Water plot 13", "Begin spring"])
  expect later.is_disabled("Undo")
}

test "Undo puts back just what was there, and the same moves then give the same seedling" {
  var garden = Game(1)
  idle_until(edit garden, 2)
  tab = open_game(garden)
  moves: List<[Str]> = [
    ["Plant plot 1", "Sow Wild stone"],
    ["The Watchman, plot 4", "Plant an offshoot"],
    ["Red Finger, plot 8", "Give one to Two Wells"],
    ["Deepen the spring"],
    ["Begin spring"],
    ["Next week"],
    ["Gather from plot 4"],
    ["Dust plot 7"],
  ]
  var games = [garden].list()
  for labels in moves {
    click_each(tab, labels)
    games.push(saved_game(tab))
  }

  for game in games.reversed()[1..] {
    tab.click("Undo")
    expect saved_game(tab) == game
  }

  expect tab.is_disabled("Undo")
  for labels in moves { click_each(tab, labels) }
  expect saved_game(tab) == games.last()
}

test "no key takes back a flowering, whether or not the seedling is named" {
  var garden = Game(1)
  idle_until(edit garden, 3)
  for answer in ["Give the name", "Leave it nameless"] {
    tab = open_game(garden)
    click_each(tab, ["Water plot 13", "Begin spring", answer, "Next week"])
    for _ in 0..4 { tab.press("ctrl+z") }
    expect text(tab, "#climbs") == "Week 1 of 4, with 3 climbs left."
    expect tab.is_visible("No. 4, plot 2")
    tab.close()
  }
}

// A tab with an empty plot's card open, which hasn't heard that another has made this move.
fn after_unheard(move: Move) -> BrowserTab {
  var garden = Game(1)
  tab = open_game(garden)
  click_each(tab, ["Water plot 13", "Plant plot 3"])
  garden = saved_game(tab)
  garden.play(move)
  store_unheard(tab, garden)
  tab
}

test "two tabs that reach for the last offshoot get one palm between them" {
  tab = after_unheard(:transplant(7, 0))
  tab.click("Plant an offshoot from plot 8")
  expect saved_game(tab).grove.count(palm => palm.number() == 3) == 2
  expect tab.is_visible("The garden has changed in another tab, so that wasn’t done.")
  expect tab.is_visible("Red Finger, plot 1")
}

test "a tab that has caught up with another's move can play on, and takes back only its own" {
  tab = after_unheard(:transplant(7, 0))
  click_each(tab, ["Sow Wild stone", "Plant plot 3", "Sow Wild stone"])
  expect tab.is_visible("Seedling 6, plot 3")
  tab.click("Undo")
  plots = saved_game(tab).grove.plots
  expect plots[0]?.number() == 3 and plots[2] is none and tab.is_disabled("Undo")
}

test "a tab that hasn't heard of another's move can't undo it" {
  tab = after_unheard(:transplant(7, 0))
  tab.click("Undo")
  expect saved_game(tab).grove.plots[0]?.number() == 3 and tab.is_visible("Red Finger, plot 1")
}

test "a tab that shows a seedling doesn't fell the palm that has taken its place" {
  var garden = Game(1)
  tab = open_game(garden)
  tab.click("Seedling 5, plot 13")
  for move in [Move.fell(12), :transplant(7, 12)] { garden.play(move) }
  store_unheard(tab, garden)
  tab.click("Fell")
  expect tab.is_visible("Red Finger, plot 13") and saved_game(tab) == garden
}

test "a tab that shows the first year doesn't throw away a garden of forty" {
  var garden = Game(1)
  tab = open_game(garden)
  play_well_until(edit garden, 40)
  store_unheard(tab, garden)
  click_each(tab, ["New garden", "Begin again"])
  expect text(tab, "#year").starts_with("Year 40 ") and saved_game(tab) == garden
}

// The label of every button that can be pressed now. The screen has each as
// `[label: its text, on]`.
fn buttons_of(tab: BrowserTab) -> List<Text> {
  screen = tab.screen()
  shown = screen.split('[').list()[1..].map(part => Text(part.cut(']').0))
  enabled = shown.filter(it => not it.ends_with(", disabled"))
  enabled.map(it => Text((it.strip_suffix(", on") else it[..]).cut(':').0))
}

// Hands the tab a garden, and goes from there to the controls that are to be tried.
fn replay(tab: BrowserTab, garden: Game, labels: [Str]) {
  tab.store(:unsent, "oasis", json.encode(garden))
  wait(10s)  // The last toast goes.
  tab.click("The valley")
  click_each(tab, labels)
}

test "no button or key of a tab that slept changes the garden that another has saved" {
  set_time_limit(3m)
  var winter = Game(1)
  play_well_until(edit winter, 2)
  moments: List<(Game, List<Str>)> = [
    (winter, ["Water plot 13", "Red Finger, plot 8"]),
    (winter, ["Plant plot 14"]),
    (valley_game(), ["Dusk Tear, plot 1"]),
    (valley_game(), ["Plant plot 13"]),
    (spring_game(), ["Next week"]),
    (autumn_game(), []),
  ]
  tab = open_tab("/")
  var culprits = List<Text>()
  for (garden, labels) in moments {
    replay(tab, garden, labels)

    // This change leaves every move as possible as it was.
    var newer = saved_game(tab)
    newer.play(:name(1, "Sweet Honey"))
    for control in buttons_of(tab) + ["n", "p", "ctrl+z"] {
      replay(tab, garden, labels)
      store_unheard(tab, newer)
      if control is "n" | "p" | "ctrl+z" { tab.press(control) } else { tab.click(control) }
      if control == "How to play" { tab.click("Back to the garden") }
      if control == "New garden" { tab.click("Begin again") }
      if control == "Rename" { click_each(tab, ["Suggest another name", "Give the name"]) }

      wait(1s)
      if saved_game(tab) != newer { culprits.push(control) }
    }
  }

  expect culprits.join(", ") == ""
}

test "two tabs tend one garden, and neither undoes the other's work" {
  (one, other) = (open_tab("/"), open_tab("/"))
  click_each(one, ["Plant plot 1", "Sow Wild stone"])
  wait(1s)
  click_each(other, ["Plant plot 3", "Sow Wild stone"])
  wait(1s)
  expect one.count(css(".palm")) == 7 and one.is_disabled("Undo")
}

test "the game goes on when it can't be saved" {
  tab = open_tab("/")
  tab.set_storage_full(true)
  tend_by_hand(tab)
  expect text(tab, "#silver") == "36 silver"
}

test "when saving stops working, neither a move nor Undo falls back to the last save" {
  tab = open_tab("/")
  tab.click("Begin spring")
  tab.set_storage_full(true)
  click_each(tab, ["Next week", "Gather from plot 4", "Dust plot 7", "Undo"])
  expect text(tab, "#climbs") == "Week 2 of 4, with 2 climbs left."
  expect saved_game(tab).pouches.is_empty()
}

test "a new garden is begun only after asking" {
  tab = open_tab("/")
  tend_by_hand(tab)
  click_each(tab, ["New garden", "Cancel"])
  expect text(tab, "#silver") == "36 silver"
  click_each(tab, ["New garden", "Begin again"])
  expect text(tab, "#silver") == "0 silver" and tab.is_disabled("Undo")
}

fn in_winter(year: Int) -> BrowserTab {
  var garden = Game(1)
  idle_until(edit garden, year)
  open_game(garden)
}

test "from the second year, the gardener can be left to pass exactly one" {
  expect not in_winter(1).is_visible("Pass the year")
  tab = in_winter(2)
  pass_the_year(tab)
  expect text(tab, "#year") == "Year 3 of 63, in Noura’s care"
    and text(tab, "#silver") == "36 silver"
  expect tab.is_visible("Begin spring")
}

test "a passing year stops for a first flowering" {
  tab = in_winter(3)
  pass_the_year(tab)
  tab.click("Give the name")
  wait(1m)
  expect text(tab, "#climbs") == "Week 1 of 4, with 3 climbs left."
}

test "a passing year can be stopped, undone, hurried or abandoned" {
  for (labels, year, heading) in [
    ("Stop", 2, "Spring bloom"),
    ("Undo", 2, "Winter planting"),
    ("Next week,Next week,Next week,Harvest,On to winter", 3, "Winter planting"),
    ("New garden,Begin again", 1, "Winter planting"),
  ] {
    tab = in_winter(2)
    tab.click("Pass the year")
    for label in labels.split(',') { tab.click(label) }
    wait(1m)
    expect text(tab, "#year").starts_with("Year {year} ") and tab.is_visible(heading)
    tab.close()
  }
}

test "a double click neither skips a winter nor stops the year that it began" {
  tab = open_tab("/")
  tend_by_hand(tab)
  tab.double_click("On to winter")
  expect tab.is_visible("Winter planting")
  tab.double_click("Pass the year")
  expect becomes_true(1m, () => text(tab, "#year") == "Year 3 of 63, in Noura’s care")
}

test "a double click on Harvest doesn't end the year" {
  tab = open_tab("/")
  click_each(tab, ["Begin spring", "Next week", "Next week", "Next week"])
  tab.double_click("Harvest")
  expect tab.is_visible("Autumn harvest") and not tab.is_disabled("Undo")
}

test "whatever the second half of a double click does, Undo can take back" {
  tab = in_winter(2)
  while not tab.is_visible("Give the name") {
    before = saved_game(tab)
    tab.press("n")
    once = saved_game(tab)
    tab.store(:unsent, "oasis", json.encode(before))
    wait(1s)
    tab.double_click(css(".panel .primary"))
    if saved_game(tab) != once { tab.press("ctrl+z") }
    expect saved_game(tab) == once
  }
}
