import test_tabs { css, open_tab }

with test_tabs

test "the inherited garden is drawn, with the offshoots that its palms have" {
  tab = open_tab("/")
  expect tab.count(css(".palm")) == 5 and tab.count(css(".basin.wet")) == 5
  expect ["7", "4", "8"].map(plot => tab.count(css("[data-plot='{plot}'] .offshoot"))) == [0, 3, 1]
}

test "a palm's card tells what it is, and a seedling's tells nothing" {
  tab = open_tab("/")
  tab.click("Red Finger, plot 8")
  expect tab.texts(css("#plot-card dd"))
    == ["3", "4 baskets", "Late, weeks 3–4", "9 years", "1 ready, 7 winters left"]
  tab.click("Old Honey, plot 7")
  expect tab.is_visible("None, and no more will come") and not tab.is_visible("Plant an offshoot")
  tab.click("Seedling 4, plot 2")
  expect tab.is_visible("Sex unknown · Inherited")
  expect tab.texts(css("#plot-card dd")) == ["5 years", "Flowers after 2 more watered years"]
}

test "planting takes water, and a palm left dry gives it back" {
  tab = open_tab("/")
  expect tab.texts(css("#water")) == ["7 of 9 shares of water in use."]
  for plot in [1, 3, 5] {
    tab.click("Plant plot {plot}")
    expect tab.is_disabled("Sow Caravan stone")
    tab.click("Sow Wild stone")
  }

  expect tab.texts(css("#water"))
    == ["10 of 9 shares of water in use. Leave some palms dry, or fell one."]
  expect tab.count(css(".gauge .short")) == 1
  tab.click("Water plot 7")
  expect tab.texts(css("#water")) == ["8 of 9 shares of water in use."]
  expect tab.count(css(".gauge .used")) == 8 and tab.count(css(".basin.wet")) == 7
}

test "an offshoot is a copy, and can be planted only once" {
  tab = open_tab("/")
  tab.click("Plant plot 10")
  expect tab.texts(css(".offshoots b")) == ["The Watchman", "Red Finger"]
  tab.click("Plant an offshoot from plot 8")
  expect tab.is_visible("Red Finger, plot 10") and tab.is_visible("Female · Inherited")
  expect tab.is_visible("Flowers after 4 more watered years")
  tab.click("Plant plot 11")
  expect tab.texts(css(".offshoots b")) == ["The Watchman"]
}

test "a felled palm leaves a plot to plant" {
  tab = open_tab("/")
  tab.click("The Watchman, plot 4")
  tab.click("Plant an offshoot")
  tab.click("Fell")
  expect tab.is_visible("The Watchman, plot 1") and tab.is_visible("An empty plot")
  expect tab.count(css(".palm")) == 5
}
