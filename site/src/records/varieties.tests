import test_tabs { css }
import ../gestures { click_each, open_game }
import ../rules/gardens { rich_garden, with_varieties }

with test_tabs

test "lost varieties are left out until they're asked for" {
  tab = open_game(with_varieties(11, 31))
  for rows in [11, 42, 11] {
    expect tab.count(css(".variety")) == rows and tab.count(css(".fate.lost")) == rows - 11
    tab.click("Show 31 lost varieties")
  }
}

test "the table has no control while nothing is lost, and says so when everything is" {
  expect open_game(with_varieties(3, 0)).count(css(".records input")) == 0
  tab = open_game(with_varieties(0, 2))
  expect tab.is_visible("No named variety is alive.") and tab.count(css(".records input")) == 1
}

test "a variety that grows only in a village's second orchard is safe, and stays in the table" {
  tab = open_game(rich_garden())
  click_each(tab, ["Dusk Tear, plot 1", "Found an orchard at Tamarisk", "Fell"])
  row = tab.texts(css(".variety b")).find("Dusk Tear") else panic("she isn't listed")
  expect tab.texts(css(".fate"))[row] == "Safe in the valley"
  tab.click("Chronicle")
  expect tab.texts(css(".happenings span"))[0] == "A palm of Dusk Tear was felled."
  expect not tab.has_text(css(".happenings"), "lost")
}

test "the table can still be sorted and paged, and hiding the lost leaves no empty page" {
  tab = open_game(with_varieties(11, 49))
  click_each(tab, ["Show 49 lost varieties", "Shade"])
  expect tab.texts(css(".fate"))[0] == "Lost" and tab.count(css(".variety")) == 50
  tab.click("Next page")
  expect tab.count(css(".variety")) == 10
  tab.click("Show 49 lost varieties")
  expect tab.count(css(".variety")) == 11
}
