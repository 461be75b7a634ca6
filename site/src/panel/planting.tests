import test_tabs { BrowserTab, css }
import ../gestures { click_each, open_game, text }
import ../rules/gardens { with_crosses }

with test_tabs

fn at_empty_plot(crosses: Int) -> BrowserTab {
  tab = open_game(with_crosses(crosses))
  tab.click("Plant plot 14")
  tab
}

// Each stone that's listed, by its mother if it has one.
fn stones(tab: BrowserTab) -> Text {
  tab.texts(css(".stones b")).map(it => Text(it.cut_text(" ×").0)).join(", ")
}

test "an empty plot lists the five best crosses until the rest are asked for" {
  tab = at_empty_plot(11)
  best = "No. 6, No. 5, No. 4, No. 11, No. 3"
  expect stones(tab) == "{best}, Wild stone, Caravan stone"
  tab.click("Show 6 more crosses")
  expect stones(tab)
    == "{best}, No. 10, No. 2, No. 9, No. 1, No. 8, No. 7, Wild stone, Caravan stone"
  tab.click("Show fewer crosses")
  expect stones(tab) == "{best}, Wild stone, Caravan stone"
}

test "any cross can be sown once they're all listed" {
  mother = each(1..=11)
  tab = at_empty_plot(11)
  click_each(tab, ["Show 6 more crosses", "Sow No. {mother} × No. 12"])
  expect tab.is_visible("Sex unknown · No. {mother} × No. 12")
}

test "five crosses need no control, and six do" {
  for (crosses, control) in [(0, ""), (5, ""), (6, "Show 1 more cross")] {
    tab = at_empty_plot(crosses)
    expect text(tab, "#plot-card [aria-expanded]") == control
    expect tab.count(css(".stones li")) == min(crosses, 5) + 2
    tab.close()
  }
}

test "the last stone isn't cut off, and a double click on the control sows nothing" {
  tab = at_empty_plot(11)
  (last, control) = (tab.bounding_box("Sow Caravan stone"), tab.bounding_box("Show 6 more crosses"))
  expect last.y + last.height <= control.y
  tab.double_click("Show 6 more crosses")
  expect tab.is_visible("An empty plot")
}
