import test_tabs { css, open_tab }

with test_tabs

test "the inherited garden is drawn, with the offshoots that its palms have" {
  tab = open_tab("/")
  expect tab.count(css(".palm")) == 5 and tab.count(css(".basin.wet")) == 5
  expect ["7", "4", "8"].map(plot => tab.count(css("[data-plot='{plot}'] .offshoot"))) == [0, 3, 1]
}
