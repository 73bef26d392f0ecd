import test_tabs { css, open_tab }

with test_tabs

test "the pack shows each load, each limit, and what's passed down" {
  tab = open_tab("/?pack=2")

  // Gold of 8 lies on bread of 1, which lies on eggs of 1. An ingot of 6 stands by itself.
  expect tab.texts(css(".tag")) == ["0/40", "8/2", "0/50", "9/0"]
  expect tab.texts(css(".tag.overloaded")) == ["8/2", "9/0"]
  expect tab.texts(css(".arrow")) == ["8", "9", "10", "6"]
}
