import test_tabs { css, open_tab }

with test_tabs

test "muting is remembered" {
  tab = open_tab("/")
  expect tab.attribute("Mute", "aria-pressed") == "false"
  tab.click("Mute")
  tab.reload()
  expect tab.attribute("Mute", "aria-pressed") == "true"
}

test "the list of packs grows as far as the last one" {
  tab = open_tab("/?pack=490")
  tab.click("Packs")
  tab.click("Show more")
  expect tab.count(css(".trail li")) == 500 and tab.is_disabled("Show more")
}

test "the help lists the keys, and Escape closes it" {
  tab = open_tab("/")
  tab.click("How to play")
  expect tab.is_visible("Change its form")
  tab.press("escape")
  expect not tab.is_visible("Change its form")
}
