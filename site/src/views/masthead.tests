import test_tabs { css, open_blank_tab, open_tab }
import ../playing { drawn_at, in_hand, packing }

with test_tabs

test "muting is remembered" {
  tab = open_tab("/")
  expect tab.attribute("Mute", "aria-pressed") == "false"
  tab.click("Mute")
  tab.reload()
  expect tab.attribute("Mute", "aria-pressed") == "true"
}

test "the title and its buttons fit in one row, from a narrow phone up" {
  set_time_limit(120s)
  tab = open_blank_tab()
  if each(false, true) { tab.add_touch_screen() }
  tab.store(:local, "stars/1", "3")
  tab.visit("/?pack=33")
  for width in [320, 360, 420, 600, 900, 1220] {
    tab.resize(width, 640)
    (title, buttons) = (tab.bounding_box(css("h1")), tab.bounding_boxes(css(".masthead button")))
    expect buttons.size == 4 and not tab.overflows_horizontally(css("html"))

    // The crown is about as tall as one line of the title.
    expect title.height < 1.5 * tab.bounding_box(css("h1 svg")).height
    expect not tab.overflows_horizontally(css("h1"))
    for box in buttons {
      expect title.x + title.width <= box.x and box.x + box.width <= F64(width)
      expect box.width >= 30.0 and buttons.count(it => it.overlaps(box)) == 1
    }
  }
}

test "the list of packs grows as far as the last one" {
  tab = open_tab("/?pack=490")
  tab.click("Packs")
  tab.click("Show more")
  expect tab.count(css(".trail li")) == 500 and tab.is_disabled("Show more")
}

test "the help lists the keys, and Escape closes it" {
  tab = open_tab("/")
  tab.click("How to play")
  expect tab.is_visible("Change its form")
  tab.press("escape")
  expect not tab.is_visible("Change its form")
}

test "opening Packs or How to play puts back what's held" {
  tab = open_tab("/?pack=1")
  as_found = packing(tab)
  for label in ["Blanket", "rolled", each("Packs", "How to play"), "Close"] { tab.click(label) }
  expect in_hand(tab) is none and tab.is_disabled("Undo")
  expect drawn_at(tab, :blanket) == (1, 1) and packing(tab) == as_found
  tab.click("Blanket")
  expect tab.attribute("folded", "aria-pressed") == "true"
}
