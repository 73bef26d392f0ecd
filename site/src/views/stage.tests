import test_tabs { BrowserTab, css }
import ../playing { news, open_sized, tally }

with test_tabs

const buttons = css(".actions button")

// The news is whole, between the pack and the hand bar, and nothing spills out of the bar.
fn expect_readable(tab: BrowserTab) {
  (pack, said) = (tab.bounding_box(css("#pack")), tab.bounding_box(css(".news span")))
  bar = tab.bounding_box(css(".hand-bar"))
  expect pack.y + pack.height <= said.y and said.y + said.height <= bar.y
  expect not tab.overflows_horizontally(css("html"))
  for advice in tab.bounding_boxes(css(".hand-bar p")) {
    expect bar.y <= advice.y and advice.y + advice.height <= bar.y + bar.height
  }
}

test "all the buttons fit in one row, from a narrow phone up" {
  width = each(320, 360, 420, 900, 1220)
  tab = open_sized(33, width, 640)
  boxes = tab.bounding_boxes(buttons)
  expect boxes.size == 6 and not tab.overflows_horizontally(css(".actions"))
  for box in boxes {
    expect 0.0 <= box.x and box.x + box.width <= F64(width) and box.width >= 30.0
    expect boxes.count(it => it.overlaps(box)) == 1 and (box.y - boxes[0].y).abs() < 4.0
  }
}

test "a long list can be read whole, and Hint takes out just what's on it" {
  set_time_limit(120s)

  // Of the opening bags, pack 264's needs the most taken out.
  (number, (width, height)) = (each(33, 264), each((320, 568), (900, 700)))
  tab = open_sized(number, width, height)
  pack_height = tab.bounding_box(css("#pack")).height
  tab.click("Check")
  list = news(tab).strip_prefix("This can’t be finished as it lies. Take out ") else panic("it can")
  expect_readable(tab)
  expect tab.bounding_box(css("#pack")).height == pack_height

  tab.click("Hint")
  expect news(tab).starts_with("You take out {list}")
  expect_readable(tab)
  for _ in 0..tab.count(css(".belonging:not(.packed)")) { tab.click("Hint") }
  expect tally(tab) == "13 of 13 packed" and tab.is_disabled("Hint")
}
