// Swipes that are meant to scroll, and change nothing.
import test_tabs { BrowserTab, css, open_blank_tab }
import ./hands { Point }
import ./playing { drawn_at, in_hand, news, tally }

with test_tabs

const whole_page = css(".page")

fn open_touch(number: Int, width: Int, height: Int) -> BrowserTab {
  tab = open_blank_tab()
  tab.add_touch_screen()
  tab.resize(width, height)
  tab.visit("/?pack={number}")
  tab
}

// Points are in pixels from the window's top left corner, so that no step scrolls to its target.
fn at(x: F64, y: F64) -> Point { Point { x, y } }

fn middle(tab: BrowserTab, selector: Str) -> Point {
  box = tab.bounding_box(css(selector))
  at(box.x + box.width / 2.0, box.y + box.height / 2.0)
}

fn scrolled(tab: BrowserTab) -> F64 { -tab.bounding_box(whole_page).y }

fn touch(tab: BrowserTab, point: Point) {
  tab.finger_down(whole_page, point.x, point.y + scrolled(tab))
}

fn slide(tab: BrowserTab, to: Point) { tab.finger_move(whole_page, to.x, to.y + scrolled(tab)) }

fn tap(tab: BrowserTab, point: Point) {
  touch(tab, point)
  tab.finger_up()
}

fn swipe(tab: BrowserTab, from: Point, x: F64, y: F64) {
  touch(tab, from)
  slide(tab, at(from.x + x, from.y + y))
  tab.finger_up()
}

const gold = "#pack .tag[data-item=gold]"

test "on a phone on its side, a swipe on the scenery scrolls, and the gold stays in the hand" {
  tab = open_touch(2, 740, 340)
  tap(tab, middle(tab, gold))
  expect in_hand(tab) == "Gold" and scrolled(tab) == 0.0
  swipe(tab, at(80, 320), 0, -100)
  expect in_hand(tab) == "Gold" and tally(tab) == "4 of 5 packed" and tab.is_disabled("Undo")
  expect scrolled(tab) > 50.0
}

test "on a short phone, a swipe on the scenery scrolls down to Walk home" {
  tab = open_touch(2, 390, 664)
  expect middle(tab, ".walk").y > 664.0
  swipe(tab, at(30, middle(tab, "#pack").y), 0, -100)
  walk = tab.bounding_box("Walk home")
  expect walk.y + walk.height <= 664.0
}

test "a finger that drags the gold from the pack to the scenery takes it out" {
  (width, height) = each((740, 340), (390, 664))
  tab = open_touch(2, width, height)
  touch(tab, middle(tab, gold))
  slide(tab, at(30, 170))
  tab.finger_up()
  expect drawn_at(tab, :gold) is none and news(tab).starts_with("You take out the gold.")
  expect scrolled(tab) == 0.0
}
