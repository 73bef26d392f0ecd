// Playing by finger: taps, drags, and swipes that are meant to scroll and change nothing.
import random
import test_tabs { BrowserTab, css, open_tab }
import ./playing { card, drawn_at, handle, in_hand, link_to, news, open_sized, tally }
import ./pointer { Pixels }
import ./quests { Quest }
import ./scrolling { at, middle, point_on_scenery, prepare, situation, whole_page }

with test_tabs

const pack = css("#pack svg")
const gold = "#pack .tag[data-item=gold]"

fn scrolled(tab: BrowserTab) -> F64 { -tab.bounding_box(whole_page).y }

fn touch(tab: BrowserTab, point: Pixels) {
  tab.finger_down(whole_page, point.x, point.y + scrolled(tab))
}

fn slide(tab: BrowserTab, to: Pixels) { tab.finger_move(whole_page, to.x, to.y + scrolled(tab)) }

fn tap(tab: BrowserTab, point: Pixels) {
  touch(tab, point)
  tab.finger_up()
}

// It stops at the side of the screen.
fn swipe(tab: BrowserTab, from: Pixels, x: F64, y: F64) {
  touch(tab, from)
  slide(tab, at((from.x + x).clamp(1.0, tab.bounding_box(whole_page).width - 1.0), from.y + y))
  tab.finger_up()
}

test "a finger taps a card, a form and then the pack" {
  tab = open_tab("/")
  tab.tap("Tip out")
  tab.tap("Crown")
  tab.tap("unhinged")
  tab.finger_down(pack, 200, 100)
  tab.finger_up()
  expect drawn_at(tab, :crown) == (0, 1) and card(tab, :crown) == "weighs 6 · bears 3, packed"
}

test "an unsteady tap on a card picks its thing up, and doesn't take it out" {
  tab = open_tab("/")
  tab.finger_down("Blanket", 50, 30)
  tab.finger_move("Blanket", 59, 30)
  tab.finger_up()
  expect drawn_at(tab, :blanket) == (1, 1) and tab.attribute("Blanket", "aria-pressed") == "true"
}

test "an interrupted touch changes nothing, and a second finger is ignored" {
  tab = open_tab("/")
  tab.finger_down(pack, 200, 200)
  tab.finger_move(pack, 100, 200)
  expect drawn_at(tab, :blanket) == (0, 1)
  tab.cancel_touch()
  expect drawn_at(tab, :blanket) == (1, 1)

  tab.finger_down(pack, 200, 200)
  tab.finger_down(pack, 50, 350, finger: 2)
  tab.finger_up(finger: 2)
  tab.finger_move(pack, 300, 200)
  tab.finger_up()
  expect drawn_at(tab, :blanket) == (2, 1) and drawn_at(tab, :flail) == (0, 3)
}

test "the largest pack fits a phone, and a card can be dragged up into it" {
  tab = open_sized(12, 360, 740, has_touch: true)
  expect not tab.overflows_horizontally(css("html"))

  tab.tap("Tip out")
  tab.finger_down("Crown", 50, 30)
  tab.finger_move(pack, 150, 300)
  tab.finger_up()
  expect drawn_at(tab, :crown) == (0, 4)
}

test "on a tablet, a finger scrolls the cards upward and drags one sideways" {
  tab = open_tab("/?pack=12")
  tab.resize(1024, 600)
  tab.tap("Tip out")
  tab.finger_down("Crown", 50, 30)
  tab.finger_move(pack, 150, 100)
  tab.finger_up()
  expect drawn_at(tab, :crown) == (0, 4)

  top = tab.bounding_box("Blanket").y
  tab.finger_down("Blanket", 50, 60)
  tab.finger_move("Blanket", 50, -60)
  tab.finger_up()
  expect tab.bounding_box("Blanket").y < top and drawn_at(tab, :blanket) is none
}

test "on a phone on its side, a swipe on the scenery scrolls, and the gold stays in the hand" {
  tab = open_sized(2, 740, 340, has_touch: true)
  tap(tab, middle(tab, gold))
  expect in_hand(tab) == "Gold" and scrolled(tab) == 0.0
  swipe(tab, at(80, 320), 0, -100)
  expect in_hand(tab) == "Gold" and tally(tab) == "4 of 5 packed" and tab.is_disabled("Undo")
  expect scrolled(tab) > 50.0
}

test "on a short phone, a swipe on the scenery scrolls down to Walk home" {
  tab = open_sized(2, 390, 664, has_touch: true)
  expect middle(tab, ".walk").y > 664.0
  swipe(tab, at(30, middle(tab, "#pack").y), 0, -100)
  walk = tab.bounding_box("Walk home")
  expect walk.y + walk.height <= 664.0
}

test "a finger that drags the gold from the pack to the scenery takes it out" {
  (width, height) = each((740, 340), (390, 664))
  tab = open_sized(2, width, height, has_touch: true)
  touch(tab, middle(tab, gold))
  slide(tab, at(30, 170))
  tab.finger_up()
  expect drawn_at(tab, :gold) is none and news(tab).starts_with("You take out the gold.")
  expect scrolled(tab) == 0.0
}

fn scroll_to_top(tab: BrowserTab) {
  for button in ["Share", "Packs"] { tab.focus(button) }
  expect scrolled(tab) < 20.0
}

test "any swipe from the scenery scrolls as it would elsewhere, and changes nothing" {
  set_time_limit(240s)
  ((width, height), is_holding) = (each((740, 380), (390, 600), (1024, 400)), each(false, true))
  tab = open_sized(3, width, height, has_touch: true)
  prepare(tab, is_holding)
  before = situation(tab)
  var rng = random.new(width)
  for (x, y) in [(0, -60), (0, -10), (10, 0), (-12, 0), (0, 60), (150, 0), (-150, 20), (40, -90)] {
    for is_left in [true, false] {
      scroll_to_top(tab)
      start = scrolled(tab)
      swipe(tab, point_on_scenery(tab, is_left, edit rng), F64(x), F64(y))
      expect situation(tab) == before
      if y <= -60 { expect scrolled(tab) > start }
    }
  }
}

test "a tap on the scenery puts back what's held, or drops it if it's just beside the pack" {
  tab = open_sized(2, 390, 750, has_touch: true)
  cells = tab.bounding_box(css("#pack .cells"))
  tap(tab, middle(tab, gold))
  tap(tab, at(20, cells.y + 20.0))
  expect in_hand(tab) is none and tab.is_disabled("Undo")

  tap(tab, middle(tab, gold))
  tap(tab, at(cells.x + cells.width * 1.14, cells.y + 20.0))
  expect news(tab).starts_with("You pack the gold.") and drawn_at(tab, :gold) == (2, 0)
}

test "scrolling the cards keeps Check's answer" {
  tab = open_sized(26, 390, 750, has_touch: true)
  tab.tap("Check")
  first = middle(tab, "#card-crown")
  swipe(tab, at(300, first.y), -200, 0)
  expect middle(tab, "#card-crown").x < first.x - 100.0
  expect news(tab) == "This can’t be finished as it lies. Take out the ingot and the eggs."
}

test "scrolling the cards keeps what's held, and a tap still picks a card" {
  tab = open_sized(1, 390, 750, has_touch: true)
  tap(tab, middle(tab, "#pack .piece[data-item=blanket]"))
  tab.tap("rolled")
  crown = middle(tab, "#card-crown")
  swipe(tab, crown, -60, 0)
  expect middle(tab, "#card-crown").x < crown.x
  expect in_hand(tab) == "Blanket" and tab.attribute("rolled", "aria-pressed") == "true"
  tab.tap("Crown")
  expect in_hand(tab) == "Crown"
}

// The cards scroll sideways up to 896 pixels wide, and upward from there.
const sizes = [(390, 800), (896, 800), (897, 520), (1200, 480)]

fn along_cards(width: Int, from: Pixels, along: F64, across: F64) -> Pixels {
  if width <= 896 {
    at(from.x + along, from.y + across)
  } else {
    at(from.x + across, from.y + along)
  }
}

// The middles of the cards that are well inside their list.
fn cards_in_view(tab: BrowserTab) -> List<Pixels> {
  list = tab.bounding_box(css(".belongings"))
  tab.bounding_boxes(css(".belonging"))
    .map(it => at(it.x + it.width / 2.0, it.y + it.height / 2.0))
    .filter(
      it => list.x + 70.0 < it.x < list.x + list.width - 70.0
        and list.y + 10.0 < it.y < list.y + list.height - 10.0
    )
}

test "however the cards are scrolled, nothing else changes, even for a moment" {
  set_time_limit(240s)
  ((width, height), is_holding) = (each(sizes), each(false, true))
  tab = open_sized(26, width, height, has_touch: true)
  bag = Quest(26).start.stuffing(:ingot, :pot) else panic("the pot is packed, and empty")
  tab.visit(link_to(26, bag.pieces))
  tab.tap("Check")
  if is_holding { handle(tab, :pot, "r up left") }
  before = situation(tab)

  var rng = random.new(width), scrolls = 0
  for i in 0..8 {
    (from, way) =
      (rng.choice(cards_in_view(tab)) else panic("some show"), if i % 2 == 0 { -1.0 } else { 1.0 })
    crown = middle(tab, "#card-crown")
    touch(tab, from)

    // A finger wobbles before the browser decides, and then goes on at a slant.
    slide(tab, along_cards(width, from, way * F64(rng.below(8)), F64(rng.between(-9, 9))))
    expect situation(tab) == before
    slide(tab, along_cards(width, from, way * 65.0, F64(rng.between(-30, 30))))
    tab.finger_up()
    expect situation(tab) == before
    if middle(tab, "#card-crown") != crown { scrolls += 1 }
  }

  expect scrolls >= 4
}

test "a swipe across the cards lifts one, and a drag to the pack packs it" {
  set_time_limit(120s)
  (width, height) = each(sizes)
  tab = open_sized(26, width, height, has_touch: true)
  tab.tap("Tip out")
  tab.tap("Pot")
  crown = middle(tab, "#card-crown")
  touch(tab, crown)
  slide(tab, along_cards(width, crown, 10, -40))
  expect in_hand(tab) == "Crown" and tab.count(css(".dragged")) == 1
  slide(tab, middle(tab, "#pack .cells"))
  tab.finger_up()
  expect news(tab) == "You pack the crown." and in_hand(tab) is none
}
