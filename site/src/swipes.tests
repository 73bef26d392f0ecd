// Swipes that are meant to scroll, and change nothing.
import random { Rng }
import test_tabs { BrowserTab, css, open_tab }
import ./items { Item }
import ./playing { drawn_at, handle, in_hand, link_to, news, open_sized, tally }
import ./pointer { Pixels }
import ./quests { Quest }

with test_tabs

const whole_page = css(".page")

// Points are measured from the window's top left corner, so that no step scrolls to its target.
fn at(x: F64, y: F64) -> Pixels { Pixels { x, y } }

fn middle(tab: BrowserTab, selector: Str) -> Pixels {
  box = tab.bounding_box(css(selector))
  at(box.x + box.width / 2.0, box.y + box.height / 2.0)
}

fn scrolled(tab: BrowserTab) -> F64 { -tab.bounding_box(whole_page).y }

fn touch(tab: BrowserTab, point: Pixels) {
  tab.finger_down(whole_page, point.x, point.y + scrolled(tab))
}

fn slide(tab: BrowserTab, to: Pixels) { tab.finger_move(whole_page, to.x, to.y + scrolled(tab)) }

fn tap(tab: BrowserTab, point: Pixels) {
  touch(tab, point)
  tab.finger_up()
}

// It stops at the side of the screen.
fn swipe(tab: BrowserTab, from: Pixels, x: F64, y: F64) {
  touch(tab, from)
  slide(tab, at((from.x + x).clamp(1.0, tab.bounding_box(whole_page).width - 1.0), from.y + y))
  tab.finger_up()
}

const gold = "#pack .tag[data-item=gold]"

test "on a phone on its side, a swipe on the scenery scrolls, and the gold stays in the hand" {
  tab = open_sized(2, 740, 340, has_touch: true)
  tap(tab, middle(tab, gold))
  expect in_hand(tab) == "Gold" and scrolled(tab) == 0.0
  swipe(tab, at(80, 320), 0, -100)
  expect in_hand(tab) == "Gold" and tally(tab) == "4 of 5 packed" and tab.is_disabled("Undo")
  expect scrolled(tab) > 50.0
}

test "on a short phone, a swipe on the scenery scrolls down to Walk home" {
  tab = open_sized(2, 390, 664, has_touch: true)
  expect middle(tab, ".walk").y > 664.0
  swipe(tab, at(30, middle(tab, "#pack").y), 0, -100)
  walk = tab.bounding_box("Walk home")
  expect walk.y + walk.height <= 664.0
}

test "a finger that drags the gold from the pack to the scenery takes it out" {
  (width, height) = each((740, 340), (390, 664))
  tab = open_sized(2, width, height, has_touch: true)
  touch(tab, middle(tab, gold))
  slide(tab, at(30, 170))
  tab.finger_up()
  expect drawn_at(tab, :gold) is none and news(tab).starts_with("You take out the gold.")
  expect scrolled(tab) == 0.0
}

// The bag, the news, and the hand with its form, turn, contents and aim.
fn situation(tab: BrowserTab) -> List<Text?> {
  var seen: List<Text?> = [tab.screen(), in_hand(tab)]
  for item in Item.all {
    for (selector, name) in [
      ("#pack .piece[data-item={item.name}]", "style"),
      ("#card-{item.name} .art", "transform"),
    ] {
      if tab.is_visible(css(selector)) { seen.push(tab.attribute(css(selector), name)) }
    }
  }

  seen
}

// Leaves Check's answer in the news of pack 3. Or leaves the boot in the hand, turned, with the
// bottle in it, and aimed away from where it lies.
fn prepare(tab: BrowserTab, is_holding: Bool) {
  handle(tab, :bottle, "right enter")
  handle(tab, :rope, "backspace")
  tab.press_in("Check", "enter")
  if is_holding { handle(tab, :boot, "r left") }
  expect tab.is_visible("in the boot") and (in_hand(tab) == "Boot") == is_holding
}

// Half of these are in the sky just beside the pack, over a pocket.
fn point_on_scenery(tab: BrowserTab, is_left: Bool, edit rng: Rng) -> Pixels {
  (box, cells) = (tab.bounding_box(css("#pack")), tab.bounding_box(css("#pack .cells")))
  cell = cells.width / 4.0
  (gap, y) = if rng.below(2) == 0 {
    (cell * 0.55, cells.y + cell * (0.2 + 1.2 * rng.float()))
  } else {
    (cell + rng.float() * (cells.x - box.x - cell - 2.0), cells.y + cells.height * rng.float())
  }

  at(if is_left { cells.x - gap } else { cells.x + cells.width + gap }, y)
}

fn scroll_to_top(tab: BrowserTab) {
  for button in ["Share", "Packs"] { tab.focus(button) }
  expect scrolled(tab) < 20.0
}

test "any swipe from the scenery scrolls as it would elsewhere, and changes nothing" {
  set_time_limit(240s)
  ((width, height), is_holding) = (each((740, 380), (390, 600), (1024, 400)), each(false, true))
  tab = open_sized(3, width, height, has_touch: true)
  prepare(tab, is_holding)
  before = situation(tab)
  var rng = random.new(width)
  for (x, y) in [(0, -60), (0, -10), (10, 0), (-12, 0), (0, 60), (150, 0), (-150, 20), (40, -90)] {
    for is_left in [true, false] {
      scroll_to_top(tab)
      start = scrolled(tab)
      swipe(tab, point_on_scenery(tab, is_left, edit rng), F64(x), F64(y))
      expect situation(tab) == before
      if y <= -60 { expect scrolled(tab) > start }
    }
  }
}

test "no mouse drag that stays on the scenery changes the bag, the hand or the news" {
  set_time_limit(120s)
  tab = open_tab("/?pack=3")
  prepare(tab, each(false, true))

  // Hovering aims a held thing, so each look is with the mouse in the same place.
  tab.hover(css(".brief h2"))
  before = situation(tab)
  var rng = random.new(1)
  for i in 0..12 {
    (from, by) =
      (point_on_scenery(tab, i % 2 == 0, edit rng), point_on_scenery(tab, i % 2 == 0, edit rng))
    tab.point_at(whole_page, from.x, from.y)
    tab.pointer_down()
    tab.point_at(whole_page, by.x, by.y)
    tab.point_at(whole_page, if i % 2 == 0 { 5.0 } else { by.x + 60.0 }, by.y - 30.0)
    tab.pointer_up()
    tab.hover(css(".brief h2"))
    expect situation(tab) == before
  }
}

test "a tap on the scenery puts back what's held, or drops it if it's just beside the pack" {
  tab = open_sized(2, 390, 750, has_touch: true)
  cells = tab.bounding_box(css("#pack .cells"))
  tap(tab, middle(tab, gold))
  tap(tab, at(20, cells.y + 20.0))
  expect in_hand(tab) is none and tab.is_disabled("Undo")

  tap(tab, middle(tab, gold))
  tap(tab, at(cells.x + cells.width * 1.14, cells.y + 20.0))
  expect news(tab).starts_with("You pack the gold.") and drawn_at(tab, :gold) == (2, 0)
}

test "a mouse that's dragged from the scenery onto the pack drops what's held, or takes it away" {
  tab = open_tab("/?pack=2")
  for is_away in [false, true] {
    tab.click("Gold")
    tab.point_at(css("#pack"), 5, 200)
    tab.pointer_down()
    tab.point_at(css("#pack svg"), 300, -50)
    if is_away { tab.point_at(css("#pack"), 5, 100) }
    tab.pointer_up()
    expect drawn_at(tab, :gold) == (if is_away { none } else { (2, 0) })
  }
}

test "scrolling the cards keeps Check's answer" {
  tab = open_sized(26, 390, 750, has_touch: true)
  tab.tap("Check")
  first = middle(tab, "#card-crown")
  swipe(tab, at(300, first.y), -200, 0)
  expect middle(tab, "#card-crown").x < first.x - 100.0
  expect news(tab) == "This can’t be finished as it lies. Take out the ingot and the eggs."
}

test "scrolling the cards keeps what's held, and a tap still picks a card" {
  tab = open_sized(1, 390, 750, has_touch: true)
  tap(tab, middle(tab, "#pack .piece[data-item=blanket]"))
  tab.tap("rolled")
  crown = middle(tab, "#card-crown")
  swipe(tab, crown, -60, 0)
  expect middle(tab, "#card-crown").x < crown.x
  expect in_hand(tab) == "Blanket" and tab.attribute("rolled", "aria-pressed") == "true"
  tab.tap("Crown")
  expect in_hand(tab) == "Crown"
}

// The cards scroll sideways up to 896 pixels wide, and upward from there.
const sizes = [(390, 800), (896, 800), (897, 520), (1200, 480)]

fn along_cards(width: Int, from: Pixels, along: F64, across: F64) -> Pixels {
  if width <= 896 {
    at(from.x + along, from.y + across)
  } else {
    at(from.x + across, from.y + along)
  }
}

// The middles of the cards that are well inside their list.
fn cards_in_view(tab: BrowserTab) -> List<Pixels> {
  list = tab.bounding_box(css(".belongings"))
  tab.bounding_boxes(css(".belonging"))
    .map(it => at(it.x + it.width / 2.0, it.y + it.height / 2.0))
    .filter(
      it => list.x + 70.0 < it.x < list.x + list.width - 70.0
        and list.y + 10.0 < it.y < list.y + list.height - 10.0
    )
}

test "however the cards are scrolled, nothing else changes, even for a moment" {
  set_time_limit(240s)
  ((width, height), is_holding) = (each(sizes), each(false, true))
  tab = open_sized(26, width, height, has_touch: true)
  bag = Quest(26).start.stuffing(:ingot, :pot) else panic("the pot is packed, and empty")
  tab.visit(link_to(26, bag.pieces))
  tab.tap("Check")
  if is_holding { handle(tab, :pot, "r up left") }
  before = situation(tab)

  var rng = random.new(width), scrolls = 0
  for i in 0..8 {
    (from, way) =
      (rng.choice(cards_in_view(tab)) else panic("some show"), if i % 2 == 0 { -1.0 } else { 1.0 })
    crown = middle(tab, "#card-crown")
    touch(tab, from)

    // A finger wobbles before the browser decides, and then goes on at a slant.
    slide(tab, along_cards(width, from, way * F64(rng.below(8)), F64(rng.between(-9, 9))))
    expect situation(tab) == before
    slide(tab, along_cards(width, from, way * 65.0, F64(rng.between(-30, 30))))
    tab.finger_up()
    expect situation(tab) == before
    if middle(tab, "#card-crown") != crown { scrolls += 1 }
  }

  expect scrolls >= 4
}

test "a swipe across the cards lifts one, and a drag to the pack packs it" {
  set_time_limit(120s)
  (width, height) = each(sizes)
  tab = open_sized(26, width, height, has_touch: true)
  tab.tap("Tip out")
  tab.tap("Pot")
  crown = middle(tab, "#card-crown")
  touch(tab, crown)
  slide(tab, along_cards(width, crown, 10, -40))
  expect in_hand(tab) == "Crown" and tab.count(css(".dragged")) == 1
  slide(tab, middle(tab, "#pack .cells"))
  tab.finger_up()
  expect news(tab) == "You pack the crown." and in_hand(tab) is none
}

test "the wheel only scrolls the cards too" {
  tab = open_sized(26, 1200, 480)
  tab.hover("Mail shirt")
  handle(tab, :pot, "r up left")
  (before, crown) = (situation(tab), middle(tab, "#card-crown"))
  tab.scroll_by("Mail shirt", 0, 100)
  expect middle(tab, "#card-crown") != crown and situation(tab) == before
}
