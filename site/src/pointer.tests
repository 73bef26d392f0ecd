// Playing by mouse, and the rules that a finger shares with it. touch.tests has the rest.
import random { Rng }
import test_tabs { BrowserTab, css, open_tab }
import ./bags { Bag }
import ./hands { Hand }
import ./items { Item }
import ./pieces { Piece }
import ./playing { card, drawn_at, handle, in_hand, news, open_sized, packing, tally, walk_home }
import ./quests { Quest }
import ./scrolling { middle, point_on_scenery, prepare, situation, whole_page }

with test_tabs

const pack = css("#pack svg")

fn click_at(tab: BrowserTab, x: F64, y: F64) {
  grab(tab, x, y)
  tab.pointer_up()
}

fn grab(tab: BrowserTab, x: F64, y: F64) {
  tab.point_at(pack, x, y)
  tab.pointer_down()
}

fn grab_card(tab: BrowserTab, item: Item) {
  tab.hover(item.label)
  tab.pointer_down()
}

fn release_at(tab: BrowserTab, x: F64, y: F64) {
  tab.point_at(pack, x, y)
  tab.pointer_up()
}

// Lets go when the middle of the dragged picture is at the point, wherever that puts the pointer.
fn release_middle_at(tab: BrowserTab, x: F64, y: F64) {
  tab.point_at(pack, x, y)
  (cells, dragged) = (tab.bounding_box(css("#pack .cells")), tab.bounding_box(css(".dragged")))
  scale = 400.0 / cells.width
  off_x = (dragged.x + dragged.width / 2.0 - cells.x) * scale - x
  off_y = (dragged.y + dragged.height / 2.0 - cells.y) * scale - y
  release_at(tab, x - off_x, y - off_y)
}

test "the first pack can be solved by clicking and dragging" {
  tab = open_tab("/")
  click_at(tab, 150, 150)
  tab.click("rolled")
  tab.click("Drop")
  expect drawn_at(tab, :blanket) == (0, 2)

  click_at(tab, 150, 150)
  tab.click("Turn")
  click_at(tab, 350, 100)
  expect drawn_at(tab, :bottle) == (3, 0)

  grab_card(tab, :crown)
  release_at(tab, 150, -60)
  expect drawn_at(tab, :crown) == (0, 0) and news(tab) == "You pack the crown."
}

test "the first pack is won by the steps in README.md" {
  tab = open_tab("/?pack=1")
  for label in ["Blanket", "rolled", "Drop", "Bottle", "Turn"] { tab.click(label) }
  click_at(tab, 350, 50)
  tab.click("Crown")
  click_at(tab, 50, 50)
  expect walk_home(tab) == "Everything is home: 3 of 3 stars"
}

test "a drag shows the loads that it would cause, and a key can turn the piece on the way" {
  tab = open_tab("/")
  grab(tab, 200, 50)
  tab.point_at(pack, 50, 100)
  tab.press("r")
  expect tab.texts(css(".tag")) == ["0/14", "4/30", "0/3"]
  tab.pointer_up()
  expect drawn_at(tab, :bottle) == (0, 1)
}

test "a right click turns the piece in hand" {
  tab = open_tab("/")
  click_at(tab, 200, 50)
  tab.point_at(pack, 350, 100)
  tab.right_click(pack)
  click_at(tab, 350, 100)
  expect drawn_at(tab, :bottle) == (3, 1)
}

test "a piece goes back if there's no room, and comes out if it's dragged away" {
  tab = open_tab("/")
  grab(tab, 200, 350)
  release_at(tab, 200, 50)
  expect news(tab) == "There’s no room for the flail there." and drawn_at(tab, :flail) == (0, 3)
  expect in_hand(tab) is none

  grab(tab, 200, 350)
  release_at(tab, 700, 350)
  expect drawn_at(tab, :flail) is none and drawn_at(tab, :blanket) == (1, 2)
}

test "a click where there's no room leaves the piece in the hand, as it was shaped" {
  tab = open_tab("/")
  for label in ["Blanket", "rolled", "Turn"] { tab.click(label) }
  click_at(tab, 200, 200)
  expect news(tab) == "There’s no room for the blanket there." and tab.is_disabled("Undo")
  expect in_hand(tab) == "Blanket" and tab.attribute("rolled", "aria-pressed") == "true"
  expect tab.attribute(css("#card-blanket svg"), "viewBox") == "-100 0 300 400"

  tab.click("Turn")
  click_at(tab, 200, 250)
  expect drawn_at(tab, :blanket) == (0, 2) and in_hand(tab) is none
}

test "a bottle is dragged into the boot, travels with it, and is pulled out by itself" {
  tab = open_tab("/?pack=3")
  grab(tab, 100, 150)
  release_at(tab, 250, 100)
  expect card(tab, :bottle) == "weighs 2 · bears 3, in the boot"

  grab(tab, 50, 350)
  release_at(tab, 700, 350)
  grab(tab, 250, 350)
  release_at(tab, 50, 350)
  expect drawn_at(tab, :boot) == (0, 1) and tab.texts(css(".arrow")) == ["4"]

  grab(tab, 50, 150)
  release_at(tab, 300, 50)
  expect drawn_at(tab, :boot) == (0, 1) and drawn_at(tab, :bottle) == (2, 3)
}

test "Escape in the middle of a drag leaves the pack as it was" {
  tab = open_tab("/")
  grab(tab, 200, 200)
  tab.point_at(pack, 700, 200)
  expect tab.count(css(".dragged")) == 1
  tab.press("escape")
  expect tab.count(css(".dragged")) == 0
  tab.pointer_up()
  expect drawn_at(tab, :blanket) == (1, 1)
}

test "no stroke from a card changes the pack, unless it gets there" {
  set_time_limit(120s)
  is_finger = each(false, true)
  tab = open_tab("/")
  items = [Item.crown, Item.blanket, Item.flail, Item.bottle]
  var rng = random.new(1)
  for reach in [4, 8, 12, 16, 30, 50] {
    for item in items {
      (x, y) = (F64(50 + rng.between(-reach, reach)), F64(50 + rng.between(-reach, reach)))
      if is_finger {
        tab.finger_down(item.label, 50, 50)
        tab.finger_move(item.label, x, y)
        tab.finger_up()
      } else {
        tab.point_at(item.label, 50, 50)
        tab.pointer_down()
        tab.point_at(item.label, x, y)
        tab.pointer_up()
      }

      expect tab.is_disabled("Undo") and tally(tab) == "3 of 4 packed"
    }
  }
}

test "a card that's dragged through the pack and away takes its thing out" {
  tab = open_tab("/")
  grab_card(tab, :blanket)
  tab.point_at(pack, 200, 200)
  release_at(tab, 700, 200)
  expect drawn_at(tab, :blanket) is none and news(tab) == "You take out the blanket."
}

test "a piece that's gripped by its corner moves as far as the pointer does" {
  tab = open_tab("/")
  grab(tab, 115, 280)
  release_at(tab, 195, 280)
  expect drawn_at(tab, :blanket) == (2, 1)
}

test "a piece that's clicked by its corner lands where it's shown" {
  tab = open_tab("/")
  click_at(tab, 115, 280)
  tab.point_at(pack, 215, 280)
  expect drawn_at(tab, :blanket) == (2, 1)
  click_at(tab, 215, 280)
  expect drawn_at(tab, :blanket) == (2, 1)
}

test "a piece that's gripped by its end and turned isn't thrown out while it's in the pack" {
  tab = open_tab("/")
  tab.click("Tip out")
  handle(tab, :flail, "f enter")
  grab(tab, 385, 350)
  tab.point_at(pack, 360, 200)
  tab.press("r")
  release_middle_at(tab, 350, 200)
  expect drawn_at(tab, :flail) == (3, 0)
}

// Presses on any part of the piece, which is packed.
fn grab_anywhere(tab: BrowserTab, piece: Piece, edit rng: Rng) {
  (x, y) = drawn_at(tab, piece.item()) else panic("it's packed")
  cell = rng.choice(piece.shape().cells) else panic("it has cells")
  grab(
    tab,
    F64((x + cell.x) * 100 + rng.between(10, 90)),
    F64((y + cell.y) * 100 + rng.between(10, 90)),
  )
}

// Turns or reshapes what's in the hand, or leaves it alone, and returns it as it is then.
fn fiddle(tab: BrowserTab, piece: Piece, edit rng: Rng) -> Piece {
  (key, changed) = match rng.below(4) {
    0 => return piece
    1 => ("f", piece.reshaped(piece.form.next()))
    else => ("r", piece.turned())
  }

  tab.press(key)
  changed
}

test "however a piece is gripped, turned and reshaped, it goes where it's shown" {
  set_time_limit(120s)
  (item, is_dragged) = (each(Item.crown, Item.flail), each(false, true))
  tab = open_tab("/")
  tab.click("Tip out")
  handle(tab, item, "enter")
  var piece = Piece { form: item.usual_form() }, rng = random.new(Int(item))
  for _ in 0..15 {
    grab_anywhere(tab, piece, edit rng)
    if is_dragged { tab.point_at(pack, 200, -50) } else { tab.pointer_up() }
    piece = fiddle(tab, piece, edit rng)

    if is_dragged {
      shape = piece.shape()
      column = rng.between(0, 4 - shape.width)
      release_middle_at(tab, F64(column * 100 + shape.width * 50), F64(400 - shape.height * 50))
      expect drawn_at(tab, item) == (column, 4 - shape.height)
    } else {
      (x, y) = (F64(rng.below(400)), F64(rng.below(400)))
      tab.point_at(pack, x, y)
      shown = drawn_at(tab, item)
      click_at(tab, x, y)
      expect drawn_at(tab, item) == shown and news(tab) == "You pack the {item.noun()}."
    }
  }
}

test "the bottle in a turned boot can be picked out from where it's drawn" {
  tab = open_tab("/?pack=3")
  tab.click("Tip out")
  handle(tab, :boot, "r enter")
  grab_card(tab, :bottle)
  release_at(tab, 50, 350)

  (cells, window) = (tab.bounding_box(css("#pack .cells")), tab.bounding_box(css("#pack .cutaway")))
  scale = 400.0 / cells.width
  click_at(tab, (window.x - cells.x) * scale + 20.0, (window.y - cells.y) * scale + 20.0)
  expect tab.attribute("Bottle", "aria-pressed") == "true"
}

// The keys that shape a piece, how it is then, and a point where the bag has no room for it.
data Miss { keys: List<Text>, piece: Piece, x: F64, y: F64 }

fn draw_miss(bag: Bag, piece: Piece, edit rng: Rng) -> Miss {
  loop {
    var shaped = piece, keys = List<Text>()
    if rng.below(2) == 0 {
      shaped = shaped.reshaped(shaped.form.next())
      keys.push("f")
    }

    for _ in 0..rng.below(4) {
      shaped = shaped.turned()
      keys.push("r")
    }

    // These are clear of the lines where a pixel would change the answer.
    x = F64(rng.below(4) * 100 + [30, 70][rng.below(2)])
    y = F64(rng.below(4) * 100 + [30, 70][rng.below(2)])
    hand = Hand { piece: shaped, aim: Point { x: x / 100.0, y: y / 100.0 } }
    if hand.dropped_into(bag) is none { return Miss { keys, piece: shaped, x, y } }
  }
}

// Every way to let go over the pack. In the last two, the stroke itself picks the thing up.
type Stroke = click | slide | from_held_card | from_card | from_card_holding_another

fn make_stroke(tab: BrowserTab, stroke: Stroke, miss: Miss, is_finger: Bool) {
  item = miss.piece.item()
  is_held = stroke is :click | :slide | :from_held_card
  if stroke is :from_card_holding_another { tab.click("Bottle") }
  if is_held {
    tab.click(item.label)
    for key in miss.keys { tab.press(key) }
  }

  (target, x, y) = match stroke {
    :click => (pack, miss.x, miss.y)
    :slide => (pack, 200.0, -50.0)
    else => (Text(item.label), 50.0, 50.0)
  }

  if is_finger {
    tab.finger_down(target, x, y)
    tab.finger_move(pack, miss.x, miss.y)
  } else {
    tab.point_at(target, x, y)
    tab.pointer_down()
    tab.point_at(pack, miss.x, miss.y)
  }

  if not is_held {
    for key in miss.keys { tab.press_in(item.label, key) }
  }

  if is_finger { tab.finger_up() } else { tab.pointer_up() }
}

test "a miss keeps what was held before the press, and changes neither the bag nor its steps" {
  set_time_limit(120s)
  (stroke, is_finger) = (each(Stroke.all), each(false, true))
  tab = open_tab("/?pack=3")
  opening = packing(tab)

  // This gives the boot some contents, and leaves one step to undo and one to redo.
  handle(tab, :bottle, "right enter")
  tab.click("Tip out")
  tab.click("Undo")
  before = packing(tab)
  bag = Quest(3).start.stuffing(:bottle, :boot) else panic("a boot holds a bottle")

  var rng = random.new(Int(stroke)), crown = Piece { form: :crown_whole }
  for item in [Item.boot, Item.crown, Item.rope, Item.boot, Item.crown, Item.boot] {
    miss = draw_miss(bag, bag.piece_of(item) else crown, edit rng)
    if item == :crown { crown = miss.piece }
    make_stroke(tab, stroke, miss, is_finger)
    expect news(tab) == "There’s no room for the {item.noun()} there."
    if stroke is :from_card | :from_card_holding_another {
      expect in_hand(tab) is none
    } else {
      expect in_hand(tab) == item.label
      expect tab.attribute(miss.piece.form.label, "aria-pressed") == "true"
      art = tab.attribute(css("#card-{item.name} .art"), "transform") else panic("it's drawn")
      expect art.contains("rotate({miss.piece.turns * 90})")
      expect card(tab, item).starts_with("weighs {miss.piece.weight()} ")
      if rng.below(2) == 0 { tab.click("Put back") } else { tab.press("escape") }
    }

    expect in_hand(tab) is none and packing(tab) == before
  }

  tab.click("Undo")
  expect packing(tab) == opening and tab.is_disabled("Undo")
  for _ in 0..2 { tab.click("Redo") }
  expect tally(tab) == "0 of 4 packed" and tab.is_disabled("Redo")
}

test "no mouse drag that stays on the scenery changes the bag, the hand or the news" {
  set_time_limit(120s)
  tab = open_tab("/?pack=3")
  prepare(tab, each(false, true))

  // Hovering aims a held thing, so each look is with the mouse in the same place.
  tab.hover(css(".brief h2"))
  before = situation(tab)
  var rng = random.new(1)
  for i in 0..12 {
    (from, by) =
      (point_on_scenery(tab, i % 2 == 0, edit rng), point_on_scenery(tab, i % 2 == 0, edit rng))
    tab.point_at(whole_page, from.x, from.y)
    tab.pointer_down()
    tab.point_at(whole_page, by.x, by.y)
    tab.point_at(whole_page, if i % 2 == 0 { 5.0 } else { by.x + 60.0 }, by.y - 30.0)
    tab.pointer_up()
    tab.hover(css(".brief h2"))
    expect situation(tab) == before
  }
}

test "a mouse that's dragged from the scenery onto the pack drops what's held, or takes it away" {
  tab = open_tab("/?pack=2")
  for is_away in [false, true] {
    tab.click("Gold")
    tab.point_at(css("#pack"), 5, 200)
    tab.pointer_down()
    tab.point_at(css("#pack svg"), 300, -50)
    if is_away { tab.point_at(css("#pack"), 5, 100) }
    tab.pointer_up()
    expect drawn_at(tab, :gold) == (if is_away { none } else { (2, 0) })
  }
}

test "the wheel only scrolls the cards too" {
  tab = open_sized(26, 1200, 480)
  tab.hover("Mail shirt")
  handle(tab, :pot, "r up left")
  (before, crown) = (situation(tab), middle(tab, "#card-crown"))
  tab.scroll_by("Mail shirt", 0, 100)
  expect middle(tab, "#card-crown") != crown and situation(tab) == before
}
