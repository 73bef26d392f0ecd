import test_tabs { BrowserTab, css }
import ../bags { Bag }
import ../items { Item }
import ../loads { Loads }
import ../playing { handle, open_sized }
import ../quests { Quest }

with test_tabs

const figure = css("#pack .arrow text")

fn amounts(tab: BrowserTab) -> List<Text> { tab.texts(figure).sorted() }

test "a phone shows the amounts onto the held bread and from it, until it's put back" {
  tab = open_sized(12, 390, 800, has_touch: true)
  expect amounts(tab).is_empty()
  tab.tap("Bread")
  expect amounts(tab) == ["1.5", "2.9", "3.4"]

  // There's no room for it upright, so it's still shown where it lay.
  tab.tap("Turn")
  expect tab.count(css(".misfit")) == 1 and amounts(tab) == ["1.5", "2.9", "3.4"]
  tab.tap("Put back")
  expect amounts(tab).is_empty()
}

test "a phone's amounts follow the preview, and there are none for contents" {
  tab = open_sized(3, 390, 800, has_touch: true)
  tab.tap("Crown")
  expect amounts(tab).is_empty()
  handle(tab, :bottle, "right")
  expect tab.count(css("#pack .cutaway")) == 1 and amounts(tab).is_empty()
  tab.press("enter")

  // The boot and its bottle weigh 4. With the rope out, the crown of 6 fits only beside them.
  handle(tab, :rope, "backspace")
  tab.tap("Boot")
  expect amounts(tab) == ["4"]
  handle(tab, :crown, "r right right")
  expect amounts(tab).is_empty()
  tab.press("left")
  tab.press("left")
  expect amounts(tab) == ["6"]
}

test "a wider screen shows each amount once, and the same whatever is held" {
  tab = open_sized(12, each(481, 1280), 800, has_touch: true)
  (figures, boxes) = (tab.texts(figure), tab.bounding_boxes(css("#pack .arrow")))
  expect figures.size == Loads(Quest(12).start).presses.size
  tab.tap("Bread")
  expect tab.texts(figure).sorted() == figures.sorted()
  expect Set.of(tab.bounding_boxes(css("#pack .arrow")).map(it => "{it.x} {it.y} {it.width}"))
    == Set.of(boxes.map(it => "{it.x} {it.y} {it.width}"))
}

// The amounts of the arrows that start or end in the item.
fn amounts_for(item: Item, bag: Bag) -> List<Text> {
  presses = Loads(bag).presses.filter(
    press => [press.cell, press.cell.below()].any(cell => bag.piece_at(cell)?.item() == item)
  )
  presses.map(press => press.amount.figure()).sorted()
}

test "whatever is held on a phone, just its amounts show, large and clear of all else" {
  set_time_limit(120s)
  (number, (width, height)) = (each(2, 12, 19), each((320, 568), (390, 800), (480, 900)))
  tab = open_sized(number, width, height, has_touch: true)
  bag = Quest(number).start
  for piece in bag.pieces {
    tab.tap(piece.item().label)
    expect amounts(tab) == amounts_for(piece.item(), bag)

    (arrows, tags) =
      (tab.bounding_boxes(css("#pack .arrow")), tab.bounding_boxes(css("#pack .tag")))
    expect arrows.size == Loads(bag).presses.size
    for arrow in tab.bounding_boxes(css("#pack .arrow.large")) {
      expect arrows.count(it => it.overlaps(arrow)) == 1 and not tags.any(it => it.overlaps(arrow))
    }

    // Each figure is within its arrow's width, and is larger than the figures on the tags.
    tag_height = tab.bounding_boxes(css("#pack .tag text"))[0].height
    outlines = tab.bounding_boxes(css("#pack .arrow.large path"))
    for index, text in tab.bounding_boxes(figure) {
      expect text.width < outlines[index].width and text.height > max(tag_height, 11.0)
    }
  }
}
