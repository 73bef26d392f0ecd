// What the tests of scrolling share, whether by touch or by mouse.
import random { Rng }
import test_tabs { BrowserTab, css }
import ./items { Item }
import ./playing { handle, in_hand }
import ./pointer { Pixels }

pub const whole_page = css(".page")

// Points are measured from the window's top left corner, so that no step scrolls to its target.
pub fn at(x: F64, y: F64) -> Pixels { Pixels { x, y } }

pub fn middle(tab: BrowserTab, selector: Str) -> Pixels {
  box = tab.bounding_box(css(selector))
  at(box.x + box.width / 2.0, box.y + box.height / 2.0)
}

// The bag, the news, and the hand with its form, turn, contents and aim.
pub fn situation(tab: BrowserTab) -> List<Text?> {
  var seen: List<Text?> = [tab.screen(), in_hand(tab)]
  for item in Item.all {
    for (selector, name) in [
      ("#pack .piece[data-item={item.name}]", "style"),
      ("#card-{item.name} .art", "transform"),
    ] {
      if tab.is_visible(css(selector)) { seen.push(tab.attribute(css(selector), name)) }
    }
  }

  seen
}

// Leaves Check's answer in the news of pack 3. Or leaves the boot in the hand, turned, with the
// bottle in it, and aimed away from where it lies.
pub fn prepare(tab: BrowserTab, is_holding: Bool) {
  handle(tab, :bottle, "right enter")
  handle(tab, :rope, "backspace")
  tab.press_in("Check", "enter")
  if is_holding { handle(tab, :boot, "r left") }
  expect tab.is_visible("in the boot") and (in_hand(tab) == "Boot") == is_holding
}

// Half of these are in the sky just beside the pack, over a pocket.
pub fn point_on_scenery(tab: BrowserTab, is_left: Bool, edit rng: Rng) -> Pixels {
  (box, cells) = (tab.bounding_box(css("#pack")), tab.bounding_box(css("#pack .cells")))
  cell = cells.width / 4.0
  (gap, y) = if rng.below(2) == 0 {
    (cell * 0.55, cells.y + cell * (0.2 + 1.2 * rng.float()))
  } else {
    (cell + rng.float() * (cells.x - box.x - cell - 2.0), cells.y + cells.height * rng.float())
  }

  at(if is_left { cells.x - gap } else { cells.x + cells.width + gap }, y)
}
