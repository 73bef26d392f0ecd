import random
import test_tabs { BrowserTab, css, open_tab }
import ./items { Item }
import ./playing { card, drawn_at, handle, in_hand, news, tally, walk_home }

with test_tabs

test "tipping out can be undone and redone" {
  tab = open_tab("/")
  tab.click("Tip out")
  expect tally(tab) == "0 of 4 packed" and tab.is_disabled("Tip out")
  tab.press("ctrl+z")
  expect drawn_at(tab, :blanket) == (1, 1) and tab.is_disabled("Undo")
  tab.click("Redo")
  expect tally(tab) == "0 of 4 packed"
}

test "dropping a piece where it was leaves nothing to undo" {
  tab = open_tab("/")
  handle(tab, :blanket, "enter")
  expect tab.is_disabled("Undo")
}

test "an undo empties the hand, so that a boot can't bring back a bottle that has left it" {
  tab = open_tab("/?pack=3")
  handle(tab, :bottle, "right enter")
  handle(tab, :boot, "ctrl+z")
  handle(tab, :boot, "enter")
  expect card(tab, :boot) == "weighs 2 · bears 8, packed"
}

test "a thing on the ground keeps the form that it was given, until the pack is started over" {
  tab = open_tab("/?pack=1")
  for label in ["Crown", "unhinged", "Put back", "Tip out", "Undo", "Crown"] { tab.click(label) }
  expect tab.attribute("unhinged", "aria-pressed") == "true"
  tab.click("Put back")
  _ = walk_home(tab)
  for label in ["Start over", "Crown"] { tab.click(label) }
  expect tab.attribute("whole", "aria-pressed") == "true"
}

test "hints clear the way, say what they did, and stop when the pack is solved" {
  tab = open_tab("/?pack=2")
  tab.click("Hint")
  expect news(tab) == "You take out the gold, the bread and the eggs."
  for _ in 0..4 { tab.click("Hint") }
  expect tally(tab) == "5 of 5 packed" and tab.is_disabled("Hint")
}

test "a hint takes out the fewest in one step, and the next ones leave the boot where it fell" {
  tab = open_tab("/?pack=3")
  tab.click("Hint")
  expect news(tab) == "You take out the rope and the bottle." and drawn_at(tab, :boot) == (2, 1)
  tab.click("Undo")
  expect on_cards(tab, ".packed") == [:rope, :boot, :bottle] and tab.is_disabled("Undo")
  tab.click("Redo")
  expect on_cards(tab, ".packed") == [:boot]

  var said = List<Text>()
  for _ in 0..3 {
    tab.click("Hint")
    said.push(news(tab))
    expect drawn_at(tab, :boot) == (2, 1)
  }

  expect said.has("You stuff the bottle into the boot.") and tab.is_disabled("Hint")
}

test "a hint puts back what's held, and judges the bag and not the preview" {
  tab = open_tab("/")
  handle(tab, :blanket, "f")
  tab.click("Hint")
  expect news(tab) == "You take out the bottle." and in_hand(tab) is none
  expect drawn_at(tab, :blanket) == (1, 1)
}

test "taking out the boot says that its bottle has gone too" {
  tab = open_tab("/?pack=3")
  handle(tab, :bottle, "right enter")
  handle(tab, :boot, "backspace")
  expect news(tab) == "You take out the boot. That leaves the bottle on the ground."
}

test "taking out the bread says what's overloaded" {
  tab = open_tab("/?pack=2")
  tab.press_in("Bread", "enter")
  tab.click("Take out")
  expect news(tab) == "You take out the bread. There’s too much on the eggs!"
}

// The things whose cards match the selector.
fn on_cards(tab: BrowserTab, selector: Str) -> List<Item> {
  labels = tab.texts(css(".belonging{selector} strong"))
  Item.all.filter(item => labels.has(item.label))
}

// The things that the news names between these words and the end of their sentence.
fn named_after(tab: BrowserTab, opening: Str) -> List<Item> {
  said = news(tab)
  rest = said.cut_text(opening).1 else return []
  sentence = rest.replace("!", ".").cut('.').0
  Item.all.filter(item => sentence.contains("the {item.noun()}"))
}

test "after any move, the news names just what else has left, and just what's overloaded" {
  set_time_limit(480s)
  tab = open_tab("/")
  tab.click("Mute")
  var rng = random.new(1), spills = 0, overloads = 0
  for number in [2, 3, 12, 19, 26] {
    tab.visit("/?pack={number}")
    for _ in 0..40 {
      before = on_cards(tab, ".packed")
      moved = if tab.is_enabled("Hint") and rng.below(2) == 0 { none } else { rng.choice(before) }
      if moved is some(item) {
        handle(tab, item, if rng.below(3) == 0 { "f enter escape" } else { "backspace" })
        if news(tab).starts_with("There’s no room") { continue }
      } else {
        tab.click("Hint")
      }

      after = on_cards(tab, ".packed")
      spilled = before.filter(item => moved != item and not after.has(item))
      strained = on_cards(tab, ".overloaded")
      if moved is none {
        expect named_after(tab, "You take out ") == spilled
          and not news(tab).contains("That leaves")
      } else {
        expect named_after(tab, " That leaves ") == spilled
      }

      expect named_after(tab, " There’s too much on ") == strained
      if moved is not none and news(tab).starts_with("You take out") {
        spills += spilled.size
        overloads += strained.size
      }
    }
  }

  // The draws did reach both of the things that can follow taking out.
  expect spills > 0 and overloads > 0
}
