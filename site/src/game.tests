import random
import test_tabs { BrowserTab, open_tab }
import ./items { Item }
import ./playing { drawn_at, handle, news, on_cards, tally }

with test_tabs

test "tipping out can be undone and redone" {
  tab = open_tab("/")
  tab.click("Tip out")
  expect tally(tab) == "0 of 4 packed" and tab.is_disabled("Tip out")
  tab.press("ctrl+z")
  expect drawn_at(tab, :blanket) == (1, 1) and tab.is_disabled("Undo")
  tab.click("Redo")
  expect tally(tab) == "0 of 4 packed"
}

// The things that the news names between these words and the end of their sentence.
fn named_after(tab: BrowserTab, opening: Str) -> List<Item> {
  said = news(tab)
  rest = said.cut_text(opening).1 else return []
  sentence = rest.replace("!", ".").cut('.').0
  Item.all.filter(item => sentence.contains("the {item.noun()}"))
}

test "after any move, the news names just what else has left, and just what's overloaded" {
  set_time_limit(480s)
  tab = open_tab("/")
  tab.click("Mute")
  var rng = random.new(1), spills = 0, overloads = 0
  for number in [2, 3, 12, 19, 26] {
    tab.visit("/?pack={number}")
    for _ in 0..40 {
      before = on_cards(tab, ".packed")
      moved = if tab.is_enabled("Hint") and rng.below(2) == 0 { none } else { rng.choice(before) }
      if moved is some(item) {
        handle(tab, item, if rng.below(3) == 0 { "f enter escape" } else { "backspace" })
        if news(tab).starts_with("There’s no room") { continue }
      } else {
        tab.click("Hint")
      }

      after = on_cards(tab, ".packed")
      spilled = before.filter(item => moved != item and not after.has(item))
      strained = on_cards(tab, ".overloaded")
      if moved is none {
        expect named_after(tab, "You take out ") == spilled
          and not news(tab).contains("That leaves")
      } else {
        expect named_after(tab, " That leaves ") == spilled
      }

      expect named_after(tab, " There’s too much on ") == strained
      if moved is not none and news(tab).starts_with("You take out") {
        spills += spilled.size
        overloads += strained.size
      }
    }
  }

  // The draws did reach both of the things that can follow taking out.
  expect spills > 0 and overloads > 0
}
