import test_tabs { css, open_tab }
import ./playing { card, drawn_at, handle, news }

with test_tabs

test "tipping out can be undone and redone" {
  tab = open_tab("/")
  tab.click("Tip out")
  expect tab.texts(css(".tally")) == ["0 of 4 packed"] and tab.is_disabled("Tip out")
  tab.press("ctrl+z")
  expect drawn_at(tab, :blanket) == (1, 1) and tab.is_disabled("Undo")
  tab.click("Redo")
  expect tab.texts(css(".tally")) == ["0 of 4 packed"]
}

test "dropping a piece where it was leaves nothing to undo" {
  tab = open_tab("/")
  handle(tab, :blanket, "enter")
  expect tab.is_disabled("Undo")
}

test "an undo empties the hand, so that a boot can't bring back a bottle that has left it" {
  tab = open_tab("/?pack=3")
  handle(tab, :bottle, "right enter")
  handle(tab, :boot, "ctrl+z")
  handle(tab, :boot, "enter")
  expect card(tab, :boot) == "weighs 2 · bears 8, packed"
}

test "hints clear the way, say what they did, and stop when the pack is solved" {
  tab = open_tab("/?pack=2")
  tab.click("Hint")
  expect news(tab) == "You pack the gold. That leaves the eggs on the ground."
  for _ in 0..3 { tab.click("Hint") }
  expect tab.texts(css(".tally")) == ["5 of 5 packed"] and tab.is_disabled("Hint")
}

test "taking out the boot says that its bottle has gone too" {
  tab = open_tab("/?pack=3")
  handle(tab, :bottle, "right enter")
  handle(tab, :boot, "backspace")
  expect news(tab) == "You take out the boot. That leaves the bottle on the ground."
}

test "taking out the bread says what's overloaded" {
  tab = open_tab("/?pack=2")
  tab.press_in("Bread", "enter")
  tab.click("Take out")
  expect news(tab) == "You take out the bread. There’s too much on the eggs!"
}
