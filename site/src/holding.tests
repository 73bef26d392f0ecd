import test_tabs { open_tab }
import ./playing { card, handle, news, walk_home }

with test_tabs

test "dropping a piece where it was leaves nothing to undo" {
  tab = open_tab("/")
  handle(tab, :blanket, "enter")
  expect tab.is_disabled("Undo")
}

test "an undo empties the hand, so that a boot can't bring back a bottle that has left it" {
  tab = open_tab("/?pack=3")
  handle(tab, :bottle, "right enter")
  handle(tab, :boot, "ctrl+z")
  handle(tab, :boot, "enter")
  expect card(tab, :boot) == "weighs 2 · bears 8, packed"
}

test "a thing on the ground keeps the form that it was given, until the pack is started over" {
  tab = open_tab("/?pack=1")
  for label in ["Crown", "unhinged", "Put back", "Tip out", "Undo", "Crown"] { tab.click(label) }
  expect tab.attribute("unhinged", "aria-pressed") == "true"
  tab.click("Put back")
  _ = walk_home(tab)
  for label in ["Start over", "Crown"] { tab.click(label) }
  expect tab.attribute("whole", "aria-pressed") == "true"
}

test "taking out the boot says that its bottle has gone too" {
  tab = open_tab("/?pack=3")
  handle(tab, :bottle, "right enter")
  handle(tab, :boot, "backspace")
  expect news(tab) == "You take out the boot. That leaves the bottle on the ground."
}

test "taking out the bread says what's overloaded" {
  tab = open_tab("/?pack=2")
  tab.press_in("Bread", "enter")
  tab.click("Take out")
  expect news(tab) == "You take out the bread. There’s too much on the eggs!"
}
