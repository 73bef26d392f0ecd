import test_tabs { css, open_tab }
import ./playing { card, drawn_at, handle, news, solve_first_pack, tally }

with test_tabs

test "the first pack can be solved by the keys, as its advice says" {
  tab = open_tab("/")
  expect tally(tab) == "3 of 4 packed"
  solve_first_pack(tab)
  expect tally(tab) == "4 of 4 packed"
  expect drawn_at(tab, :crown) == (0, 0) and drawn_at(tab, :bottle) == (3, 0)
  expect tab.texts(css(".tag")) == ["0/3", "8/14", "10/30", "0/3"]
  expect tab.is_focused("Crown")
}

test "a piece that there's no room for stays in the hand" {
  tab = open_tab("/")
  handle(tab, :crown, "enter")
  expect news(tab) == "There’s no room for the crown there."
  expect tab.count(css(".misfit")) == 1 and card(tab, :crown) == "weighs 6 · bears 3, left out"
  tab.press("escape")
  expect tab.count(css(".misfit")) == 0
}

test "a move is only a preview until it's dropped" {
  tab = open_tab("/")
  handle(tab, :blanket, "f")
  expect drawn_at(tab, :blanket) == (0, 2) and drawn_at(tab, :bottle) == (1, 1)
  tab.press("escape")
  expect drawn_at(tab, :blanket) == (1, 1) and drawn_at(tab, :bottle) == (1, 0)
}

test "a bottle in the boot adds to its weight, and falls out when the boot is folded" {
  tab = open_tab("/?pack=3")
  handle(tab, :bottle, "right enter")
  expect news(tab) == "You stuff the bottle into the boot."
  expect card(tab, :boot) == "weighs 4 · bears 8, packed"
  expect card(tab, :bottle) == "weighs 2 · bears 3, in the boot"

  handle(tab, :boot, "f f enter")
  expect tab.count(css("#pack .cutaway")) == 1
  handle(tab, :boot, "f enter")
  expect news(tab) == "You pack the boot. That leaves the bottle on the ground."
  expect card(tab, :boot) == "weighs 2 · bears 8, packed"
}

test "taking the gold out spares the bread, but not the eggs" {
  tab = open_tab("/?pack=2")
  handle(tab, :gold, "backspace")
  expect card(tab, :bread) == "weighs 1 · bears 2, packed"
  expect card(tab, :eggs) == "weighs 1 · bears 0, overloaded"
}
