import test_tabs { css, open_tab, wait }
import ../playing { drawn_at, handle, solve_first_pack, tally, walk_home }

with test_tabs

test "the walk ends by showing what became of each thing, and why" {
  tab = open_tab("/?pack=2")
  tab.click("Walk home")
  expect tab.is_visible("Was that a crunch?") and tab.count(css(".fate")) == 0
  wait(walk_time)
  expect tab.is_visible("Home, without the crown")
  expect tab.texts(css(".unpacked strong")) == ["Crown", "Gold", "Bread", "Ingot", "Eggs"]
  expect tab.texts(css(".fate")) == ["Left behind", "Intact", "Crumbs", "Intact", "Scrambled"]
  expect tab.texts(css(".unpacked small"))
    == ["load 0, limit 40", "load 8, limit 2", "load 0, limit 50", "load 9, limit 0"]
}

test "a perfect pack earns three stars, and leads to the next" {
  tab = open_tab("/")
  solve_first_pack(tab)
  expect walk_home(tab) == "Everything is home: 3 of 3 stars"
  expect tab.count(css(".worn-crown")) == 1
  tab.click("Next pack")
  expect tab.texts(css("h2")) == ["The Griffin’s Roost"] and tab.is_disabled("Undo")
}

test "the crown alone earns one star, and none if it's crushed" {
  tab = open_tab("/")
  tab.click("Tip out")
  handle(tab, :crown, "enter")
  expect walk_home(tab) == "The crown is home, at a price: 1 of 3 stars"
  tab.click("Back to the pack")
  handle(tab, :flail, "enter")
  expect walk_home(tab) == "The crown didn’t make it: 0 of 3 stars"
  expect tab.count(css(".worn-crown")) == 0
}

test "a hint costs the third star even if it's undone, until the pack is started over" {
  tab = open_tab("/")
  tab.click("Hint")
  tab.click("Undo")
  solve_first_pack(tab)
  expect walk_home(tab) == "Everything is home: 2 of 3 stars"
  tab.click("Start over")
  solve_first_pack(tab)
  expect walk_home(tab) == "Everything is home: 3 of 3 stars"
}

test "undoing Start over brings back the packing, and the hint that it cleared" {
  tab = open_tab("/")
  for _ in 0..3 { tab.click("Hint") }
  expect walk_home(tab) == "Everything is home: 2 of 3 stars"
  tab.click("Start over")
  expect tally(tab) == "3 of 4 packed"
  tab.click("Undo")
  expect tally(tab) == "4 of 4 packed"
  if each(false, true) { tab.reload() }
  expect walk_home(tab) == "Everything is home: 2 of 3 stars"
  tab.click("Start over")
  solve_first_pack(tab)
  expect walk_home(tab) == "Everything is home: 3 of 3 stars"
}

test "Start over is one step, with the earlier steps behind it" {
  tab = open_tab("/")
  solve_first_pack(tab)
  _ = walk_home(tab)
  tab.click("Start over")
  tab.press("ctrl+z")
  expect walk_home(tab) == "Everything is home: 3 of 3 stars"
  tab.click("Back to the pack")
  tab.click("Undo")
  expect tab.texts(css(".place")) == ["left out", "packed", "packed", "packed"]
  expect drawn_at(tab, :blanket) == (0, 2) and drawn_at(tab, :bottle) == (3, 0)
}

test "Start over leaves nothing to redo, even from the opening bag" {
  tab = open_tab("/")
  tab.click(each("Hint", "Tip out"))
  tab.click("Undo")
  _ = walk_home(tab)
  tab.click("Start over")
  expect tab.is_disabled("Redo") and tab.is_enabled("Undo")
}

test "redoing Start over doesn't clear the hint again" {
  tab = open_tab("/")
  tab.click("Hint")
  _ = walk_home(tab)
  for label in ["Start over", "Undo", "Redo"] { tab.click(label) }
  solve_first_pack(tab)
  expect walk_home(tab) == "Everything is home: 2 of 3 stars"
}

test "what's only previewed isn't carried home, and the pack can't be changed on the road" {
  tab = open_tab("/")
  tab.click("Tip out")
  handle(tab, :crown, "right")
  expect walk_home(tab) == "Home, without the crown: 0 of 3 stars"
  tab.press("ctrl+z")
  expect tab.count(css(".fate", text: "Left behind")) == 4
}

test "the pack after the last is the first" {
  set_time_limit(120s)
  tab = open_tab("/?pack=500")
  _ = walk_home(tab)
  tab.click("Next pack")
  expect tab.address() == "/?pack=1" and tally(tab) == "3 of 4 packed"
}
