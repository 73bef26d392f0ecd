// The player's own packing, which is one Undo away from a link's until the next move.
import test_tabs { BrowserTab, css, open_tab }
import ./playing { handle, packing, solve_first_pack, tally, walk_home }

with test_tabs

const empty_link = "/?pack=2&bag=000000ff41d912"
const ingot_link = "/?pack=2&bag=000100942300c811ef5e"

fn open_without_eggs() -> BrowserTab {
  tab = open_tab("/?pack=2")
  handle(tab, :eggs, "backspace")
  tab
}

test "it outlasts a reload, another pack, the same link again, Undo and Redo" {
  set_time_limit(120s)
  tab = open_without_eggs()
  tab.visit(empty_link)
  tab.reload()
  tab.click("Packs")
  tab.click(css("a[href='?pack=7']"))
  tab.back()
  tab.visit(empty_link)
  expect tally(tab) == "0 of 5 packed" and tab.is_enabled("Undo")
  tab.click("Undo")
  expect tally(tab) == "3 of 5 packed"
  expect tab.texts(css(".belonging:not(.packed) strong")) == ["Crown", "Eggs"]
  tab.click("Redo")
  expect tally(tab) == "0 of 5 packed"
  tab.reload()
  tab.click("Undo")
  expect tally(tab) == "3 of 5 packed"
}

test "it outlasts two links in another tab" {
  set_time_limit(120s)
  first = open_without_eggs()
  own = packing(first)
  second = open_tab(empty_link)
  second.visit(ingot_link)
  second.close()
  expect tally(first) == "1 of 5 packed" and first.is_enabled("Undo")
  first.click("Undo")
  expect packing(first) == own and first.is_disabled("Undo")
}

test "a move ends it" {
  set_time_limit(120s)
  tab = open_without_eggs()
  tab.visit(empty_link)
  handle(tab, :ingot, "enter")
  tab.reload()
  expect tally(tab) == "1 of 5 packed" and tab.is_disabled("Undo")
}

test "it comes back with the stars that it had earned" {
  set_time_limit(120s)
  stars = each(3, 2)
  tab = open_tab("/?pack=1")
  if stars == 2 { tab.click("Check") }
  solve_first_pack(tab)
  tab.visit("/?pack=1&bag=000000ff41d912")
  tab.reload()
  expect tab.is_enabled("Undo")
  tab.click("Undo")
  expect walk_home(tab) == "Everything is home: {stars} of 3 stars"
}
