// Links, as a player meets them.
import test_tabs { BrowserTab, css, open_tab }
import ./fixtures { bag_of, piece }
import ./hints
import ./links
import ./pieces { Piece }
import ./playing { handle, news, open_with, packing, solve_first_pack, tally, walk_home }
import ./progress { Attempt }
import ./quests { Quest }

with test_tabs

const taken_up = "You take up the packing from the link."
const damaged = "That link is damaged."

fn link_to(number: Int, pieces: [Piece], had_hint: Bool = false) -> Text {
  "/?pack={number}&bag={links.code_for(Attempt { pieces, had_hint })}"
}

test "a link is a move, which one Undo takes back, and a reload doesn't repeat" {
  tab = open_tab("/?pack=2")
  handle(tab, :eggs, "backspace")
  own = packing(tab)
  tab.visit(link_to(2, [piece(:crown_whole, 0, 2)]))
  expect news(tab) == taken_up and tally(tab) == "1 of 5 packed" and tab.address() == "/?pack=2"
  tab.click("Undo")
  expect packing(tab) == own and tab.is_disabled("Undo")
  tab.reload()
  expect packing(tab) == own and news(tab) == ""
}

test "going back to a link's place in the history doesn't open it again" {
  tab = open_tab(link_to(2, [piece(:crown_whole, 0, 2)]))
  handle(tab, :crown, "backspace")
  tab.click("Packs")
  tab.click(css("a[href='?pack=1']"))
  tab.back()
  expect tab.address() == "/?pack=2" and tally(tab) == "0 of 5 packed" and news(tab) == ""
}

test "the same packing is no step, whatever order it was packed in" {
  tab = open_tab(link_to(2, Quest(2).start.pieces.reversed()))
  expect news(tab) == "{taken_up} There’s too much on the bread and the eggs!"
  expect tally(tab) == "4 of 5 packed" and tab.is_disabled("Undo")
}

test "a link shows in another tab on that pack, and so does its Undo" {
  first = open_tab("/?pack=2")
  handle(first, :eggs, "backspace")
  second = open_tab(link_to(2, []))
  expect tally(first) == "0 of 5 packed" and first.is_disabled("Undo")
  first.hide()
  first.show()
  second.click("Undo")
  expect tally(first) == "3 of 5 packed" and tally(second) == "3 of 5 packed"
}

test "a damaged link leaves the pack as it was, and all that's saved" {
  set_time_limit(120s)
  tab = open_tab("/?pack=3")
  handle(tab, :rope, "backspace")
  (own, saved) = (packing(tab), tab.stored(:local, "progress"))
  code = links.code_for(Attempt { pieces: [], had_hint: true })
  for query in [
    "pack=3&bag", "pack=3&bag=", "pack=3&bag=%", "pack=3&bag=%ff%00",
    "pack=3&bag={"ff".repeat(3000)}", "pack=3&bag={code[..8]}", "pack=501&bag={code}",
    "pack=&bag={code}", "bag={code}",
  ] {
    tab.visit("/?{query}")
    expect news(tab) == damaged and tab.address() == "/?pack=3" and tab.is_disabled("Undo")
    expect packing(tab) == own and tab.stored(:local, "progress") == saved
  }
}

test "what a mail program adds to a link does no harm" {
  tab = open_tab("{link_to(2, [])}&utm_source=mail#top")
  expect news(tab) == taken_up and tally(tab) == "0 of 5 packed" and tab.address() == "/?pack=2"
}

test "a link's hint counts, even if the packing is the same or undone, until Start over" {
  set_time_limit(120s)
  pieces: List<Piece> = each([], Quest(1).start.pieces)
  tab = open_tab(link_to(1, pieces, had_hint: true))
  tab.press("ctrl+z")
  tab.reload()
  solve_first_pack(tab)
  expect walk_home(tab) == "Everything is home: 2 of 3 stars"
  tab.click("Start over")
  solve_first_pack(tab)
  expect walk_home(tab) == "Everything is home: 3 of 3 stars"
}

test "a link never clears this browser's hint" {
  tab = open_tab("/?pack=1")
  tab.click("Check")
  tab.visit(link_to(1, Quest(1).deal.solution.pieces))
  expect walk_home(tab) == "Everything is home: 2 of 3 stars"
}

test "a link to the packing that a hint left doesn't cost this browser its plan" {
  set_time_limit(120s)

  // After one hint from this bag, a search that knew nothing of that hint would give up.
  start = bag_of(7, 6, [piece(:lantern_lying, 1, 5)])
  hint = hints.next(start, Quest(495).deal) else panic("it isn't solved")
  tab = open_with(495, start.pieces)
  tab.click("Hint")
  tab.visit(link_to(495, hint.bag.pieces))
  tab.click("Check")
  expect news(tab) == "This can be finished."
}
