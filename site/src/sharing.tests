// Links, as a player meets them.
import test_tabs { BrowserTab, css, open_tab }
import ./copying { Copier }
import ./fixtures { piece }
import ./links
import ./pieces { Piece }
import ./playing {
  address_of, all_saved, card, drawn_at, handle, in_hand, link_to, news, open_sized, packing, share,
  solve_first_pack, tally, walk_home,
}
import ./progress { Attempt }
import ./quests { Quest }

with test_tabs

const taken_up = "You take up the packing from the link."
const damaged = "That link is damaged."

fn open_fresh(address: Str) -> BrowserTab { open_tab(address, browser: "fresh") }

fn share_bottle_in_boot() -> Text {
  tab = open_tab("/?pack=3")
  tab.click("Tip out")
  handle(tab, :boot, "enter")
  handle(tab, :bottle, "down enter")
  expect news(tab) == "You stuff the bottle into the boot."
  share(tab)
}

test "a packing that's shared can be finished in another browser, for three stars" {
  set_time_limit(120s)
  tab = open_tab("/?pack=1")
  handle(tab, :blanket, "f enter")
  handle(tab, :bottle, "r left left enter")
  fresh = open_fresh(share(tab))
  expect news(fresh) == taken_up and fresh.address() == "/?pack=1"
  expect tally(fresh) == "3 of 4 packed" and drawn_at(fresh, :bottle) == (0, 0)
  handle(fresh, :crown, "right enter")
  expect walk_home(fresh) == "Everything is home: 3 of 3 stars"
}

test "a link has the contents, and a reload keeps the moves after it" {
  set_time_limit(120s)
  fresh = open_fresh(share_bottle_in_boot())
  expect tally(fresh) == "2 of 4 packed" and fresh.texts(css(".arrow")) == ["4"]
  expect card(fresh, :bottle) == "weighs 2 · bears 3, in the boot"
  handle(fresh, :bottle, "backspace")
  fresh.reload()
  expect tally(fresh) == "1 of 4 packed"
}

test "an empty bag can be shared, with a browser that was in another pack" {
  set_time_limit(120s)
  tab = open_tab("/?pack=2")
  tab.click("Tip out")
  link = share(tab)

  other = open_tab("/?pack=2", browser: "other")
  handle(other, :eggs, "backspace")
  other.visit("/?pack=7")
  other.visit(link)
  expect other.address() == "/?pack=2" and tally(other) == "0 of 5 packed"
  other.click("Undo")
  expect tally(other) == "3 of 5 packed"
  other.click("Redo")
  expect tally(other) == "0 of 5 packed"
  again = open_tab(link, browser: "other")
  expect tally(again) == "0 of 5 packed" and again.is_enabled("Undo") and other.is_enabled("Undo")
}

test "a link's news names what's overloaded" {
  set_time_limit(120s)
  tab = open_tab("/?pack=4")
  tab.click("Tip out")
  handle(tab, :toadstool, "right right right right enter")
  handle(tab, :sausages, "f right right right enter")
  fresh = open_fresh(share(tab))
  expect news(fresh) == "{taken_up} There’s too much on the toadstool!"
  expect fresh.texts(css(".tag.overloaded")) == ["2/1"]
}

test "a link is damaged without its last character, or in a pack that lacks its things" {
  set_time_limit(120s)
  link = share_bottle_in_boot()
  for (number, edited) in [(3, link[..link.size - 1]), (1, link.replace("pack=3", "pack=1"))] {
    fresh = open_fresh(edited)
    expect news(fresh) == damaged and fresh.is_disabled("Undo")
    expect packing(fresh) == packing(open_tab("/?pack={number}", browser: "as found"))
  }
}

test "a solved link earns its stars only by the walk, and Start over gives the bag as found" {
  set_time_limit(120s)
  tab = open_tab("/?pack=1")
  as_found = packing(tab)
  solve_first_pack(tab)
  fresh = open_fresh(share(tab))
  expect tally(fresh) == "4 of 4 packed"
  fresh.click("Packs")
  expect fresh.name_of(css("a[href='?pack=1'] .rating")) == "0 of 3 stars"
  fresh.click("Close")
  expect walk_home(fresh) == "Everything is home: 3 of 3 stars"
  fresh.click("Start over")
  expect packing(fresh) == as_found and card(fresh, :crown).ends_with("left out")
}

test "on a narrow phone, Share puts back what's held, and shares the bag and not the preview" {
  set_time_limit(120s)
  tab = open_sized(33, 320, 640)
  handle(tab, :crown, "right")
  expect in_hand(tab) == "Crown"
  link = share(tab)
  expect in_hand(tab) is none and tab.is_disabled("Undo")
  fresh = open_fresh(link)
  expect tally(fresh) == "11 of 13 packed" and fresh.is_disabled("Undo")
}

test "Share leaves the bag, its marks, the steps and what's saved, though a move is half made" {
  set_time_limit(120s)
  tab = open_tab("/?pack=3")
  handle(tab, :bottle, "backspace")
  tab.click("Tip out")
  tab.click("Undo")
  tab.click("Check")
  (before, saved) = (packing(tab), all_saved(tab))
  handle(tab, :bottle, "down")
  expect packing(tab) != before
  expect packing(open_fresh(share(tab))) == before
  expect packing(tab) == before and all_saved(tab) == saved
  expect tab.is_visible("take out") and tab.is_enabled("Undo") and tab.is_enabled("Redo")
}

test "a packing that Check or Hint helped to make doesn't earn three stars by a link" {
  set_time_limit(120s)
  tab = open_tab("/?pack=1")
  tab.click(each("Check", "Hint"))
  tab.press("ctrl+z")
  solve_first_pack(tab)
  expect walk_home(open_fresh(share(tab))) == "Everything is home: 2 of 3 stars"
}

type LockedClipboard {}

LockedClipboard is Copier {
  fn write(self, _text: Str) -> Copier.write { :refused }
}

test "a link that can't be copied is shown" with test_tabs, Copier = LockedClipboard {} {
  set_time_limit(120s)
  tab = open_tab("/?pack=2")
  tab.click("Tip out")
  tab.click("Share")
  expect news(tab) == "" and tab.is_focused("Link")
  expect tally(open_fresh(address_of(tab.value("Link")))) == "0 of 5 packed"
  tab.click("Close")
  expect not tab.is_visible("Link")
}

test "one Undo takes back a link, and a reload doesn't open it again" {
  tab = open_tab("/?pack=2")
  handle(tab, :eggs, "backspace")
  own = packing(tab)
  tab.visit(link_to(2, [piece(:crown_whole, 0, 2)]))
  expect news(tab) == taken_up and tally(tab) == "1 of 5 packed" and tab.address() == "/?pack=2"
  tab.click("Undo")
  expect packing(tab) == own and tab.is_disabled("Undo")
  tab.reload()
  expect packing(tab) == own and news(tab) == ""
}

test "going back to a link's place in the history doesn't open it again" {
  tab = open_tab(link_to(2, [piece(:crown_whole, 0, 2)]))
  handle(tab, :crown, "backspace")
  tab.click("Packs")
  tab.click(css("a[href='?pack=1']"))
  tab.back()
  expect tab.address() == "/?pack=2" and tally(tab) == "0 of 5 packed" and news(tab) == ""
}

test "the same packing is no step, whatever order it was packed in" {
  tab = open_tab(link_to(2, Quest(2).start.pieces.reversed()))
  expect news(tab) == "{taken_up} There’s too much on the bread and the eggs!"
  expect tally(tab) == "4 of 5 packed" and tab.is_disabled("Undo")
}

test "a damaged link leaves the pack as it was, and all that's saved" {
  set_time_limit(120s)
  tab = open_tab("/?pack=3")
  handle(tab, :rope, "backspace")
  (own, saved) = (packing(tab), all_saved(tab))
  code = links.code_for(Attempt { pieces: [], had_hint: true })
  for query in [
    "pack=3&bag", "pack=3&bag=", "pack=3&bag=%", "pack=3&bag=%ff%00",
    "pack=3&bag={"ff".repeat(3000)}", "pack=3&bag={code[..8]}", "pack=501&bag={code}",
    "pack=&bag={code}", "bag={code}",
  ] {
    tab.visit("/?{query}")
    expect news(tab) == damaged and tab.address() == "/?pack=3" and tab.is_disabled("Undo")
    expect packing(tab) == own and all_saved(tab) == saved
  }
}

test "what a mail program adds to a link does no harm" {
  tab = open_tab("{link_to(2, [])}&utm_source=mail#top")
  expect news(tab) == taken_up and tally(tab) == "0 of 5 packed" and tab.address() == "/?pack=2"
}

test "a link's hint counts, even if the packing is the same or undone, until Start over" {
  set_time_limit(120s)
  pieces: List<Piece> = each([], Quest(1).start.pieces)
  tab = open_tab(link_to(1, pieces, had_hint: true))
  tab.press("ctrl+z")
  tab.reload()
  solve_first_pack(tab)
  expect walk_home(tab) == "Everything is home: 2 of 3 stars"
  tab.click("Start over")
  solve_first_pack(tab)
  expect walk_home(tab) == "Everything is home: 3 of 3 stars"
}

test "a link never clears this browser's hint" {
  tab = open_tab("/?pack=1")
  tab.click("Check")
  tab.visit(link_to(1, Quest(1).deal.solution.pieces))
  expect walk_home(tab) == "Everything is home: 2 of 3 stars"
}
