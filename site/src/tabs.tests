// Two tabs at once. On the same pack they share a bag, and on different packs they cost each other
// nothing.
import random { Rng }
import test_tabs { BrowserTab, css, open_blank_tab, open_tab }
import ./items { Item }
import ./playing {
  all_saved, drawn_at, handle, in_hand, link_to, packing, share, solve_first_pack, tally,
  total_stars, walk_home,
}
import ./quests { Quest }

with test_tabs

test "a move in one tab keeps the moves that were made in another" {
  set_time_limit(120s)
  (first, second) = (open_tab("/?pack=1"), open_tab("/?pack=1"))
  solve_first_pack(first)
  handle(second, :bottle, "backspace")
  first.reload()
  expect tally(first) == "3 of 4 packed" and drawn_at(first, :crown) == (0, 0)
}

test "an undo in one tab can't erase a later move in another" {
  set_time_limit(120s)
  (first, second) = (open_tab("/?pack=1"), open_tab("/?pack=1"))
  handle(first, :blanket, "f enter")
  handle(second, :bottle, "backspace")
  first.press("ctrl+z")
  second.reload()
  expect drawn_at(second, :blanket) == (0, 2) and drawn_at(second, :bottle) is none
}

test "what moves nothing in one tab doesn't replace the moves in another" {
  set_time_limit(120s)
  (first, second) = (open_tab("/?pack=1"), open_tab("/?pack=1"))
  solve_first_pack(first)

  // These undo nothing, redo nothing, and drop the blanket where it was.
  handle(second, :blanket, each("ctrl+z", "ctrl+shift+z", "enter"))
  first.reload()
  expect tally(first) == "4 of 4 packed"
}

test "a move in another tab ends this one's walk, and Check doesn't" {
  set_time_limit(120s)
  (first, second) = (open_tab("/?pack=1"), open_tab("/?pack=1"))
  _ = walk_home(first)
  second.click("Check")
  expect first.is_visible("Back to the pack")
  second.click("Tip out")
  expect not first.is_visible("Back to the pack")
  expect tally(first) == "0 of 4 packed" and first.is_disabled("Undo")
}

test "a tab that slept through another's moves catches up when it's shown" {
  set_time_limit(120s)
  (sleeper, elsewhere) = (open_tab("/?pack=1"), open_tab("/?pack=1", browser: "other"))
  elsewhere.click("Mute")
  solve_first_pack(elsewhere)
  sleeper.hide()
  for name, text in all_saved(elsewhere) { sleeper.store(:local, name, text, is_heard: false) }
  sleeper.show()
  expect tally(sleeper) == "4 of 4 packed"
}

type Move = hint | undo | redo | take_out | reshape | turn | shift

fn play_at_random(tab: BrowserTab, items: [Item], edit rng: Rng) {
  item = items[rng.below(items.size)]
  match Move.all[rng.below(Move.all.size)] {
    :hint => if tab.is_enabled("Hint") { tab.click("Hint") }
    :undo => tab.press("ctrl+z")
    :redo => tab.press("ctrl+shift+z")
    :take_out => handle(tab, item, "backspace")
    :reshape => handle(tab, item, "f enter escape")
    :turn => handle(tab, item, "r enter escape")
    :shift => handle(tab, item, "right enter escape")
  }
}

test "two tabs always show the same packing" {
  set_time_limit(120s)
  (first, second) = (open_tab("/?pack=3"), open_tab("/?pack=3"))
  first.click("Mute")
  items = Quest(3).deal.items()
  var rng = random.new(1)
  for _ in 0..120 {
    (player, other) = if rng.below(2) == 0 { (first, second) } else { (second, first) }
    play_at_random(player, items, edit rng)
    expect packing(other) == packing(player)
  }

  left = packing(first)
  first.reload()
  expect packing(first) == left
}

test "a hint in one tab counts in another" {
  set_time_limit(120s)
  (first, second) = (open_tab("/?pack=1"), open_tab("/?pack=1"))
  first.click("Hint")
  first.click("Undo")
  solve_first_pack(second)
  expect walk_home(second) == "Everything is home: 2 of 3 stars"
}

test "Check in one tab counts in another, and leaves its hand and its steps alone" {
  set_time_limit(120s)
  (first, second) = (open_tab("/?pack=1"), open_tab("/?pack=1"))
  handle(first, :blanket, "f enter")
  handle(first, :bottle, "r")
  second.click("Check")
  expect in_hand(first) == "Bottle" and first.is_enabled("Undo")
  first.press("ctrl+z")
  solve_first_pack(first)
  expect walk_home(first) == "Everything is home: 2 of 3 stars"
}

test "a hint that Undo brings back in one tab counts in another" {
  set_time_limit(120s)
  (first, second) = (open_tab("/?pack=1"), open_tab("/?pack=1"))
  for _ in 0..3 { second.click("Hint") }
  _ = walk_home(first)
  first.click("Start over")
  expect tally(second) == "3 of 4 packed" and second.is_disabled("Undo")
  first.click("Undo")
  expect walk_home(second) == "Everything is home: 2 of 3 stars"
}

test "Start over in another tab clears this one's hint, though the bag stays as it was" {
  set_time_limit(120s)
  (first, second) = (open_tab("/?pack=1"), open_tab("/?pack=1"))
  first.click("Check")
  first.click("Crown")
  expect first.is_visible("take out")
  _ = walk_home(second)
  second.click("Start over")
  expect in_hand(first) is none and not first.is_visible("take out")
  solve_first_pack(first)
  expect walk_home(first) == "Everything is home: 3 of 3 stars"
}

test "a link shows in another tab on that pack, and so does its Undo" {
  first = open_tab("/?pack=2")
  handle(first, :eggs, "backspace")
  second = open_tab(link_to(2, []))
  expect tally(first) == "0 of 5 packed" and first.is_enabled("Undo")
  first.hide()
  first.show()
  second.click("Undo")
  expect tally(first) == "3 of 5 packed" and tally(second) == "3 of 5 packed"
}

test "playing another pack in another tab leaves this one's hand and undo alone" {
  set_time_limit(120s)
  (first, second) = (open_tab("/?pack=1"), open_tab("/?pack=2"))
  first.click("Mute")
  handle(first, :blanket, "f enter")
  handle(first, :flail, "enter")
  handle(first, :bottle, "r")
  second.click("Hint")
  expect first.attribute("Bottle", "aria-pressed") == "true" and first.is_enabled("Undo")
}

test "two tabs keep each other's packs and stars" {
  set_time_limit(120s)
  (first, second) = (open_tab("/?pack=1"), open_tab("/?pack=2"))
  solve_first_pack(first)
  for _ in 0..5 { second.click("Hint") }
  for tab in [first, second] { tab.click("Walk home") }

  second.reload()
  expect total_stars(second) == "5 stars"
  second.click("Packs")
  expect second.name_of(css("a[href='?pack=2'] .rating")) == "2 of 3 stars"
  second.click(css("a[href='?pack=1']"))
  expect drawn_at(second, :crown) == (0, 0)
  second.back()
  expect tally(second) == "5 of 5 packed"
}

const empty_bag = "&bag=000000ff41d912"

// A tab that starts from what `tab` has saved, and hears nothing more. What it saves itself stays
// on its way until `deliver`.
data Laggard { tab: BrowserTab, seen: Map<Text, Text> }

fn open_laggard(tab: BrowserTab, address: Str) -> Laggard {
  laggard = Laggard { tab: open_blank_tab(browser: "laggard"), seen: all_saved(tab) }
  for name, text in laggard.seen { laggard.tab.store(:local, name, text) }
  laggard.tab.visit(address)
  laggard
}

// As in a browser, the last write to a key wins.
fn Laggard.deliver(self, to: BrowserTab) {
  now = all_saved(@tab)
  for name in @seen.keys() + now.keys() {
    if now.get(name) != @seen.get(name) { to.store(:local, name, now.get(name)) }
  }
}

test "a tab that's opening another pack doesn't wipe a move in this one" {
  set_time_limit(120s)
  tab = open_tab("/?pack=2")
  handle(tab, :eggs, "backspace")
  other = open_laggard(tab, "/?pack=12")
  tab.click("Tip out")
  other.deliver(tab)
  expect tally(tab) == "0 of 5 packed" and tab.is_enabled("Undo")
  tab.reload()
  expect tally(tab) == "0 of 5 packed"
}

test "links to two packs can be opened at once" {
  set_time_limit(120s)
  tab = open_tab("/?pack=102")
  tab.click("Hint")
  tab.visit("/?pack=2")
  handle(tab, :eggs, "backspace")
  other = open_laggard(tab, "/?pack=102{empty_bag}")
  tab.visit("/?pack=2{empty_bag}")
  other.deliver(tab)
  expect tally(tab) == "0 of 5 packed"
  tab.reload()
  expect tally(tab) == "0 of 5 packed"
  tab.visit("/?pack=102")
  expect tally(tab) == "0 of 11 packed"
}

// Everything that a player can do that's saved.
type Deed = look | move | undo | redo | check | hint | walk | start_over | link | next_pack

fn carry_out(tab: BrowserTab, deed: Deed) {
  if deed is :move | :undo | :redo { tab.click("Tip out") }
  if deed is :undo | :redo { tab.click("Undo") }
  if deed is :walk | :start_over | :next_pack { _ = walk_home(tab) }
  match deed {
    :look | :move | :undo => {}
    :redo => tab.click("Redo")
    :check => tab.click("Check")
    :hint => tab.click("Hint")
    :walk => tab.click("Back to the pack")
    :start_over => tab.click("Start over")
    :link => tab.visit("{tab.address()}{empty_bag}")
    :next_pack => tab.click("Next pack")
  }
}

// The pack's packing and hint, as its link has them, and its best stars.
fn kept(tab: BrowserTab, number: Int) -> (Text, Text) {
  tab.visit("/?pack={number}")
  link = share(tab)
  tab.click("Packs")
  (link, tab.name_of(css("a[href='?pack={number}'] .rating")))
}

test "whatever is done in one pack, and however late it's saved, another pack loses nothing" {
  set_time_limit(240s)
  tab = open_tab("/?pack=2")
  tab.click("Mute")

  // This packs the crown, so that a walk in pack 2 earns a star.
  for _ in 0..4 { tab.click("Hint") }
  tab.visit("/?pack=1")
  other = open_laggard(tab, "/?pack=2")
  carry_out(other.tab, each(Deed.all))

  // Meanwhile, pack 1 gets a packing, a hint, stars, steps in both directions and a full hand.
  tab.click("Check")
  solve_first_pack(tab)
  _ = walk_home(tab)
  tab.click("Back to the pack")
  tab.click("Tip out")
  tab.click("Undo")
  handle(tab, :bottle, "left")
  shown = packing(tab)
  first = kept(open_tab("/?pack=1"), 1)
  expect first.0.starts_with("/?pack=1&bag=0104") and first.1 == "2 of 3 stars"

  other.deliver(tab)
  expect packing(tab) == shown and in_hand(tab) == "Bottle"
  expect tab.is_enabled("Undo") and tab.is_enabled("Redo")
  expect kept(tab, 1) == first and kept(tab, 2) == kept(other.tab, 2)
}
