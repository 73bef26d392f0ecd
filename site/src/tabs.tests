// Tabs on different packs, which save at the same moment.
import test_tabs { BrowserTab, css, open_blank_tab, open_tab }
import ./playing { all_saved, handle, in_hand, packing, share, solve_first_pack, tally, walk_home }

with test_tabs

const empty_bag = "&bag=000000ff41d912"

// A tab that starts from what `tab` has saved, and hears nothing more. What it saves itself stays
// on its way until `deliver`.
data Laggard { tab: BrowserTab, seen: Map<Text, Text> }

fn open_laggard(tab: BrowserTab, address: Str) -> Laggard {
  laggard = Laggard { tab: open_blank_tab(browser: "laggard"), seen: all_saved(tab) }
  for name, text in laggard.seen { laggard.tab.store(:local, name, text) }
  laggard.tab.visit(address)
  laggard
}

// As in a browser, the last write to a key wins.
fn Laggard.deliver(self, to: BrowserTab) {
  now = all_saved(@tab)
  for name in @seen.keys() + now.keys() {
    if now.get(name) != @seen.get(name) { to.store(:local, name, now.get(name)) }
  }
}

test "a tab that's opening another pack doesn't wipe a move in this one" {
  set_time_limit(120s)
  tab = open_tab("/?pack=2")
  handle(tab, :eggs, "backspace")
  other = open_laggard(tab, "/?pack=12")
  tab.click("Tip out")
  other.deliver(tab)
  expect tally(tab) == "0 of 5 packed" and tab.is_enabled("Undo")
  tab.reload()
  expect tally(tab) == "0 of 5 packed"
}

test "links to two packs can be opened at once" {
  set_time_limit(120s)
  tab = open_tab("/?pack=102")
  tab.click("Hint")
  tab.visit("/?pack=2")
  handle(tab, :eggs, "backspace")
  other = open_laggard(tab, "/?pack=102{empty_bag}")
  tab.visit("/?pack=2{empty_bag}")
  other.deliver(tab)
  expect tally(tab) == "0 of 5 packed"
  tab.reload()
  expect tally(tab) == "0 of 5 packed"
  tab.visit("/?pack=102")
  expect tally(tab) == "0 of 11 packed"
}

// Everything that a player can do that's saved.
type Deed = look | move | undo | redo | check | hint | walk | start_over | link | next_pack

fn carry_out(tab: BrowserTab, deed: Deed) {
  if deed is :move | :undo | :redo { tab.click("Tip out") }
  if deed is :undo | :redo { tab.click("Undo") }
  if deed is :walk | :start_over | :next_pack { _ = walk_home(tab) }
  match deed {
    :look | :move | :undo => {}
    :redo => tab.click("Redo")
    :check => tab.click("Check")
    :hint => tab.click("Hint")
    :walk => tab.click("Back to the pack")
    :start_over => tab.click("Start over")
    :link => tab.visit("{tab.address()}{empty_bag}")
    :next_pack => tab.click("Next pack")
  }
}

// The pack's packing and hint, as its link has them, and its best stars.
fn kept(tab: BrowserTab, number: Int) -> (Text, Text) {
  tab.visit("/?pack={number}")
  link = share(tab)
  tab.click("Packs")
  (link, tab.name_of(css("a[href='?pack={number}'] .rating")))
}

test "whatever is done in one pack, and however late it's saved, another pack loses nothing" {
  set_time_limit(240s)
  tab = open_tab("/?pack=2")
  tab.click("Mute")

  // This packs the crown, so that a walk in pack 2 earns a star.
  for _ in 0..4 { tab.click("Hint") }
  tab.visit("/?pack=1")
  other = open_laggard(tab, "/?pack=2")
  carry_out(other.tab, each(Deed.all))

  // Meanwhile, pack 1 gets a packing, a hint, stars, steps in both directions and a full hand.
  tab.click("Check")
  solve_first_pack(tab)
  _ = walk_home(tab)
  tab.click("Back to the pack")
  tab.click("Tip out")
  tab.click("Undo")
  handle(tab, :bottle, "left")
  shown = packing(tab)
  first = kept(open_tab("/?pack=1"), 1)
  expect first.0.starts_with("/?pack=1&bag=0104") and first.1 == "2 of 3 stars"

  other.deliver(tab)
  expect packing(tab) == shown and in_hand(tab) == "Bottle"
  expect tab.is_enabled("Undo") and tab.is_enabled("Redo")
  expect kept(tab, 1) == first and kept(tab, 2) == kept(other.tab, 2)
}

test "a move in another tab ends this one's walk, and Check doesn't" {
  set_time_limit(120s)
  (first, second) = (open_tab("/?pack=1"), open_tab("/?pack=1"))
  _ = walk_home(first)
  second.click("Check")
  expect first.is_visible("Back to the pack")
  second.click("Tip out")
  expect not first.is_visible("Back to the pack")
  expect tally(first) == "0 of 4 packed" and first.is_disabled("Undo")
}

test "Start over in another tab clears this one's hint, though the bag stays as it was" {
  set_time_limit(120s)
  (first, second) = (open_tab("/?pack=1"), open_tab("/?pack=1"))
  first.click("Check")
  first.click("Crown")
  expect first.is_visible("take out")
  _ = walk_home(second)
  second.click("Start over")
  expect in_hand(first) is none and not first.is_visible("take out")
  solve_first_pack(first)
  expect walk_home(first) == "Everything is home: 3 of 3 stars"
}
