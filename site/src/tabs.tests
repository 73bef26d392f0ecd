// Tabs on different packs, which save at the same moment.
import test_tabs { BrowserTab, open_blank_tab, open_tab }
import ./playing { all_saved, handle, tally }

with test_tabs

const empty_bag = "&bag=000000ff41d912"

// A tab that starts from what `tab` has saved, and hears nothing more. What it saves itself stays
// on its way until `deliver`.
data Laggard { tab: BrowserTab, seen: Map<Text, Text> }

fn open_laggard(tab: BrowserTab, address: Str) -> Laggard {
  laggard = Laggard { tab: open_blank_tab(browser: "laggard"), seen: all_saved(tab) }
  for name, text in laggard.seen { laggard.tab.store(:local, name, text) }
  laggard.tab.visit(address)
  laggard
}

// As in a browser, the last write to a key wins.
fn Laggard.deliver(self, to: BrowserTab) {
  now = all_saved(@tab)
  for name in @seen.keys() + now.keys() {
    if now.get(name) != @seen.get(name) { to.store(:local, name, now.get(name)) }
  }
}

test "a tab that's opening another pack doesn't wipe a move in this one" {
  set_time_limit(120s)
  tab = open_tab("/?pack=2")
  handle(tab, :eggs, "backspace")
  other = open_laggard(tab, "/?pack=12")
  tab.click("Tip out")
  other.deliver(tab)
  expect tally(tab) == "0 of 5 packed" and tab.is_enabled("Undo")
  tab.reload()
  expect tally(tab) == "0 of 5 packed"
}

test "links to two packs can be opened at once" {
  set_time_limit(120s)
  tab = open_tab("/?pack=102")
  tab.click("Hint")
  tab.visit("/?pack=2")
  handle(tab, :eggs, "backspace")
  other = open_laggard(tab, "/?pack=102{empty_bag}")
  tab.visit("/?pack=2{empty_bag}")
  other.deliver(tab)
  expect tally(tab) == "0 of 5 packed"
  tab.reload()
  expect tally(tab) == "0 of 5 packed"
  tab.visit("/?pack=102")
  expect tally(tab) == "0 of 11 packed"
}
