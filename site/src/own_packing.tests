// The player's own packing, which is one Undo away from a link's until the next move.
import random
import test_tabs { BrowserTab, css, open_tab }
import ./playing { handle, link_to, news, packing, solve_first_pack, tally, walk_home }
import ./quests { Quest }

with test_tabs

const empty_link = "/?pack=2&bag=000000ff41d912"
const ingot_link = "/?pack=2&bag=000100942300c811ef5e"

fn open_without_eggs() -> BrowserTab {
  tab = open_tab("/?pack=2")
  handle(tab, :eggs, "backspace")
  tab
}

test "it outlasts a reload, another pack, the same link again, Undo and Redo" {
  set_time_limit(120s)
  tab = open_without_eggs()
  tab.visit(empty_link)
  tab.reload()
  tab.click("Packs")
  tab.click(css("a[href='?pack=7']"))
  tab.back()
  tab.visit(empty_link)
  expect tally(tab) == "0 of 5 packed" and tab.is_enabled("Undo")
  tab.click("Undo")
  expect tally(tab) == "3 of 5 packed"
  expect tab.texts(css(".belonging:not(.packed) strong")) == ["Crown", "Eggs"]
  tab.click("Redo")
  expect tally(tab) == "0 of 5 packed"
  tab.reload()
  tab.click("Undo")
  expect tally(tab) == "3 of 5 packed"
}

test "it outlasts two links in another tab" {
  set_time_limit(120s)
  first = open_without_eggs()
  own = packing(first)
  second = open_tab(empty_link)
  second.visit(ingot_link)
  second.close()
  expect tally(first) == "1 of 5 packed" and first.is_enabled("Undo")
  first.click("Undo")
  expect packing(first) == own and first.is_disabled("Undo")
}

test "it outlasts a damaged link" {
  set_time_limit(120s)
  tab = open_without_eggs()
  tab.visit(ingot_link)
  tab.visit("/?pack=2&bag=zz")
  expect news(tab) == "That link is damaged." and tally(tab) == "1 of 5 packed"
  tab.click("Undo")
  expect tally(tab) == "3 of 5 packed"
}

test "a hint ends it, even if that's undone" {
  set_time_limit(120s)
  tab = open_without_eggs()
  tab.visit(empty_link)
  for label in ["Hint", "Undo"] { tab.click(label) }
  expect tally(tab) == "0 of 5 packed"
  tab.click("Undo")
  expect tally(tab) == "3 of 5 packed"
  tab.click("Redo")
  tab.reload()
  expect tally(tab) == "0 of 5 packed" and tab.is_disabled("Undo")
}

test "a move ends it" {
  set_time_limit(120s)
  tab = open_without_eggs()
  tab.visit(empty_link)
  handle(tab, :ingot, "enter")
  tab.reload()
  expect tally(tab) == "1 of 5 packed" and tab.is_disabled("Undo")
}

test "it comes back with the stars that it had earned" {
  set_time_limit(120s)
  stars = each(3, 2)
  tab = open_tab("/?pack=1")
  if stars == 2 { tab.click("Check") }
  solve_first_pack(tab)
  tab.visit("/?pack=1&bag=000000ff41d912")
  tab.reload()
  expect tab.is_enabled("Undo")
  tab.click("Undo")
  expect walk_home(tab) == "Everything is home: {stars} of 3 stars"
}

type Event =
  | link
  | reload
  | other_pack
  | undo
  | redo
  | check
  | share
  | walk
  | idle_drop
  | move
  | hint
  | start_over

// Links are opened often, so that most events come after one.
const events: List<Event> = Event.all + [:link, :link, :link, :undo]

fn act(tab: BrowserTab, event: Event, links_sent: [Text], edit rng: random.Rng) {
  match event {
    :link => tab.visit(links_sent[rng.below(links_sent.size)])
    :reload => tab.reload()
    :other_pack => {
      tab.click("Packs")
      tab.click(css("a[href='?pack=7']"))
      tab.click(if tab.is_enabled("Hint") { "Hint" } else { "Tip out" })
      tab.back()
    }
    :undo => tab.press("ctrl+z")
    :redo => tab.press("ctrl+shift+z")
    :check | :hint if tab.is_disabled("Check") => {}
    :check => tab.click("Check")
    :hint => tab.click("Hint")
    :share => tab.click("Share")
    :walk | :start_over => {
      _ = walk_home(tab)
      tab.click(if event == :walk { "Back to the pack" } else { "Start over" })
    }
    :idle_drop => handle(
      tab,
      :ingot,
      if tab.count(css("#card-ingot.packed")) == 1 { "enter" } else { "backspace" },
    )
    :move => handle(
      tab,
      :ingot,
      if tab.count(css("#card-ingot.packed")) == 1 {
        "backspace"
      } else {
        "right right right enter escape"
      },
    )
  }
}

test "whatever comes between a link and the next move, it's one Undo away in every tab" {
  set_time_limit(480s)
  tabs = [open_without_eggs(), open_tab("/?pack=2")]
  bags = [Quest(2).start, Quest(2).start.without(:eggs), Quest(2).deal.solution]
  links_sent = bags.map(bag => link_to(2, bag.pieces)) + [empty_link, ingot_link]

  var rng = random.new(1), own: List<Text>? = none, returns = 0
  for _ in 0..100 {
    (tab, event) = (tabs[rng.below(2)], events[rng.below(events.size)])
    before = packing(tab)
    act(tab, event, links_sent, edit rng)
    now = packing(tab)
    if event == :link and own is none and now != before { own = before }
    if event == :start_over or (event is :move | :hint and now != before) { own = none }

    expect packing(tabs[0]) == packing(tabs[1])
    if own is some(mine) {
      for it in tabs { expect it.is_enabled("Undo") == (now != mine) }
      if event == :undo { expect now == mine }
      if event == :undo and before != mine { returns += 1 }
    } else if event is :link | :reload | :other_pack {
      expect tab.is_disabled("Undo")
    }
  }

  // The draws did reach several Undos from a link.
  expect returns >= 3
}
