// Check and Hint, as a player meets them.
import random
import test_tabs { BrowserTab, css, open_tab }
import ./fixtures { piece }
import ./items { Item }
import ./playing { all_saved, drawn_at, handle, in_hand, news, open_with, packing, solve_first_pack, tally, walk_home }
import ./quests { Quest }

with test_tabs

const can_be = "This can be finished."
const cannot_be = "This can’t be finished as it lies."

fn press(tab: BrowserTab, button: Str) -> Text {
  tab.click(button)
  news(tab)
}

// The things that are marked, which have to be the same in the pack and on the cards.
fn marked(tab: BrowserTab) -> List<Item> {
  in_pack = Item.all.filter(item => tab.count(css("#pack .mark[data-item={item.name}]")) == 1)
  expect in_pack == Item.all.filter(item => tab.texts(css("#mark-{item.name}")) == ["take out"])
  in_pack
}

// Takes hints that each pack one more thing, and expects the last to win.
fn win_by_hints(tab: BrowserTab, count: Int, of: Int) {
  for packed in of - count + 1..=of {
    tab.click("Hint")
    expect tally(tab) == "{packed} of {of} packed"
  }

  expect tab.is_disabled("Check") and tab.is_disabled("Hint") and tab.count(css(".walk.ready")) == 1
}

test "a packing that isn't the dealer's is finished as it lies" {
  tab = open_tab("/?pack=1")
  handle(tab, :blanket, "f enter")
  handle(tab, :bottle, "r left left enter")
  expect press(tab, "Check") == can_be
  expect press(tab, "Hint") == "You pack the crown." and drawn_at(tab, :bottle) == (0, 0)
  expect tab.is_disabled("Check") and tab.is_disabled("Hint")
  expect walk_home(tab) == "Everything is home: 2 of 3 stars"
}

test "Check costs the third star, through a reload, until the pack is started over" {
  tab = open_tab("/?pack=1")
  expect press(tab, "Check") == "{cannot_be} Take out the bottle." and tab.is_disabled("Undo")
  expect marked(tab) == [:bottle]
  tab.reload()
  solve_first_pack(tab)
  expect walk_home(tab) == "Everything is home: 2 of 3 stars"
  tab.click("Start over")
  solve_first_pack(tab)
  expect walk_home(tab) == "Everything is home: 3 of 3 stars"
}

test "a packing can be doomed with nothing overloaded" {
  tab = open_tab("/?pack=2")
  tab.click("Tip out")
  handle(tab, :eggs, "enter")
  expect tab.count(css(".overloaded")) == 0
  expect press(tab, "Check") == "{cannot_be} Take out the eggs."
  expect marked(tab) == [:eggs] and tab.count(css(".overloaded")) == 0
  handle(tab, :eggs, "backspace")
  expect marked(tab) == []
  expect press(tab, "Check") == can_be
}

test "an overloaded packing can be finished, if a new support would share the load" {
  tab = open_tab("/?pack=4")
  tab.click("Tip out")
  handle(tab, :toadstool, "right right right right enter")
  handle(tab, :sausages, "f right right right enter")
  expect tab.texts(css(".tag.overloaded")) == ["2/1"]
  expect press(tab, "Check") == can_be
  win_by_hints(tab, 4, 6)
  expect drawn_at(tab, :toadstool) == (4, 2) and drawn_at(tab, :sausages) == (3, 0)
}

test "Hint takes out just what Check names" {
  tab = open_tab("/?pack=26")
  expect tally(tab) == "10 of 12 packed"
  expect press(tab, "Check") == "{cannot_be} Take out the ingot and the eggs."
  expect marked(tab) == [:ingot, :eggs]
  expect press(tab, "Hint").starts_with("You take out the ingot and the eggs.")
  win_by_hints(tab, 4, 12)
}

test "an empty bag can be finished, one thing at a time" {
  set_time_limit(120s)
  tab = open_tab("/?pack=12")
  tab.click("Tip out")
  expect press(tab, "Check") == can_be
  win_by_hints(tab, 12, 12)
}

test "it costs nothing to be told that it's too early, and a hint still makes a way" {
  set_time_limit(120s)
  tab = open_with(40, [piece(:crown_whole, 1, 4)])
  saved = all_saved(tab)
  expect press(tab, "Check") == "It’s too early to tell."
  expect marked(tab) == []
  expect all_saved(tab) == saved and saved.get("pack/40")?.contains(`"had_hint":false`) == true
  handle(tab, :crown, "left enter")
  expect tab.stored(:local, "pack/40")?.contains(`"had_hint":false`) == true
  tab.click("Undo")
  expect press(tab, "Hint") == "You take out the crown." and press(tab, "Check") == can_be
}

test "Check puts back what's held, and leaves the bag and the steps to undo and redo" {
  tab = open_tab("/?pack=1")
  handle(tab, :bottle, "backspace")
  tab.click("Tip out")
  tab.click("Undo")
  before = packing(tab)

  // Where the bottle is aimed, it would spoil the packing.
  handle(tab, :bottle, "right")
  expect press(tab, "Check") == can_be and in_hand(tab) is none and packing(tab) == before
  tab.click("Redo")
  expect tally(tab) == "0 of 4 packed" and tab.is_disabled("Redo")
  for _ in 0..2 { tab.click("Undo") }
  expect tally(tab) == "3 of 4 packed" and tab.is_disabled("Undo")
}

test "the marks stay through whatever leaves the bag as it is" {
  tab = open_tab("/?pack=1")
  _ = walk_home(tab)
  tab.click("Start over")
  tab.click("Check")
  handle(tab, :bottle, "r right escape")
  handle(tab, :flail, "enter")
  handle(tab, :crown, "backspace")
  tab.click("Undo")
  _ = walk_home(tab)
  tab.click("Back to the pack")
  expect marked(tab) == [:bottle]
}

type Change = move | undo | redo | hint | start_over | other_tab | other_pack

test "the marks go with any other change to the bag, and Undo doesn't bring them back" {
  set_time_limit(120s)
  tab = open_tab("/?pack=3")
  handle(tab, :bottle, "backspace")
  tab.click("Tip out")
  tab.click("Undo")
  tab.click("Check")
  expect marked(tab) == [:rope]
  match each(Change.all) {
    :move => handle(tab, :boot, "backspace")
    :undo => tab.click("Undo")
    :redo => tab.click("Redo")
    :hint => tab.click("Hint")
    :start_over => {
      _ = walk_home(tab)
      tab.click("Start over")
    }
    :other_tab => handle(open_tab("/?pack=3"), :boot, "backspace")
    :other_pack => {
      tab.click("Packs")
      tab.click(css("a[href='?pack=1']"))
    }
  }

  expect marked(tab) == []
  tab.press("ctrl+z")
  expect marked(tab) == []
}

test "taking out a marked thing leaves the others marked, until something else changes" {
  set_time_limit(120s)
  tab = open_tab("/?pack=26")
  tab.click("Check")
  expect marked(tab) == [:ingot, :eggs]
  handle(tab, :ingot, "backspace")
  expect marked(tab) == [:eggs]
  match each("boot", "eggs", "Undo", "Tip out") {
    "boot" => handle(tab, :boot, "backspace")
    "eggs" => handle(tab, :eggs, "backspace")
    button => tab.click(button)
  }

  expect marked(tab) == []
}

test "dragging a marked thing away leaves the others marked, but moving one clears them" {
  tab = open_tab("/?pack=2")
  tab.click("Check")
  expect marked(tab) == [:gold, :bread, :eggs]
  tab.drag(css("#pack .piece[data-item=bread]"), css(".brief h2"))
  expect marked(tab) == [:gold, :eggs]
  handle(tab, :gold, "f up up enter")
  expect news(tab).starts_with("You pack the gold.") and marked(tab) == []
}

test "a Check that's too early leaves the marks alone" {
  set_time_limit(120s)
  tab = open_tab("/?pack=488&bag=00020004300084410091c2245b")
  tab.click("Check")
  expect marked(tab) == [:crown, :cheese]
  handle(tab, :crown, "backspace")
  expect press(tab, "Check") == "It’s too early to tell." and marked(tab) == [:cheese]
  expect press(tab, "Hint") == "You take out the cheese."
}

// All that a player can do without changing the bag.
type Pause = check | share | walk | hold | empty_redo | packs | other_tab | sleep

test "until the bag changes, the marks stay through anything but a new answer from Check" {
  set_time_limit(240s)
  (link, first) = each(
    ("/?pack=488&bag=00020004300084410091c2245b", Item.crown),
    ("/?pack=74&bag=0003009c54001e40008643004039ac2e", Item.rope),
  )
  tab = open_tab(link)
  tab.click("Check")
  handle(tab, first, "backspace")
  (left, before) = (marked(tab), packing(tab))
  expect not left.is_empty()

  var rng = random.new(Int(first)), pauses = Pause.all[..] + Pause.all
  rng.shuffle(edit pauses)
  for pause in pauses {
    match pause {
      :check => expect press(tab, "Check") == "It’s too early to tell."
      :share => tab.click("Share")
      :walk => {
        _ = walk_home(tab)
        tab.click("Back to the pack")
      }
      :hold => handle(tab, left[0], "r up escape")
      :empty_redo => tab.press("ctrl+shift+z")
      :packs => for button in ["Packs", "Close"] { tab.click(button) }
      :other_tab =>
        open_tab(if rng.below(2) == 0 { tab.address() } else { "/?pack=2" }).click("Check")
      :sleep => {
        tab.hide()
        tab.show()
      }
    }

    expect packing(tab) == before and marked(tab) == left
  }
}

fn open_with_full_pot(number: Int, inside: Item) -> BrowserTab {
  bag = Quest(number).start.stuffing(inside, :pot) else panic("the pot is packed, and empty")
  open_with(number, bag.pieces)
}

test "marked contents leave with their holder, and the rest stay marked only if it was marked" {
  set_time_limit(120s)
  tab = open_with_full_pot(149, :lantern)
  tab.click("Check")
  expect marked(tab) == [:pot, :flail, :sausages, :lantern, :eggs]
  handle(tab, :pot, "backspace")
  expect marked(tab) == [:flail, :sausages, :eggs]

  other = open_with_full_pot(6, :ingot)
  other.click("Check")
  expect marked(other) == [:ingot, :eggs]
  handle(other, :pot, "backspace")
  expect marked(other) == []
}

test "contents can be named, marked and taken out without their holder" {
  tab = open_with(195, [
    piece(:crown_whole, 0, 0),
    piece(:rope_coiled, 0, 3),
    piece(:blanket_bunched, 2, 2),
    piece(:books_lined_up, 0, 2),
    piece(:pot_handle_out, 3, 0, turns: 1, inside: :ingot),
  ])
  expect press(tab, "Check") == "{cannot_be} Take out the ingot." and marked(tab) == [:ingot]
  expect tab.count(css("#pack .mark rect")) == 2
  expect press(tab, "Hint").starts_with("You take out the ingot.") and drawn_at(tab, :pot) == (3, 0)
}

test "Check's tooltip and How to play say what it costs" {
  tab = open_tab("/")
  expect tab.attribute("Check", "data-tip")?.contains("costs the third star") == true
  tab.click("How to play")
  expect tab.texts(css(".help p"))
    .any(it => it.contains("Check") and it.contains("costs the third star"))
}
