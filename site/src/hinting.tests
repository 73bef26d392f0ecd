// Check and Hint, as a player meets them.
import test_tabs { BrowserTab, css, open_tab }
import ./bags { Bag }
import ./deals { Deal }
import ./fixtures { bag_of, piece }
import ./hints
import ./playing {
  all_saved, drawn_at, handle, in_hand, link_to, marks_shown, news, on_cards, open_with, packing,
  press, share, solve_first_pack, tally, walk_home,
}
import ./quests { Quest }

with test_tabs

const can_be = "This can be finished."
const cannot_be = "This can’t be finished as it lies."

// Takes hints that each pack one more thing, and expects the last to win.
fn win_by_hints(tab: BrowserTab, count: Int, of: Int) {
  for packed in of - count + 1..=of {
    tab.click("Hint")
    expect tally(tab) == "{packed} of {of} packed"
  }

  expect tab.is_disabled("Check") and tab.is_disabled("Hint") and tab.count(css(".walk.ready")) == 1
}

test "a packing that isn't the dealer's is finished as it lies" {
  tab = open_tab("/?pack=1")
  handle(tab, :blanket, "f enter")
  handle(tab, :bottle, "r left left enter")
  expect press(tab, "Check") == can_be
  expect press(tab, "Hint") == "You pack the crown." and drawn_at(tab, :bottle) == (0, 0)
  expect tab.is_disabled("Check") and tab.is_disabled("Hint")
  expect walk_home(tab) == "Everything is home: 2 of 3 stars"
}

test "Check costs the third star, through a reload, until the pack is started over" {
  tab = open_tab("/?pack=1")
  expect press(tab, "Check") == "{cannot_be} Take out the bottle." and tab.is_disabled("Undo")
  expect marks_shown(tab) == [:bottle]
  tab.reload()
  solve_first_pack(tab)
  expect walk_home(tab) == "Everything is home: 2 of 3 stars"
  tab.click("Start over")
  solve_first_pack(tab)
  expect walk_home(tab) == "Everything is home: 3 of 3 stars"
}

test "a packing can be doomed with nothing overloaded" {
  tab = open_tab("/?pack=2")
  tab.click("Tip out")
  handle(tab, :eggs, "enter")
  expect tab.count(css(".overloaded")) == 0
  expect press(tab, "Check") == "{cannot_be} Take out the eggs."
  expect marks_shown(tab) == [:eggs] and tab.count(css(".overloaded")) == 0
  handle(tab, :eggs, "backspace")
  expect marks_shown(tab) == []
  expect press(tab, "Check") == can_be
}

test "an overloaded packing can be finished, if a new support would share the load" {
  tab = open_tab("/?pack=4")
  tab.click("Tip out")
  handle(tab, :toadstool, "right right right right enter")
  handle(tab, :sausages, "f right right right enter")
  expect tab.texts(css(".tag.overloaded")) == ["2/1"]
  expect press(tab, "Check") == can_be
  win_by_hints(tab, 4, 6)
  expect drawn_at(tab, :toadstool) == (4, 2) and drawn_at(tab, :sausages) == (3, 0)
}

test "Hint takes out just what Check names" {
  tab = open_tab("/?pack=26")
  expect tally(tab) == "10 of 12 packed"
  expect press(tab, "Check") == "{cannot_be} Take out the ingot and the eggs."
  expect marks_shown(tab) == [:ingot, :eggs]
  expect press(tab, "Hint").starts_with("You take out the ingot and the eggs.")
  win_by_hints(tab, 4, 12)
}

test "an empty bag can be finished, one thing at a time" {
  set_time_limit(120s)
  tab = open_tab("/?pack=12")
  tab.click("Tip out")
  expect press(tab, "Check") == can_be
  win_by_hints(tab, 12, 12)
}

test "it costs nothing to be told that it's too early, and a hint still makes a way" {
  set_time_limit(120s)
  tab = open_with(40, [piece(:crown_whole, 1, 4)])
  saved = all_saved(tab)
  expect press(tab, "Check") == "It’s too early to tell."
  expect marks_shown(tab) == []
  expect all_saved(tab) == saved and saved.get("pack/40")?.contains(`"had_hint":false`) == true
  handle(tab, :crown, "left enter")
  expect tab.stored(:local, "pack/40")?.contains(`"had_hint":false`) == true
  tab.click("Undo")
  expect press(tab, "Hint") == "You take out the crown." and press(tab, "Check") == can_be
}

test "Check puts back what's held, and leaves the bag and the steps to undo and redo" {
  tab = open_tab("/?pack=1")
  handle(tab, :bottle, "backspace")
  tab.click("Tip out")
  tab.click("Undo")
  before = packing(tab)

  // Where the bottle is aimed, it would spoil the packing.
  handle(tab, :bottle, "right")
  expect press(tab, "Check") == can_be and in_hand(tab) is none and packing(tab) == before
  tab.click("Redo")
  expect tally(tab) == "0 of 4 packed" and tab.is_disabled("Redo")
  for _ in 0..2 { tab.click("Undo") }
  expect tally(tab) == "3 of 4 packed" and tab.is_disabled("Undo")
}

test "contents can be named, marked and taken out without their holder" {
  tab = open_with(195, [
    piece(:crown_whole, 0, 0),
    piece(:rope_coiled, 0, 3),
    piece(:blanket_bunched, 2, 2),
    piece(:books_lined_up, 0, 2),
    piece(:pot_handle_out, 3, 0, turns: 1, inside: :ingot),
  ])
  expect press(tab, "Check") == "{cannot_be} Take out the ingot." and marks_shown(tab) == [:ingot]
  expect tab.count(css("#pack .mark rect")) == 2
  expect press(tab, "Hint").starts_with("You take out the ingot.") and drawn_at(tab, :pot) == (3, 0)
}

test "hints clear the way, say what they did, and stop when the pack is solved" {
  tab = open_tab("/?pack=2")
  tab.click("Hint")
  expect news(tab) == "You take out the gold, the bread and the eggs."
  for _ in 0..4 { tab.click("Hint") }
  expect tally(tab) == "5 of 5 packed" and tab.is_disabled("Hint")
}

test "a hint takes out the fewest in one step, and the next ones leave the boot where it fell" {
  tab = open_tab("/?pack=3")
  tab.click("Hint")
  expect news(tab) == "You take out the rope and the bottle." and drawn_at(tab, :boot) == (2, 1)
  tab.click("Undo")
  expect on_cards(tab, ".packed") == [:rope, :boot, :bottle] and tab.is_disabled("Undo")
  tab.click("Redo")
  expect on_cards(tab, ".packed") == [:boot]

  var said = List<Text>()
  for _ in 0..3 {
    tab.click("Hint")
    said.push(news(tab))
    expect drawn_at(tab, :boot) == (2, 1)
  }

  expect said.has("You stuff the bottle into the boot.") and tab.is_disabled("Hint")
}

test "a hint puts back what's held, and judges the bag and not the preview" {
  tab = open_tab("/")
  handle(tab, :blanket, "f")
  tab.click("Hint")
  expect news(tab) == "You take out the bottle." and in_hand(tab) is none
  expect drawn_at(tab, :blanket) == (1, 1)
}

// After one hint from this bag in pack 495, a search that knew nothing of that hint would give up.
const hard_bag = bag_of(7, 6, [piece(:lantern_lying, 1, 5)])

fn after_hint(bag: Bag, dealt: Deal) -> Bag {
  hints.next(bag, dealt)?.bag else panic("it's solved")
}

type Handover = other_tab | reload | link

test "a run of hints goes on in another tab, through a reload, and through a link" {
  set_time_limit(120s)
  dealt = Quest(495).deal
  expect hints.judge(after_hint(hard_bag, dealt), dealt) == :too_early

  (first, second) = (open_with(495, hard_bag.pieces), open_tab("/?pack=495"))
  first.click("Hint")
  handover = each(Handover.all)
  if handover == :reload { second.reload() }
  tab = if handover == :link { open_tab(share(first), browser: "fresh") } else { second }
  tab.click("Hint")
  expect tally(tab) == "3 of {dealt.items().size} packed"
}

test "a link to the packing that a hint left doesn't cost this browser its plan" {
  set_time_limit(120s)
  tab = open_with(495, hard_bag.pieces)
  tab.click("Hint")
  tab.visit(link_to(495, after_hint(hard_bag, Quest(495).deal).pieces))
  expect press(tab, "Check") == can_be
}

test "Check's tooltip and How to play say what it costs" {
  tab = open_tab("/")
  expect tab.attribute("Check", "data-tip")?.contains("costs the third star") == true
  tab.click("How to play")
  expect tab.texts(css(".help p"))
    .any(it => it.contains("Check") and it.contains("costs the third star"))
}
