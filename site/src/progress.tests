import random { Rng }
import test_tabs { BrowserTab, css, open_blank_tab, open_tab }
import ./fixtures { bag_of, piece }
import ./hints
import ./items { Item }
import ./pieces { Piece }
import ./playing {
  all_saved, drawn_at, handle, news, open_with, packing, solve_first_pack, tally, total_stars,
  walk_home,
}
import ./quests { Quest }

test "a saved bag is refused if it overlaps, repeats an item, or has what wasn't dealt" {
  pieces: List<Piece> = each(
    [piece(:boot_open, 0, 1), piece(:bottle_lying, 0, 3)],
    [piece(:boot_open, 0, 1, inside: :bottle), piece(:bottle_lying, 2, 3)],
    [piece(:boot_open, 0, 1, inside: :crown), piece(:bottle_lying, 2, 3)],
    [piece(:boot_open, 0, 1), piece(:eggs_lying, 2, 3)],
    [piece(:boot_open, 0, 1), piece(:bottle_lying, Int.max_value(), 3)],
  )
  expect bag_from(pieces, Quest(3)) is none
}

test "a later visit goes on with the same pack, as it was left" with test_tabs {
  tab = open_tab("/?pack=3")
  handle(tab, :bottle, "right enter")
  tab.click("Tip out")
  tab.click("Undo")
  tab.visit("/")
  expect tab.address() == "/?pack=3" and tab.is_visible("in the boot")
}

// Players' browsers hold these names and texts, so they can't change.
test "what has been saved keeps its meaning" with test_tabs {
  tab = open_blank_tab()
  tab.store(:local, "latest", "2")
  tab.store(:local, "stars/1", "3")
  tab.store(
    :local,
    "pack/2",
    `{"attempt":{"pieces":[],"had_hint":false,"plan":[]},"replaced":[{"form":"ingot_upright","turns":0,"at":{"x":3,"y":2}}]}`,
  )
  tab.visit("/")
  expect tab.address() == "/?pack=2" and tally(tab) == "0 of 5 packed"
  expect total_stars(tab) == "3 stars"
  tab.click("Undo")
  expect tally(tab) == "1 of 5 packed" and drawn_at(tab, :ingot) == (3, 2)
  tab.click("Ingot")
  expect tab.attribute("upright", "aria-pressed") == "true"
}

test "a pack is saved in the same words as ever" with test_tabs {
  tab = open_tab("/?pack=2")
  tab.click("Tip out")
  empty = `"attempt":{"pieces":[],"had_hint":false,"plan":[]}`
  expect tab.stored(:local, "pack/2") == "\{{empty}}"

  handle(tab, :ingot, "enter")
  tab.visit("/?pack=2&bag=000000ff41d912")
  ingot = `{"form":"ingot_lying","turns":0,"at":{"x":0,"y":3}}`
  expect tab.stored(:local, "pack/2") == "\{{empty},\"replaced\":[{ingot}]}"
  expect tab.stored_keys(:local).sorted() == ["latest", "pack/2"]
}

test "a worse walk leaves the best stars, through a reload" with test_tabs {
  tab = open_tab("/?pack=1")
  solve_first_pack(tab)
  expect walk_home(tab) == "Everything is home: 3 of 3 stars"
  tab.click("Start over")
  expect walk_home(tab) == "Home, without the crown: 0 of 3 stars"
  tab.reload()
  tab.click("Packs")
  expect tab.name_of(css("a[href='?pack=1'] .rating")) == "3 of 3 stars"
}

test "a reload doesn't forget a hint" with test_tabs {
  tab = open_tab("/")
  for _ in 0..3 { tab.click("Hint") }
  tab.reload()
  expect walk_home(tab) == "Everything is home: 2 of 3 stars"
}

test "a run of hints goes on through a reload, and in another tab" with test_tabs {
  set_time_limit(120s)

  // After one hint from this bag, a search that knew nothing of that hint would give up.
  (dealt, start) = (Quest(495).deal, bag_of(7, 6, [piece(:lantern_lying, 1, 5)]))
  hint = hints.next(start, dealt) else panic("it isn't solved")
  expect hints.judge(hint.bag, dealt) == :too_early

  first = open_with(495, start.pieces)
  second = open_tab("/?pack=495")
  first.click("Hint")
  if each(false, true) { second.reload() }
  second.click("Hint")
  expect tally(second) == "3 of {dealt.items().size} packed"
}

test "a saved plan is ignored unless it's a solution of its pack" {
  plan: List<Piece> = each([], [piece(:crown_whole, 0, 2)], Quest(1).deal.solution.pieces)
  expect Attempt { pieces: [], had_hint: true, plan }.plan_for(Quest(3)) == Quest(3).deal
}

const warning = "Your changes couldn’t be saved on this device."

test "what the browser won't save is warned of, kept, and saved once it can be" with test_tabs {
  set_time_limit(120s)
  tab = open_tab("/?pack=1")
  tab.set_storage_full(true)
  solve_first_pack(tab)
  _ = walk_home(tab)
  tab.click("Next pack")
  tab.back()
  expect tab.is_visible(warning)
  expect total_stars(tab) == "3 stars" and tally(tab) == "4 of 4 packed"

  tab.forward()
  tab.set_storage_full(false)
  tab.click(each("Tip out", "Try again"))
  expect not tab.is_visible(warning)
  tab.visit("/?pack=1")
  expect total_stars(tab) == "3 stars" and tally(tab) == "4 of 4 packed"
}

test "a save that was refused never replaces another tab's later one" with test_tabs {
  set_time_limit(120s)
  tab = open_tab("/?pack=1")
  tab.set_storage_full(true)
  tab.click("Tip out")
  tab.click("Packs")
  tab.click(css("a[href='?pack=2']"))
  tab.set_storage_full(false)
  solve_first_pack(open_tab("/?pack=1"))
  tab.click("Tip out")
  tab.back()
  expect tally(tab) == "4 of 4 packed"
}

test "a hint stays with its own pack, through a visit to another" with test_tabs {
  tab = open_tab("/?pack=2")
  for _ in 0..5 { tab.click("Hint") }
  for (number, stars) in [(1, 3), (2, 2)] {
    tab.click("Packs")
    tab.click(css("a[href='?pack={number}']"))
    if number == 1 { solve_first_pack(tab) }
    expect walk_home(tab) == "Everything is home: {stars} of 3 stars"
    tab.click("Back to the pack")
  }
}

test "a move in one tab keeps the moves that were made in another" with test_tabs {
  set_time_limit(120s)
  (first, second) = (open_tab("/?pack=1"), open_tab("/?pack=1"))
  solve_first_pack(first)
  handle(second, :bottle, "backspace")
  first.reload()
  expect tally(first) == "3 of 4 packed" and drawn_at(first, :crown) == (0, 0)
}

test "an undo in one tab can't erase a later move in another" with test_tabs {
  set_time_limit(120s)
  (first, second) = (open_tab("/?pack=1"), open_tab("/?pack=1"))
  handle(first, :blanket, "f enter")
  handle(second, :bottle, "backspace")
  first.press("ctrl+z")
  second.reload()
  expect drawn_at(second, :blanket) == (0, 2) and drawn_at(second, :bottle) is none
}

test "a hint in one tab counts in another" with test_tabs {
  set_time_limit(120s)
  (first, second) = (open_tab("/?pack=1"), open_tab("/?pack=1"))
  first.click("Hint")
  first.click("Undo")
  solve_first_pack(second)
  expect walk_home(second) == "Everything is home: 2 of 3 stars"
}

type Move = hint | undo | redo | take_out | reshape | turn | shift

fn play_at_random(tab: BrowserTab, items: [Item], edit rng: Rng) {
  item = items[rng.below(items.size)]
  match Move.all[rng.below(Move.all.size)] {
    :hint => if tab.is_enabled("Hint") { tab.click("Hint") }
    :undo => tab.press("ctrl+z")
    :redo => tab.press("ctrl+shift+z")
    :take_out => handle(tab, item, "backspace")
    :reshape => handle(tab, item, "f enter escape")
    :turn => handle(tab, item, "r enter escape")
    :shift => handle(tab, item, "right enter escape")
  }
}

test "two tabs always show the same packing" with test_tabs {
  set_time_limit(120s)
  (first, second) = (open_tab("/?pack=3"), open_tab("/?pack=3"))
  first.click("Mute")
  items = Quest(3).deal.items()
  var rng = random.new(1)
  for _ in 0..120 {
    (player, other) = if rng.below(2) == 0 { (first, second) } else { (second, first) }
    play_at_random(player, items, edit rng)
    expect packing(other) == packing(player)
  }

  left = packing(first)
  first.reload()
  expect packing(first) == left
}

test "what moves nothing in one tab doesn't replace the moves in another" with test_tabs {
  set_time_limit(120s)
  (first, second) = (open_tab("/?pack=1"), open_tab("/?pack=1"))
  solve_first_pack(first)

  // These undo nothing, redo nothing, and drop the blanket where it was.
  handle(second, :blanket, each("ctrl+z", "ctrl+shift+z", "enter"))
  first.reload()
  expect tally(first) == "4 of 4 packed"
}

test "playing another pack in another tab leaves this one's hand and undo alone" with test_tabs {
  set_time_limit(120s)
  (first, second) = (open_tab("/?pack=1"), open_tab("/?pack=2"))
  first.click("Mute")
  handle(first, :blanket, "f enter")
  handle(first, :flail, "enter")
  handle(first, :bottle, "r")
  second.click("Hint")
  expect first.attribute("Bottle", "aria-pressed") == "true" and first.is_enabled("Undo")
}

test "a tab that slept through another's moves catches up when it's shown" with test_tabs {
  set_time_limit(120s)
  (sleeper, elsewhere) = (open_tab("/?pack=1"), open_tab("/?pack=1", browser: "other"))
  elsewhere.click("Mute")
  solve_first_pack(elsewhere)
  sleeper.hide()
  for name, text in all_saved(elsewhere) { sleeper.store(:local, name, text, is_heard: false) }
  sleeper.show()
  expect tally(sleeper) == "4 of 4 packed"
}

test "two tabs keep each other's packs and stars" with test_tabs {
  set_time_limit(120s)
  (first, second) = (open_tab("/?pack=1"), open_tab("/?pack=2"))
  solve_first_pack(first)
  for _ in 0..5 { second.click("Hint") }
  for tab in [first, second] { tab.click("Walk home") }

  second.reload()
  expect total_stars(second) == "5 stars"
  second.click("Packs")
  expect second.name_of(css("a[href='?pack=2'] .rating")) == "2 of 3 stars"
  second.click(css("a[href='?pack=1']"))
  expect drawn_at(second, :crown) == (0, 0)
  second.back()
  expect tally(second) == "5 of 5 packed"
}

test "nonsense in the address or in storage leads to the first pack" with test_tabs {
  tab = open_blank_tab()
  for name in ["progress", "latest", "pack/1", "stars/1"] { tab.store(:local, name, "[nonsense") }
  tab.visit("/?pack={each("0", "501", "crown")}")
  expect tab.address() == "/?pack=1" and tally(tab) == "3 of 4 packed"
}

test "a plain address that names no pack opens the latest, with no news" with test_tabs {
  tab = open_tab("/?pack=7")
  tab.visit("/?pack=12.")
  expect tab.address() == "/?pack=7" and news(tab) == ""
}
