import test_tabs { css, open_blank_tab, open_tab }
import ./playing { drawn_at, handle, solve_first_pack, tally, total_stars, walk_home }

with test_tabs

test "a later visit goes on with the same pack, as it was left" {
  tab = open_tab("/?pack=3")
  handle(tab, :bottle, "right enter")
  tab.click("Tip out")
  tab.click("Undo")
  tab.visit("/")
  expect tab.address() == "/?pack=3" and tab.is_visible("in the boot")
}

// Players' browsers hold these names and texts, so they can't change.
test "what has been saved keeps its meaning" {
  tab = open_blank_tab()
  tab.store(:local, "latest", "2")
  tab.store(:local, "stars/1", "3")
  tab.store(
    :local,
    "pack/2",
    `{"attempt":{"pieces":[],"had_hint":false,"plan":[]},"replaced":[{"form":"ingot_upright","turns":0,"at":{"x":3,"y":2}}]}`,
  )
  tab.visit("/")
  expect tab.address() == "/?pack=2" and tally(tab) == "0 of 5 packed"
  expect total_stars(tab) == "3 stars"
  tab.click("Undo")
  expect tally(tab) == "1 of 5 packed" and drawn_at(tab, :ingot) == (3, 2)
  tab.click("Ingot")
  expect tab.attribute("upright", "aria-pressed") == "true"
}

test "a pack is saved in the same words as ever" {
  tab = open_tab("/?pack=2")
  tab.click("Tip out")
  empty = `"attempt":{"pieces":[],"had_hint":false,"plan":[]}`
  expect tab.stored(:local, "pack/2") == "\{{empty}}"

  handle(tab, :ingot, "enter")
  tab.visit("/?pack=2&bag=000000ff41d912")
  ingot = `{"form":"ingot_lying","turns":0,"at":{"x":0,"y":3}}`
  expect tab.stored(:local, "pack/2") == "\{{empty},\"replaced\":[{ingot}]}"
  expect tab.stored_keys(:local).sorted() == ["latest", "pack/2"]
}

test "a worse walk leaves the best stars, through a reload" {
  tab = open_tab("/?pack=1")
  solve_first_pack(tab)
  expect walk_home(tab) == "Everything is home: 3 of 3 stars"
  tab.click("Start over")
  expect walk_home(tab) == "Home, without the crown: 0 of 3 stars"
  tab.reload()
  tab.click("Packs")
  expect tab.name_of(css("a[href='?pack=1'] .rating")) == "3 of 3 stars"
}

test "a reload doesn't forget a hint" {
  tab = open_tab("/")
  for _ in 0..3 { tab.click("Hint") }
  tab.reload()
  expect walk_home(tab) == "Everything is home: 2 of 3 stars"
}

test "a hint stays with its own pack, through a visit to another" {
  tab = open_tab("/?pack=2")
  for _ in 0..5 { tab.click("Hint") }
  for (number, stars) in [(1, 3), (2, 2)] {
    tab.click("Packs")
    tab.click(css("a[href='?pack={number}']"))
    if number == 1 { solve_first_pack(tab) }
    expect walk_home(tab) == "Everything is home: {stars} of 3 stars"
    tab.click("Back to the pack")
  }
}

const not_saved = "Your changes couldn’t be saved on this device."

test "what the browser won't save is warned of, kept, and saved once it can be" {
  set_time_limit(120s)
  tab = open_tab("/?pack=1")
  tab.set_storage_full(true)
  solve_first_pack(tab)
  _ = walk_home(tab)
  tab.click("Next pack")
  tab.back()
  expect tab.is_visible(not_saved)
  expect total_stars(tab) == "3 stars" and tally(tab) == "4 of 4 packed"

  tab.forward()
  tab.set_storage_full(false)
  tab.click(each("Tip out", "Try again"))
  expect not tab.is_visible(not_saved)
  tab.visit("/?pack=1")
  expect total_stars(tab) == "3 stars" and tally(tab) == "4 of 4 packed"
}

test "a save that was refused never replaces another tab's later one" {
  set_time_limit(120s)
  tab = open_tab("/?pack=1")
  tab.set_storage_full(true)
  tab.click("Tip out")
  tab.click("Packs")
  tab.click(css("a[href='?pack=2']"))
  tab.set_storage_full(false)
  solve_first_pack(open_tab("/?pack=1"))
  tab.click("Tip out")
  tab.back()
  expect tally(tab) == "4 of 4 packed"
}
