import test_tabs { css, open_blank_tab }
import ./playing { all_saved, drawn_at, handle, news, tally, total_stars, walk_home }

with test_tabs

test "what was saved before there were plans still opens" {
  tab = open_blank_tab()
  tab.store(
    :local,
    "progress",
    `{"latest":3,"attempts":[[3,{"pieces":[{"form":"boot_open","turns":0,"at":{"x":2,"y":1}}],"had_hint":true}]],"best_stars":[[1,3]]}`,
  )
  tab.visit("/")
  expect total_stars(tab) == "3 stars" and tally(tab) == "1 of 4 packed"
  tab.click("Hint")
  expect tally(tab) == "2 of 4 packed" and drawn_at(tab, :boot) == (2, 1)
}

test "what was saved for all the packs together is still there after play in some" {
  set_time_limit(120s)
  tab = open_blank_tab()
  tab.store(
    :local,
    "progress",
    `{"latest":2,"attempts":[[2,{"pieces":[],"had_hint":false,"plan":[]}],[1,{"pieces":[],"had_hint":true,"plan":[]}],[3,{"pieces":[],"had_hint":false,"plan":[]}]],"best_stars":[[1,1],[2,3]]}`,
  )
  tab.visit("/")
  expect tab.address() == "/?pack=2" and tally(tab) == "0 of 5 packed"
  handle(tab, :crown, "enter")
  expect walk_home(tab).ends_with("1 of 3 stars")

  tab.visit("/?pack=1")
  handle(tab, :flail, "f enter")
  handle(tab, :blanket, "f enter")
  handle(tab, :crown, "enter")
  handle(tab, :bottle, "right right right enter")
  expect walk_home(tab) == "Everything is home: 2 of 3 stars"

  for (number, packed) in [(1, "4 of 4"), (2, "1 of 5"), (3, "0 of 4")] {
    tab.visit("/?pack={number}")
    expect total_stars(tab) == "5 stars" and tally(tab) == "{packed} packed"
  }
}

test "turns and contents come back, and a move doesn't write over what was saved" {
  tab = open_blank_tab()
  old_text = `{"latest":3,"attempts":[[3,{"pieces":[{"form":"boot_open","turns":1,"at":{"x":0,"y":2},"inside":"bottle"}],"had_hint":false}]],"best_stars":[]}`
  tab.store(:local, "progress", old_text)
  tab.visit("/")
  expect tally(tab) == "2 of 4 packed" and tab.is_visible("in the boot")
  expect tab.attribute(css("#pack .art"), "transform")?.contains("rotate(90)") == true
  tab.click("Tip out")
  expect tab.stored(:local, "progress") == old_text
}

test "a Check that's too early doesn't save the pack anew" {
  set_time_limit(120s)
  tab = open_blank_tab()
  tab.store(
    :local,
    "progress",
    `{"latest":40,"attempts":[[40,{"pieces":[{"form":"crown_whole","turns":0,"at":{"x":1,"y":4}}],"had_hint":false}]],"best_stars":[]}`,
  )
  tab.visit("/")
  saved = all_saved(tab)
  tab.click("Check")
  expect news(tab) == "It’s too early to tell." and all_saved(tab) == saved
}
