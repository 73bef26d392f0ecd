import random
import test_tabs { BrowserTab, css, open_tab }
import ./items { Item }
import ./playing { handle, marks_shown, news, open_with, packing, press, walk_home }
import ./quests { Quest }

with test_tabs

test "the marks stay through whatever leaves the bag as it is" {
  tab = open_tab("/?pack=1")
  _ = walk_home(tab)
  tab.click("Start over")
  tab.click("Check")
  handle(tab, :bottle, "r right escape")
  handle(tab, :flail, "enter")
  handle(tab, :crown, "backspace")
  tab.click("Undo")
  _ = walk_home(tab)
  tab.click("Back to the pack")
  expect marks_shown(tab) == [:bottle]
}

type Change = move | undo | redo | hint | start_over | other_tab | other_pack

test "the marks go with any other change to the bag, and Undo doesn't bring them back" {
  set_time_limit(120s)
  tab = open_tab("/?pack=3")
  handle(tab, :bottle, "backspace")
  tab.click("Tip out")
  tab.click("Undo")
  tab.click("Check")
  expect marks_shown(tab) == [:rope]
  match each(Change.all) {
    :move => handle(tab, :boot, "backspace")
    :undo => tab.click("Undo")
    :redo => tab.click("Redo")
    :hint => tab.click("Hint")
    :start_over => {
      _ = walk_home(tab)
      tab.click("Start over")
    }
    :other_tab => handle(open_tab("/?pack=3"), :boot, "backspace")
    :other_pack => {
      tab.click("Packs")
      tab.click(css("a[href='?pack=1']"))
    }
  }

  expect marks_shown(tab) == []
  tab.press("ctrl+z")
  expect marks_shown(tab) == []
}

test "taking out a marked thing leaves the others marked, until something else changes" {
  set_time_limit(120s)
  tab = open_tab("/?pack=26")
  tab.click("Check")
  expect marks_shown(tab) == [:ingot, :eggs]
  handle(tab, :ingot, "backspace")
  expect marks_shown(tab) == [:eggs]
  match each("boot", "eggs", "Undo", "Tip out") {
    "boot" => handle(tab, :boot, "backspace")
    "eggs" => handle(tab, :eggs, "backspace")
    button => tab.click(button)
  }

  expect marks_shown(tab) == []
}

test "dragging a marked thing away leaves the others marked, but moving one clears them" {
  tab = open_tab("/?pack=2")
  tab.click("Check")
  expect marks_shown(tab) == [:gold, :bread, :eggs]
  tab.drag(css("#pack .piece[data-item=bread]"), css(".brief h2"))
  expect marks_shown(tab) == [:gold, :eggs]
  handle(tab, :gold, "f up up enter")
  expect news(tab).starts_with("You pack the gold.") and marks_shown(tab) == []
}

test "a Check that's too early leaves the marks alone" {
  set_time_limit(120s)
  tab = open_tab("/?pack=488&bag=00020004300084410091c2245b")
  tab.click("Check")
  expect marks_shown(tab) == [:crown, :cheese]
  handle(tab, :crown, "backspace")
  expect press(tab, "Check") == "It’s too early to tell." and marks_shown(tab) == [:cheese]
  expect press(tab, "Hint") == "You take out the cheese."
}

// All that a player can do without changing the bag.
type Pause = check | share | walk | hold | empty_redo | packs | other_tab | sleep

test "until the bag changes, the marks stay through anything but a new answer from Check" {
  set_time_limit(240s)
  (link, first) = each(
    ("/?pack=488&bag=00020004300084410091c2245b", Item.crown),
    ("/?pack=74&bag=0003009c54001e40008643004039ac2e", Item.rope),
  )
  tab = open_tab(link)
  tab.click("Check")
  handle(tab, first, "backspace")
  (left, before) = (marks_shown(tab), packing(tab))
  expect not left.is_empty()

  var rng = random.new(Int(first)), pauses = Pause.all[..] + Pause.all
  rng.shuffle(edit pauses)
  for pause in pauses {
    match pause {
      :check => expect press(tab, "Check") == "It’s too early to tell."
      :share => tab.click("Share")
      :walk => {
        _ = walk_home(tab)
        tab.click("Back to the pack")
      }
      :hold => handle(tab, left[0], "r up escape")
      :empty_redo => tab.press("ctrl+shift+z")
      :packs => for button in ["Packs", "Close"] { tab.click(button) }
      :other_tab =>
        open_tab(if rng.below(2) == 0 { tab.address() } else { "/?pack=2" }).click("Check")
      :sleep => {
        tab.hide()
        tab.show()
      }
    }

    expect packing(tab) == before and marks_shown(tab) == left
  }
}

fn open_with_full_pot(number: Int, inside: Item) -> BrowserTab {
  bag = Quest(number).start.stuffing(inside, :pot) else panic("the pot is packed, and empty")
  open_with(number, bag.pieces)
}

test "marked contents leave with their holder, and the rest stay marked only if it was marked" {
  set_time_limit(120s)
  tab = open_with_full_pot(149, :lantern)
  tab.click("Check")
  expect marks_shown(tab) == [:pot, :flail, :sausages, :lantern, :eggs]
  handle(tab, :pot, "backspace")
  expect marks_shown(tab) == [:flail, :sausages, :eggs]

  other = open_with_full_pot(6, :ingot)
  other.click("Check")
  expect marks_shown(other) == [:ingot, :eggs]
  handle(other, :pot, "backspace")
  expect marks_shown(other) == []
}
