// Steps and questions that the page's tests share.
import json
import test_tabs { BrowserTab, becomes_true, css, open_blank_tab }
import url
import ./items { Item }
import ./links
import ./pieces { Piece }
import ./progress { Attempt, SavedPack }

// Opens a pack that was left with these pieces in it.
pub fn open_with(number: Int, pieces: [Piece]) -> BrowserTab {
  tab = open_blank_tab()
  saved = SavedPack { attempt: Attempt { pieces, had_hint: false } }
  tab.store(:local, "pack/{number}", json.encode(saved))
  tab.visit("/?pack={number}")
  tab
}

pub fn open_sized(number: Int, width: Int, height: Int, has_touch: Bool = false) -> BrowserTab {
  tab = open_blank_tab()
  if has_touch { tab.add_touch_screen() }
  tab.resize(width, height)
  tab.visit("/?pack={number}")
  tab
}

// All that the tab's browser has saved, by its key.
pub fn all_saved(tab: BrowserTab) -> Map<Text, Text> {
  Map.of(
    tab.stored_keys(:local),
    name => (name, tab.stored(:local, name) else panic("it's listed")),
  )
}

// Picks up the item by its card, and then presses each of the keys, which have spaces between them.
pub fn handle(tab: BrowserTab, item: Item, keys: Str) {
  tab.press_in(item.label, "enter")
  for key in keys.split(' ') { tab.press(key) }
}

// The column and row of the top left corner of the item's drawing in the pack.
pub fn drawn_at(tab: BrowserTab, item: Item) -> (Int, Int)? {
  target = css("#pack .piece[data-item={item.name}]")
  if tab.count(target) == 0 { return none }
  style = try tab.attribute(target, "style")
  numbers =
    style.replace("px", " ").replace(":", " ").split(' ').list().filter_map(it => it.to_int())

  // A browser leaves out a second number that's zero.
  (numbers[0] / 100, (numbers.get(1) else 0) / 100)
}

pub fn news(tab: BrowserTab) -> Text { tab.texts(css(".news")).join("") }

pub fn tally(tab: BrowserTab) -> Text { tab.texts(css(".tally")).join("") }

pub fn total_stars(tab: BrowserTab) -> Text { tab.texts(css(".total")).join("") }

// The name on the card of whatever is held.
pub fn in_hand(tab: BrowserTab) -> Text? {
  tab.texts(css(".belonging[aria-pressed=true] strong")).first()
}

pub fn card(tab: BrowserTab, item: Item) -> Text {
  tab.texts(css("#figures-{item.name}, #place-{item.name}")).join(", ")
}

pub fn packing(tab: BrowserTab) -> List<Text> { tab.texts(css(".place, .tag, .arrow")) }

pub fn solve_first_pack(tab: BrowserTab) {
  handle(tab, :blanket, "f enter")
  handle(tab, :bottle, "r right right enter")
  handle(tab, :crown, "enter")
}

pub fn walk_home(tab: BrowserTab) -> Text {
  tab.click("Walk home")
  tab.click("Hurry")
  "{tab.texts(css(".verdict h2")).join("")}: {tab.name_of(css(".verdict .rating"))}"
}

pub fn link_to(number: Int, pieces: [Piece], had_hint: Bool = false) -> Text {
  "/?pack={number}&bag={links.code_for(Attempt { pieces, had_hint })}"
}

// What follows the site's name in a whole link.
pub fn address_of(link: Str) -> Text {
  parts = url.parse(link) else panic("it isn't a link")
  expect link.starts_with("http")
  "{parts.path}?{parts.query else ""}"
}

// Presses Share, and returns the address that it copied.
pub fn share(tab: BrowserTab) -> Text {
  tab.click("Share")
  expect becomes_true(2s, () => news(tab) == "Link copied.")
  address = address_of(tab.copied() else panic("nothing was copied"))
  expect address.starts_with(tab.address()) and address.size <= tab.address().size + 250
  address
}

// The things that are marked, which have to be the same in the pack and on the cards.
pub fn marks_shown(tab: BrowserTab) -> List<Item> {
  in_pack = Item.all.filter(item => tab.count(css("#pack .mark[data-item={item.name}]")) == 1)
  expect in_pack == Item.all.filter(item => tab.texts(css("#mark-{item.name}")) == ["take out"])
  in_pack
}

// Presses the button, and returns the news.
pub fn press(tab: BrowserTab, button: Str) -> Text {
  tab.click(button)
  news(tab)
}

// The things whose cards match the selector.
pub fn on_cards(tab: BrowserTab, selector: Str) -> List<Item> {
  labels = tab.texts(css(".belonging{selector} strong"))
  Item.all.filter(item => labels.has(item.label))
}
