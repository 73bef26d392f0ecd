import test_tabs { css, open_tab }
import ./items { Form, Item }
import ./pieces { Piece }
import ./playing { handle, open_with }
import ./quests { Quest }

with test_tabs

test "the pack shows each load, each limit, and what's passed down" {
  tab = open_tab("/?pack=2")

  // Gold of 8 lies on bread of 1, which lies on eggs of 1. An ingot of 6 stands by itself.
  expect tab.texts(css(".tag")) == ["0/40", "8/2", "0/50", "9/0"]
  expect tab.texts(css(".tag.overloaded")) == ["8/2", "9/0"]
  expect tab.texts(css(".arrow")) == ["8", "9", "10", "6"]
}

test "weight that's split is shown as an arrow over each support" {
  tab = open_tab("/")
  tab.click("Tip out")
  handle(tab, :blanket, "enter")
  handle(tab, :bottle, "right right enter")
  handle(tab, :flail, "f enter")

  // The flail's 5 pounds rest on two cells of the blanket and one of the bottle, which weigh 2
  // each.
  expect tab.texts(css(".tag")) == ["3.4/14", "0/30", "1.7/3"]
  expect tab.count(css(".arrow")) == 4
  for (x, y, figure) in [
    (178, 200, "3.4"), (278, 200, "1.7"), (178, 400, "5.4"), (278, 400, "3.7"),
  ] {
    expect tab.attribute(css(".arrow", text: figure), "transform") == "translate({x} {y})"
  }
}

test "a turned piece's tile and picture are drawn turned" {
  tab = open_tab("/")
  tab.click("Tip out")
  handle(tab, :crown, "r enter")
  cell_size = tab.bounding_box(css("#pack .cells")).width / 4.0
  tile = tab.bounding_box(css("#pack .tile"))
  expect ((tile.width / cell_size).round(), (tile.height / cell_size).round()) == (2.0, 3.0)

  art = tab.bounding_box(css("#pack .art"))
  expect tile.x < art.x and art.x + art.width < tile.x + tile.width
  expect tile.y < art.y and art.y + art.height < tile.y + tile.height
}

test "the page survives random use" {
  set_time_limit(120s)
  open_tab("/?pack={each(3, 12)}").run_random_steps(60)
}

test "each kind of holder is drawn with its contents" {
  form = each(Form.all.filter(it => it.is_hollow()))
  (number, inside) = first_pack_that_stuffs(form)
  tab = open_with(number, [Piece { form, inside }])
  expect tab.count(css("#pack .cutaway")) == 1
}

fn first_pack_that_stuffs(form: Form) -> (Int, Item) {
  for number in 1..=quests.last_number {
    if Quest(number).deal.solution.piece_of(form.item)?.inside is some(inside) {
      return (number, inside)
    }
  }

  panic("no pack has anything in the {form.item.noun()}")
}
