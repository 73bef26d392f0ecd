import codec
import sha256
import test_tabs { css, open_tab }
import ./hands { Hand }
import ./hints { expect_hints_to_win }
import ./items { Item }
import ./loads
import ./pieces { Piece }
import ./playing { drawn_at }

test "every pack starts without its crown, and hints can bring it all home" {
  set_time_limit(120s)
  for number in 1..=last_number {
    quest = Quest(number)
    wanted = quest.deal.items()
    bag = quest.start
    expect bag.room == quest.deal.solution.room and bag.room == room(number)
    expect not bag.has(:crown) and bag.items().all(item => wanted.has(item))

    // The crown won't fit, so something has to come out, but never everything.
    expect 0 < expect_hints_to_win(quest.deal, bag) < bag.items().size
  }
}

test "in every pack, the crown won't fit until something has been moved" {
  set_time_limit(120s)
  for number in 1..=last_number {
    bag = Quest(number).start
    for form in Item.crown.forms() {
      for turns in 0..4 {
        expect bag.room.cells().all(at => bag.placing(Piece { form, turns, at }) is none)
      }
    }
  }
}

// Shapes, turns and drops the piece as a player would, and then drops its contents onto it.
fn packed_by_hand(wanted: Piece, bag: Bag) -> Bag? {
  var piece = Piece { form: wanted.form }
  for _ in 0..wanted.turns { piece = piece.turned() }
  placed = try Hand { piece, aim: hands.middle(wanted) }.dropped_into(bag)

  inside = wanted.inside else return placed
  cell = wanted.hollow()[0]
  aim = hands.Point { x: F64(cell.x) + 0.5, y: F64(cell.y) + 0.5 }
  Hand { piece: Piece { form: inside.usual_form() }, aim }.dropped_into(placed)
}

test "every pack's solution can be built by hand" {
  set_time_limit(120s)
  for number in 1..=last_number {
    solution = Quest(number).deal.solution
    var bag = Bag(solution.room)
    for piece in loads.bottom_up(solution) { bag = packed_by_hand(piece, bag) else bag }
    expect Set.of(bag.pieces) == Set.of(solution.pieces)
  }
}

// The order in which a bag lists its pieces is left out, since no player sees it.
fn spelled_out(bag: Bag) -> Text {
  pieces =
    bag.pieces.map(it => "{it.form.name} {it.turns} {it.at.x} {it.at.y} {it.inside?.name else "-"}")
  "{bag.room.width}x{bag.room.height}: {pieces.sorted().join(", ")}"
}

fn fingerprint(text: Str) -> Text { codec.hex(sha256.sha256(text)[..4]) }

// Each line has a pack's number, and the fingerprints of its title, its solution and its opening
// bag. A line that no longer matches means that shared addresses and saved stars now name another
// pack.
const pinned_packs: [u8] = embed "golden/packs.txt"

fn pin(number: Number) -> Text {
  quest = Quest(number)
  parts = [title(number), spelled_out(quest.deal.solution), spelled_out(quest.start)]
  "{number} {parts.map(part => fingerprint(part)).join(" ")}"
}

test "every pack keeps its title, its solution and its opening bag" {
  set_time_limit(120s)
  lines = pinned_packs.utf8_lossy().lines().map(line => Text(line))
  expect lines.size == last_number
  for number in 1..=last_number { expect pin(number) == lines[number - 1] }
}

// The other tests here run as native code, while a player's pack is dealt by the page's JavaScript.
test "the page deals the pinned pack, for each size of bag" with test_tabs {
  quest = Quest(each(4, 7, 8, 11, 12, 500))
  tab = open_tab("/?pack={quest.number}")
  expect tab.texts(css(".belonging strong")) == quest.deal.items().map(item => Text(item.label))
  for item in quest.deal.items() {
    expect drawn_at(tab, item) == quest.start.piece_of(item).map(it => (it.at.x, it.at.y))
  }
}

test "every pack has a title of its own" {
  expect Set.of(List.filled_by(last_number, i => title(i + 1))).size == last_number
}
