import ./fixtures { bag_of, jumble, piece }

fn figures(bag: Bag, items: [Item]) -> List<Text> {
  items.map(item => Loads(bag).reaching(item).figure())
}

test "weight adds up on its way down, and a thing's own weight isn't a load on it" {
  bag = bag_of(2, 3, [
    piece(:sock_lying, 0, 2), piece(:ingot_lying, 0, 1), piece(:bottle_lying, 0, 0),
  ])
  expect figures(bag, [:bottle, :ingot, :sock]) == ["0", "2", "8"]
}

test "weight is shared by the cells that rest on something" {
  bag = bag_of(3, 3, [
    piece(:blanket_folded, 0, 1), piece(:bottle_upright, 2, 1), piece(:gold_lined_up, 0, 0),
  ])

  // These are two thirds and one third of 8 pounds.
  expect figures(bag, [:blanket, :bottle]) == ["5.4", "2.7"]
  expect figures(bag.without(:blanket), [:bottle]) == ["8"]
}

test "a load that equals the limit is borne, even when it arrives in thirds" {
  bag = bag_of(3, 5, [piece(:bread_whole, 0, 4), piece(:cloak_bundled, 0, 2, turns: 3)])
  expect figures(bag, [:bread]) == ["2"]
  expect Loads(bag).crushed().is_empty()
  heavier = bag.placing(piece(:sock_lying, 1, 0)) else panic("there's room on top")
  expect Loads(heavier).crushed() == [:bread]
}

test "contents weigh on what's under their holder, and bear nothing themselves" {
  bag = bag_of(2, 5, [
    piece(:sock_lying, 0, 4),
    piece(:boot_open, 0, 1, inside: :eggs),
    piece(:ingot_lying, 0, 0),
  ])
  expect figures(bag, [:eggs, :boot, :sock]) == ["0", "6", "9"]
}

test "an empty bag has no loads" { expect Loads(bag_of(3, 3, [])).presses.is_empty() }

// Each arrow's column, row and figure.
fn arrows(bag: Bag) -> List<Text> {
  Loads(bag).presses.map(it => "{it.cell.x},{it.cell.y}: {it.amount.figure()}").sorted()
}

test "each support gets an arrow with its part of the weight" {
  bag = bag_of(3, 3, [
    piece(:blanket_folded, 0, 1), piece(:bottle_upright, 2, 1), piece(:gold_lined_up, 0, 0),
  ])

  // The gold's 8 pounds split into 16/3 and 8/3, and each support adds 2 of its own.
  expect arrows(bag) == ["1,0: 5.4", "1,2: 7.4", "2,0: 2.7", "2,2: 4.7"]
}

test "contents are split with their holder, between the floor and a support" {
  bag = bag_of(4, 2, [piece(:sock_lying, 2, 1), piece(:pot_handle_out, 0, 0, inside: :ingot)])

  // The pot and its ingot weigh 11. A third of that is on the handle, which lies on a sock of 1.
  expect arrows(bag) == ["1,1: 7.4", "2,0: 3.7", "3,1: 4.7"]
}

test "weight that's split between two supports meets again under them" {
  bag = bag_of(3, 4, [
    piece(:books_lined_up, 0, 3), piece(:sock_upright, 0, 1), piece(:lantern_upright, 2, 1),
    piece(:cheese_wedges, 0, 0),
  ])
  expect arrows(bag) == ["0,0: 1.5", "0,2: 2.5", "1,3: 11", "2,0: 1.5", "2,2: 3.5"]
}

test "a figure is rounded up to the next tenth, and no further" {
  (parts, parts_per_pound, figure) = each(
    (0, 7, "0"),
    (1, 1000, "0.1"),
    (1, 10, "0.1"),
    (3000, 1000, "3"),
    (3001, 1000, "3.1"),
    (299, 100, "3"),
    (41, 4, "10.3"),
  )
  expect Pounds { parts, parts_per_pound }.figure() == figure
}

// A slow, plain model, which works upward from one piece and needs no order.
fn modeled_load(bag: Bag, lower: Piece) -> F64 {
  var load = 0.0
  for upper in bag.pieces.filter(it => it != lower) {
    touching = upper.cells().count(cell => lower.covers(cell.below()))
    if touching == 0 { continue }
    under = upper.cells().map(cell => cell.below()).filter(cell => not upper.covers(cell))
    resting = under.count(cell => cell.y == bag.room.height or bag.piece_at(cell) is not none)
    weight = F64(upper.items().sum(item => item.weight))
    load += (weight + modeled_load(bag, upper)) * F64(touching) / F64(resting)
  }

  load
}

test "loads and crushing match the plain model in any jumble" (seed: Int) {
  bag = jumble(seed)
  loads = Loads(bag)
  for lower in bag.pieces {
    found = loads.reaching(lower.item())
    expected = modeled_load(bag, lower)
    expect (F64(found.parts) / F64(found.parts_per_pound) - expected).abs() < 1e-9
    expect loads.crushed().has(lower.item()) == (expected > F64(lower.item().limit) + 1e-9)
  }
}

test "each piece has one arrow for each support, with the plain model's figure" (seed: Int) {
  bag = jumble(seed)
  presses = Loads(bag).presses
  var contacts = 0
  for upper in bag.pieces {
    on_floor = upper.cells().filter(cell => cell.y == bag.room.height - 1)
    on_others = bag.pieces
      .filter(it => it != upper)
      .map(lower => upper.cells().filter(cell => lower.covers(cell.below())))
    groups = (on_others + [on_floor]).filter(cells => not cells.is_empty())
    burden = F64(upper.items().sum(item => item.weight)) + modeled_load(bag, upper)
    for cells in groups {
      found = presses.filter(press => cells.has(press.cell))
      expect found.size == 1
      expected = burden * F64(cells.size) / F64(groups.sum(group => group.size))
      expect (F64(found[0].amount.parts) / F64(found[0].amount.parts_per_pound) - expected).abs()
        < 1e-9
    }

    contacts += groups.size
  }

  expect presses.size == contacts
}
