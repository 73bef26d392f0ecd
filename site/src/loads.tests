import ./fixtures { bag_of, jumble, piece }

fn figures(bag: Bag, items: [Item]) -> List<Text> {
  items.map(item => Loads(bag).reaching(item).figure())
}

test "weight adds up on its way down, and a thing's own weight isn't a load on it" {
  bag = bag_of(2, 3, [
    piece(:sock_lying, 0, 2), piece(:ingot_lying, 0, 1), piece(:bottle_lying, 0, 0),
  ])
  expect figures(bag, [:bottle, :ingot, :sock]) == ["0", "2", "8"]
}

test "weight is shared by the cells that rest on something" {
  bag = bag_of(3, 3, [
    piece(:blanket_folded, 0, 1), piece(:bottle_upright, 2, 1), piece(:gold_lined_up, 0, 0),
  ])

  // These are two thirds and one third of 8 pounds.
  expect figures(bag, [:blanket, :bottle]) == ["5.4", "2.7"]
  expect figures(bag.without(:blanket), [:bottle]) == ["8"]
}

test "a load that equals the limit is borne, even when it arrives in thirds" {
  bag = bag_of(3, 5, [piece(:bread_whole, 0, 4), piece(:cloak_bundled, 0, 2, turns: 3)])
  expect figures(bag, [:bread]) == ["2"]
  expect Loads(bag).crushed().is_empty()
  heavier = bag.placing(piece(:sock_lying, 1, 0)) else panic("there's room on top")
  expect Loads(heavier).crushed() == [:bread]
}

test "contents weigh on what's under their holder, and bear nothing themselves" {
  bag = bag_of(2, 5, [
    piece(:sock_lying, 0, 4),
    piece(:boot_open, 0, 1, inside: :eggs),
    piece(:ingot_lying, 0, 0),
  ])
  expect figures(bag, [:eggs, :boot, :sock]) == ["0", "6", "9"]
}

test "an empty bag has no loads" { expect Loads(bag_of(3, 3, [])).presses.is_empty() }

// A slow, plain model, which works upward from one piece and needs no order.
fn modeled_load(bag: Bag, lower: Piece) -> F64 {
  var load = 0.0
  for upper in bag.pieces.filter(it => it != lower) {
    touching = upper.cells().count(cell => lower.covers(cell.below()))
    if touching == 0 { continue }
    under = upper.cells().map(cell => cell.below()).filter(cell => not upper.covers(cell))
    resting = under.count(cell => cell.y == bag.room.height or bag.piece_at(cell) is not none)
    weight = F64(upper.items().sum(item => item.weight))
    load += (weight + modeled_load(bag, upper)) * F64(touching) / F64(resting)
  }

  load
}

test "loads and crushing match the plain model in any jumble" (seed: Int) {
  bag = jumble(seed)
  loads = Loads(bag)
  for lower in bag.pieces {
    found = loads.reaching(lower.item())
    expected = modeled_load(bag, lower)
    expect (F64(found.parts) / F64(found.parts_per_pound) - expected).abs() < 1e-9
    expect loads.crushed().has(lower.item()) == (expected > F64(lower.item().limit) + 1e-9)
  }
}
