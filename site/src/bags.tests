import ./fixtures { bag_of, jumble, piece }

test "a thing falls until it meets the floor or another thing" {
  bag = bag_of(4, 4, [piece(:blanket_folded, 0, 0), piece(:bread_whole, 1, 0)])
  expect bag.pieces == [piece(:blanket_folded, 0, 2), piece(:bread_whole, 1, 1)]
}

test "a thing can't overlap another, or poke out" {
  bag = bag_of(4, 4, [piece(:blanket_folded, 0, 2)])
  (x, y) = each((1, 2), (2, 0), (-1, 0), (0, -1), (1, 4))
  expect bag.placing(piece(:bread_whole, x, y)) is none
}

test "a thing can be tucked under an overhang" {
  bag = bag_of(4, 3, [piece(:blanket_folded, 0, 1), piece(:map_rolled, 0, 0)])
  expect bag.placing(piece(:eggs_lying, 2, 1))?.piece_of(:eggs) == piece(:eggs_lying, 2, 2)
}

test "a falling thing stops on an overhang, though there's room under it" {
  bag = bag_of(4, 5, [piece(:blanket_folded, 0, 3), piece(:map_rolled, 0, 2)])
  expect bag.placing(piece(:eggs_lying, 2, 0))?.piece_of(:eggs) == piece(:eggs_lying, 2, 1)
}

test "what rested on a thing falls when it's taken out" {
  bag = bag_of(4, 4, [piece(:blanket_folded, 0, 2), piece(:bread_whole, 1, 1)])
  expect bag.without(:blanket).pieces == [piece(:bread_whole, 1, 3)]
}

// What's met on the way down a column.
fn column(bag: Bag, x: Int) -> List<Item> {
  cells = List.filled_by(bag.room.height, y => Cell { x, y })
  cells.filter_map(cell => bag.piece_at(cell)?.item())
}

test "whatever is taken out, nothing falls past anything else" (seed: Int) {
  bag = jumble(seed)
  for gone in bag.pieces {
    after = bag.without(gone.item())
    for x in 0..bag.room.width {
      expect column(after, x) == column(bag, x).filter(item => item != gone.item())
    }
  }
}

test "a thing can be reshaped where it lies, before anything falls into its place" {
  bag = bag_of(4, 4, [piece(:blanket_folded, 0, 2), piece(:bread_whole, 1, 1)])
  rolled = piece(:blanket_rolled, 0, 3)
  expect bag.placing(rolled)?.pieces == some([piece(:bread_whole, 1, 2), rolled])
}

test "a bottle that goes in a boot gives up its own cells, and can come out again" {
  bag = bag_of(4, 3, [piece(:boot_open, 0, 0), piece(:bottle_upright, 3, 1)])
  stuffed = bag.stuffing(:bottle, :boot) else panic("the boot is open")
  expect stuffed.pieces == [piece(:boot_open, 0, 0, inside: :bottle)]
  expect stuffed.stuffing(:eggs, :boot) is none
  expect stuffed.without(:bottle).items() == [:boot]
  expect stuffed.without(:boot).items().is_empty()
}

test "only a small thing can be stuffed, and only into something hollow that's in the bag" {
  bag = bag_of(4, 3, [piece(:boot_open, 0, 0), piece(:blanket_folded, 2, 1)])
  expect bag.stuffing(:bread, :boot) is none
  expect bag.stuffing(:bottle, :blanket) is none
  expect bag.stuffing(:bottle, :pot) is none
}

test "a boot keeps its bottle when it's turned, but not when it's folded" {
  boot = piece(:boot_open, 0, 0, inside: :bottle)
  expect boot.turned().weight() == 4
  expect boot.reshaped(:boot_folded).weight() == 2
}

test "nothing is ever in a bag twice" (seed: Int) {
  items = jumble(seed).items()
  expect Set.of(items).size == items.size
}
