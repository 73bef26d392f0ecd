// A slow, plain reading of the rules for Check and Hint. It shares no code with the search.
import ./bags { Bag, Room }
import ./items { Item }
import ./loads { Loads }
import ./pieces { Piece }
import ./shapes { Cell }

// Tries each thing on the ground in every form, turn, place and hollow.
pub fn can_be_finished(bag: Bag, ground: [Item]) -> Bool {
  taken = bag.pieces.flat_map(piece => piece.cells())
  largest_first = ground.sorted_by(item => -item.size)
  can_add(bag.room, bag.pieces, taken, largest_first.map(item => (item, spaces(item, bag))))
}

data Space { piece: Piece, cells: List<Cell> }

fn spaces(item: Item, bag: Bag) -> List<Space> {
  free = Set.of(bag.room.cells().filter(cell => bag.piece_at(cell) is none))
  var found = Map<List<Cell>, Piece>()
  for form in item.forms() {
    for turns in 0..4 {
      shape = form.shape().turned(turns)
      for at in bag.room.cells() {
        if not shape.cells.all(cell => free.has(cell.plus(at))) { continue }
        piece = Piece { form, turns, at }
        found[piece.cells().sorted_by(cell => (cell.x, cell.y))] = piece
      }
    }
  }

  found.map((cells, piece) => Space { piece, cells })
}

fn can_add(room: Room, pieces: [Piece], taken: [Cell], ground: [(Item, List<Space>)]) -> Bool {
  (item, choices) = ground.first()
    else return Loads(Bag.holding(room, pieces) else panic("they fit")).crushed().is_empty()

  for space in choices {
    if space.cells.any(cell => taken.has(cell)) { continue }
    if can_add(room, pieces + [space.piece], taken + space.cells, ground[1..]) { return true }
  }

  for index, holder in pieces {
    if holder.inside is not none or not holder.form.can_hold(item) { continue }
    var stuffed: List<Piece> = pieces
    stuffed[index].inside = item
    if can_add(room, stuffed, taken, ground[1..]) { return true }
  }

  false
}

// Whether the packing can be finished once exactly that many things have left it. It takes them out
// one by one, and only ever the `candidates`.
pub fn can_be_cleared(bag: Bag, things: [Item], candidates: [Item], count: Int) -> Bool {
  if count == 0 {
    return can_be_finished(bag, things.filter(item => not bag.has(item)))
  }

  for index, item in candidates {
    after = bag.without(item)
    gone = bag.items().size - after.items().size
    if 0 < gone <= count and can_be_cleared(after, things, candidates[index + 1..], count - gone) {
      return true
    }
  }

  false
}
