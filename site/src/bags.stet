// A bag seen from the side, and the ways to put things in it and take them out.
import ./items { Item }
import ./pieces { Piece }
import ./shapes { Cell }

// The size of a bag's inside, in cells.
pub data Room { width: Int, height: Int }

pub type Bag { pub readonly room: Room, pub readonly pieces: List<Piece> }
  // Nothing pokes out of the bag.
  claim are_inside(@room, @pieces)
  // No two things share a cell.
  claim are_apart(@pieces)
  // Nothing hangs in the air.
  claim are_at_rest(@room, @pieces)
  // A thing is in the bag once at most, whether by itself or inside another.
  claim are_different(@pieces)
  // What's inside a piece is something that it can hold.
  claim hold_their_contents(@pieces)

// All that's true of a bag's pieces, even while they're falling.
spec fn are_sound(room: Room, pieces: [Piece]) -> Bool {
  are_inside(room, pieces)
    and are_apart(pieces)
    and are_different(pieces)
    and hold_their_contents(pieces)
}

spec fn are_inside(room: Room, pieces: [Piece]) -> Bool {
  every index in 0..pieces.size { room.has(pieces[index].at) and room.encloses(pieces[index]) }
}

spec fn are_apart(pieces: [Piece]) -> Bool {
  every i in 0..pieces.size {
    every j in 0..pieces.size { i == j or not pieces[i].overlaps(pieces[j]) }
  }
}

spec fn are_at_rest(room: Room, pieces: [Piece]) -> Bool {
  every index in 0..pieces.size { not can_fall(room, pieces, index) }
}

spec fn are_different(pieces: [Piece]) -> Bool {
  every i in 0..pieces.size {
    every j in 0..pieces.size {
      pieces[i].inside != pieces[j].item()
        and (i == j or pieces[i].item() != pieces[j].item())
        and (i == j or pieces[i].inside is none or pieces[i].inside != pieces[j].inside)
    }
  }
}

spec fn hold_their_contents(pieces: [Piece]) -> Bool {
  every index in 0..pieces.size { pieces[index].fits_contents() }
}

spec fn is_among(pieces: [Piece], item: Item) -> Bool {
  any index in 0..pieces.size { pieces[index].has(item) }
}

pub spec fn is_in(pieces: [Piece], item: Item, holder: Item) -> Bool {
  any index in 0..pieces.size {
    pieces[index].item() == holder and pieces[index].inside == item
  }
}

// Whether a piece is as it was before, except that it may have fallen straight down.
spec fn has_settled(piece: Piece, before: Piece) -> Bool {
  (piece.form, piece.turns, piece.inside) == (before.form, before.turns, before.inside)
    and piece.at.x == before.at.x
    and piece.at.y >= before.at.y
}

// Whether the bag has the piece, either where it was or straight below.
pub spec fn Bag.keeps(self, piece: Piece) -> Bool {
  any index in 0..@pieces.size { has_settled(@pieces[index], piece) }
}

// The piece once the item has been taken out of its hollow, if that's where it was.
spec fn emptied_of(piece: Piece, item: Item) -> Piece {
  if piece.inside == item { Piece { ..piece, inside: none } } else { piece }
}

// The piece once it has given up its contents, if they're part of the one that's being moved.
spec fn emptied_for(piece: Piece, moved: Piece) -> Piece {
  if piece.inside is some(item) and moved.has(item) {
    Piece { ..piece, inside: none }
  } else {
    piece
  }
}

// Every cell, row by row from the floor up.
pub fn Room.cells(self) -> List<Cell> {
  List.filled_by(@width * @height, i => Cell { x: i % @width, y: @height - 1 - i / @width })
}

pub fn Room.has(self, cell: Cell) -> Bool { 0 <= cell.x < @width and 0 <= cell.y < @height }

pub fn Room.encloses(self, piece: Piece) -> Bool {
  claim result == (every cell in piece.cells() { 0 <= cell.x < @width and 0 <= cell.y < @height })

  piece.cells().all(cell => @has(cell))
}

pub fn Bag.new(room: Room) -> Bag { Bag { room, pieces: [] } }

// Puts all the pieces in at once, or returns none if they don't fit or an item is there twice.
pub fn Bag.holding(room: Room, pieces: [Piece]) -> Bag? {
  claim (result is not none) == are_sound(room, pieces)
  claim if result is some(bag) {
    bag.room == room
      and bag.pieces.size == pieces.size
      and (every piece in pieces { bag.keeps(piece) })
  }

  claim if result is some(bag) and are_at_rest(room, pieces) { bag.pieces == pieces }

  var placed = List<Piece>()
  for piece in pieces {
    if placed.any(other => has_same_thing(other, piece)) { return none }
    if not fits(room, placed, piece) { return none }
    placed = adding(room, placed, piece)
  }

  settled(room, placed)
}

// A bag that's made again from its pieces, as a saved one is, comes back just as it was.
pub proof fn is_rebuilt_exactly(bag: Bag) {
  claim if Bag.holding(bag.room, bag.pieces) returns rebuilt { rebuilt == bag }
}

// Everything in the bag, including what's inside something else.
pub fn Bag.items(self) -> List<Item> {
  claim every item: Item { result.has(item) == is_among(@pieces, item) }

  @pieces.flat_map(piece => piece.items())
}

pub fn Bag.has(self, item: Item) -> Bool {
  claim result == is_among(@pieces, item)

  @pieces.any(piece => piece.has(item))
}

// The order that the pieces went in doesn't matter.
pub fn Bag.is_same_packing(self, other: Bag) -> Bool {
  claim result == (every piece: Piece { @pieces.has(piece) == other.pieces.has(piece) })

  Set.of(@pieces) == Set.of(other.pieces)
}

pub fn Bag.piece_of(self, item: Item) -> Piece? {
  claim every piece: Piece {
    (result == piece) == (@pieces.has(piece) and piece.item() == item)
  }

  @pieces.first_where(it => it.item() == item)
}

pub fn Bag.holder_of(self, item: Item) -> Piece? {
  claim every piece: Piece {
    (result == piece) == (@pieces.has(piece) and piece.inside == item)
  }

  @pieces.first_where(it => it.inside == item)
}

pub fn Bag.piece_at(self, cell: Cell) -> Piece? { @pieces.first_where(it => it.covers(cell)) }

// What's seen in a cell, which in a full hollow is the contents and not the holder.
pub fn Bag.item_at(self, cell: Cell) -> Item? {
  piece = try @piece_at(cell)
  if piece.hollow().has(cell) { piece.inside else piece.item() } else { piece.item() }
}

// Puts the piece in and lets everything fall, or returns none if it doesn't fit there. If its item
// or its contents are in the bag already, they're moved.
pub fn Bag.placing(self, piece: Piece) -> Bag? {
  // A move is refused just if the piece pokes out, can't hold its contents, or meets something
  // else.
  claim (result is not none)
    == (@room.has(piece.at)
      and piece.fits_contents()
      and @room.encloses(piece)
      and (every other in @pieces { piece.has(other.item()) or not other.overlaps(piece) }))

  // The piece goes where it was put, and the others stay as they were, until they fall.
  claim if result is some(after) { after.room == @room and after.keeps(piece) }
  claim if result is some(after) {
    every other in @pieces {
      piece.has(other.item()) or after.keeps(emptied_for(other, piece))
    }
  }

  // Nothing else is gained, and all that can be lost is what the piece no longer holds.
  claim if result is some(after) {
    every item: Item {
      after.has(item)
        == (piece.has(item) or (@has(item) and not is_in(@pieces, item, piece.item())))
    }
  }

  others = lifting_both(@room, @pieces, piece)
  if not fits(@room, others, piece) { return none }
  settled(@room, adding(@room, others, piece))
}

// Puts the item inside the holder, or returns none unless that's in the bag, open and empty.
pub fn Bag.stuffing(self, item: Item, holder: Item) -> Bag? {
  claim (result is not none) == (any it in @pieces {
    it.item() == holder and it.form.can_hold(item) and (it.inside is none or it.inside == item)
  })

  // The item ends up in the holder, nothing is lost, and the rest stay as they were until they
  // fall.
  claim if result is some(after) {
    after.room == @room
      and (every other: Item { after.has(other) == (other == item or @has(other)) })
  }

  claim if result is some(after) {
    every other in @pieces {
      if other.item() == holder {
        after.keeps(Piece { ..other, inside: item })
      } else {
        other.item() == item or after.keeps(emptied_of(other, item))
      }
    }
  }

  piece = try @piece_of(holder)
  if piece.inside is some(inside) and inside != item { return none }
  @placing(Piece { ..piece, inside: item })
}

// Takes the item out, along with its contents, and lets everything else fall.
pub fn Bag.without(take self, item: Item) -> Bag {
  claim result.room == @room
  claim every other: Item {
    result.has(other) == (@has(other) and other != item and not is_in(@pieces, other, item))
  }

  claim every other in @pieces {
    other.item() == item or result.keeps(emptied_of(other, item))
  }

  settled(@room, lifting(@room, @pieces, item))
}

fn has_same_thing(piece: Piece, other: Piece) -> Bool {
  piece.has(other.item()) or (other.inside is some(inside) and piece.has(inside))
}

fn fits(room: Room, others: [Piece], piece: Piece) -> Bool {
  // The corner is tested first, since a saved one may be too far away to work out the cells from.
  if not room.has(piece.at) { return false }
  piece.fits_contents() and room.encloses(piece) and not others.any(other => other.overlaps(piece))
}

// The pieces that are left when an item is lifted out, before anything has had time to fall.
fn lifting(room: Room, take pieces: List<Piece>, item: Item) -> List<Piece> {
  proved require are_sound(room, pieces)
  claim are_sound(room, result)
  claim every i in 0..result.size { not result[i].has(item) }
  claim every piece in pieces { piece.item() == item or result.has(emptied_of(piece, item)) }
  claim every left in result {
    any piece in pieces { left == emptied_of(piece, item) }
  }

  claim every other: Item {
    is_among(result, other)
      == (is_among(pieces, other) and other != item and not is_in(pieces, other, item))
  }

  if pieces.find_where(piece => piece.item() == item) is some(index) {
    _ = pieces.remove(index)
  } else if pieces.find_where(piece => piece.inside == item) is some(index) {
    pieces[index].inside = none
  }

  pieces
}

// The same for a piece's item and its contents.
fn lifting_both(room: Room, take pieces: List<Piece>, moved: Piece) -> List<Piece> {
  proved require are_sound(room, pieces)
  claim are_sound(room, result)
  claim every i in 0..result.size { not has_same_thing(result[i], moved) }
  claim every piece in pieces {
    moved.has(piece.item()) or result.has(emptied_for(piece, moved))
  }

  claim every left in result {
    any piece in pieces { left == emptied_for(piece, moved) }
  }

  claim every item: Item {
    if moved.fits_contents() {
      is_among(result, item)
        == (is_among(pieces, item)
          and not moved.has(item)
          and not is_in(pieces, item, moved.item()))
    }
  }

  others = lifting(room, pieces, moved.item())
  if moved.inside is some(inside) { lifting(room, others, inside) } else { others }
}

fn adding(room: Room, take pieces: List<Piece>, piece: Piece) -> List<Piece> {
  proved require are_sound(room, pieces) and fits(room, pieces, piece)
  proved require every i in 0..pieces.size { not has_same_thing(pieces[i], piece) }
  claim are_sound(room, result) and result == pieces + [piece]
  claim every item: Item {
    is_among(result, item) == (is_among(pieces, item) or piece.has(item))
  }

  pieces.push(piece)
  pieces
}

fn settled(room: Room, take pieces: List<Piece>) -> Bag {
  proved require are_sound(room, pieces)
  claim result.room == room and result.pieces.size == pieces.size
  claim every i in 0..pieces.size { has_settled(result.pieces[i], pieces[i]) }
  claim every piece in pieces { result.keeps(piece) }
  claim if are_at_rest(room, pieces) { result.pieces == pieces }
  claim every item: Item { is_among(result.pieces, item) == is_among(pieces, item) }

  while first_to_fall(room, pieces) is some(index) {
    invariant are_sound(room, pieces) and pieces.size == (old pieces).size
    invariant every i in 0..pieces.size { has_settled(pieces[i], (old pieces)[i]) }
    invariant if are_at_rest(room, old pieces) { pieces == old pieces }

    // can_fall only asks whether the others overlap this piece, and not the other way round.
    proof replacing_keeps_apart(pieces, index, pieces[index].lowered())
    pieces[index] = pieces[index].lowered()

    // Taking these one at a time keeps the search short.
    prove room.has(pieces[index].at)
    prove are_inside(room, pieces)
    prove are_apart(pieces)
    prove are_different(pieces)
  }

  Bag { room, pieces }
}

proof fn replacing_keeps_apart(pieces: [Piece], index: Int, piece: Piece) {
  require are_apart(pieces) and 0 <= index < pieces.size
  require every i in 0..pieces.size { i == index or not pieces[i].overlaps(piece) }
  claim are_apart(pieces.with_item_at(index, piece))
}

fn first_to_fall(room: Room, pieces: [Piece]) -> Int? {
  for index in 0..pieces.size {
    if can_fall(room, pieces, index) { return index }
  }

  none
}

fn can_fall(room: Room, pieces: [Piece], index: Int) -> Bool {
  require 0 <= index < pieces.size

  // Nothing falls through the floor or into another piece.
  claim if result {
    room.encloses(pieces[index].lowered())
      and (every i in 0..pieces.size {
        i == index or not pieces[i].overlaps(pieces[index].lowered())
      })
  }

  // Only the bag itself or another piece can hold a piece up.
  claim result
    or not room.encloses(pieces[index].lowered())
    or (any i in 0..pieces.size { i != index and pieces[i].overlaps(pieces[index].lowered()) })

  lowered = pieces[index].lowered()
  for other_index, other in pieces {
    if other_index != index and other.overlaps(lowered) { return false }
  }

  room.encloses(lowered)
}
