// A bag seen from the side, and the ways to put things in it and take them out.
import ./items { Item }
import ./pieces { Piece }
import ./shapes { Cell }

// The size of a bag's inside, in cells.
pub data Room { width: Int, height: Int }

pub type Bag { pub readonly room: Room, pub readonly pieces: List<Piece> }
  // Nothing pokes out of the bag.
  claim are_inside(@room, @pieces)
  // No two things share a cell.
  claim are_apart(@pieces)
  // Nothing hangs in the air.
  claim every index in 0..@pieces.size { not can_fall(@room, @pieces, index) }
  // A thing is in the bag once at most, whether by itself or inside another.
  claim are_different(@pieces)
  // What's inside a piece is something that it can hold.
  claim hold_their_contents(@pieces)

// All that's true of a bag's pieces, even while they're falling.
spec fn are_sound(room: Room, pieces: [Piece]) -> Bool {
  are_inside(room, pieces)
    and are_apart(pieces)
    and are_different(pieces)
    and hold_their_contents(pieces)
}

spec fn are_inside(room: Room, pieces: [Piece]) -> Bool {
  every index in 0..pieces.size { room.encloses(pieces[index]) }
}

spec fn are_apart(pieces: [Piece]) -> Bool {
  every i in 0..pieces.size {
    every j in 0..pieces.size { i == j or not pieces[i].overlaps(pieces[j]) }
  }
}

spec fn are_different(pieces: [Piece]) -> Bool {
  every i in 0..pieces.size {
    every j in 0..pieces.size {
      pieces[i].inside != pieces[j].item()
        and (i == j or pieces[i].item() != pieces[j].item())
        and (i == j or pieces[i].inside is none or pieces[i].inside != pieces[j].inside)
    }
  }
}

spec fn hold_their_contents(pieces: [Piece]) -> Bool {
  every index in 0..pieces.size { pieces[index].fits_contents() }
}

spec fn is_among(pieces: [Piece], item: Item) -> Bool {
  any index in 0..pieces.size { pieces[index].has(item) }
}

// Every cell, row by row from the floor up.
pub fn Room.cells(self) -> List<Cell> {
  List.filled_by(@width * @height, i => Cell { x: i % @width, y: @height - 1 - i / @width })
}

pub fn Room.has(self, cell: Cell) -> Bool { 0 <= cell.x < @width and 0 <= cell.y < @height }

pub fn Room.encloses(self, piece: Piece) -> Bool {
  claim result == (every cell in piece.cells() { 0 <= cell.x < @width and 0 <= cell.y < @height })

  piece.cells().all(cell => @has(cell))
}

pub fn Bag.new(room: Room) -> Bag { Bag { room, pieces: [] } }

// Puts all the pieces in at once, or returns none if they don't fit or an item is there twice.
pub fn Bag.holding(room: Room, pieces: [Piece]) -> Bag? {
  var placed = List<Piece>()
  for piece in pieces {
    invariant are_sound(room, placed)

    if placed.any(other => has_same_thing(other, piece)) { return none }
    if not fits(room, placed, piece) { return none }
    placed.push(piece)
  }

  settled(room, placed)
}

// Everything in the bag, including what's inside something else.
pub fn Bag.items(self) -> List<Item> { @pieces.flat_map(piece => piece.items()) }

pub fn Bag.has(self, item: Item) -> Bool { @items().has(item) }

pub fn Bag.piece_of(self, item: Item) -> Piece? { @pieces.first_where(it => it.item() == item) }

pub fn Bag.holder_of(self, item: Item) -> Piece? { @pieces.first_where(it => it.inside == item) }

pub fn Bag.piece_at(self, cell: Cell) -> Piece? { @pieces.first_where(it => it.covers(cell)) }

// What's seen in a cell, which in a full hollow is the contents and not the holder.
pub fn Bag.item_at(self, cell: Cell) -> Item? {
  piece = try @piece_at(cell)
  if piece.hollow().has(cell) { piece.inside else piece.item() } else { piece.item() }
}

// Puts the piece in and lets everything fall, or returns none if it doesn't fit there. If its item
// or its contents are in the bag already, they're moved.
pub fn Bag.placing(self, piece: Piece) -> Bag? {
  var pieces = lifting(@room, @pieces, piece.item())
  if piece.inside is some(inside) { pieces = lifting(@room, pieces, inside) }
  if not fits(@room, pieces, piece) { return none }

  pieces.push(piece)
  settled(@room, pieces)
}

// Puts the item inside the holder, or returns none unless that's in the bag, open and empty.
pub fn Bag.stuffing(self, item: Item, holder: Item) -> Bag? {
  piece = try @piece_of(holder)
  if piece.inside is some(inside) and inside != item { return none }
  @placing(Piece { ..piece, inside: item })
}

// Takes the item out, along with its contents, and lets everything else fall.
pub fn Bag.without(take self, item: Item) -> Bag { settled(@room, lifting(@room, @pieces, item)) }

fn has_same_thing(piece: Piece, other: Piece) -> Bool {
  piece.has(other.item()) or (other.inside is some(inside) and piece.has(inside))
}

fn fits(room: Room, others: [Piece], piece: Piece) -> Bool {
  // The corner is tested first, since a saved one may be too far away to work out the cells from.
  if not room.has(piece.at) { return false }
  piece.fits_contents() and room.encloses(piece) and not others.any(other => other.overlaps(piece))
}

// The pieces that are left when an item is lifted out, before anything has had time to fall.
fn lifting(room: Room, take pieces: List<Piece>, item: Item) -> List<Piece> {
  proved require are_sound(room, pieces)
  claim are_sound(room, result)
  claim every i in 0..result.size { not result[i].has(item) }
  claim every other: Item {
    if is_among(result, other) { is_among(pieces, other) }
  }

  if pieces.find_where(piece => piece.item() == item) is some(index) {
    _ = pieces.remove(index)
  } else if pieces.find_where(piece => piece.inside == item) is some(index) {
    pieces[index].inside = none
  }

  pieces
}

fn settled(room: Room, take pieces: List<Piece>) -> Bag {
  proved require are_sound(room, pieces)

  while first_to_fall(room, pieces) is some(index) {
    invariant are_sound(room, pieces)

    pieces[index] = pieces[index].lowered()
  }

  Bag { room, pieces }
}

fn first_to_fall(room: Room, pieces: [Piece]) -> Int? {
  for index in 0..pieces.size {
    if can_fall(room, pieces, index) { return index }
  }

  none
}

fn can_fall(room: Room, pieces: [Piece], index: Int) -> Bool {
  require 0 <= index < pieces.size

  // Only the bag itself or another piece can hold a piece up.
  claim result
    or not room.encloses(pieces[index].lowered())
    or (any i in 0..pieces.size { i != index and pieces[i].overlaps(pieces[index].lowered()) })

  lowered = pieces[index].lowered()
  for other_index, other in pieces {
    if other_index != index and other.overlaps(lowered) { return false }
  }

  room.encloses(lowered)
}
