// What it means for one piece to rest on another. These are the words of the claims about loads,
// and they deliberately share no code with the search that those claims check.
import ./bags { Bag }
import ./pieces { Piece }
import ./shapes { Cell }

pub spec fn lies_on(cell: Cell, lower: Piece) -> Bool {
  any under in lower.cells() { under.x == cell.x and under.y == cell.y + 1 }
}

pub spec fn lies_on_floor(cell: Cell, bag: Bag) -> Bool { cell.y == bag.room.height - 1 }

// Whether a cell of the piece rests on the floor or on some other piece.
pub spec fn is_resting(cell: Cell, piece: Piece, bag: Bag) -> Bool {
  lies_on_floor(cell, bag)
    or (any lower in bag.pieces { lower.item() != piece.item() and lies_on(cell, lower) })
}

pub spec fn cells_on(upper: Piece, lower: Piece) -> Int {
  upper.cells().count(cell => upper.item() != lower.item() and lies_on(cell, lower))
}

pub spec fn cells_on_floor(piece: Piece, bag: Bag) -> Int {
  piece.cells().count(cell => lies_on_floor(cell, bag))
}

pub spec fn resting_cells(piece: Piece, bag: Bag) -> Int {
  piece.cells().count(cell => is_resting(cell, piece, bag))
}
