// A quick picture of a bag that's partly packed, for a search that has to weigh a great many.
import ./bags { Room }
import ./items { Item }
import ./pieces { Piece }

// A set of cells, with a bit for each. A row is a byte, and the top row is the lowest byte.
pub type Cells = u64

const row = 8

// A load has a denominator of under ten million, so one that's over its limit is over by far more
// than this, and floats are out by far less. That makes the comparison with a limit exact.
const margin = 1e-9

// A piece, with its cells worked out.
pub data Block { piece: Piece, cells: Cells }

// The blocks never overlap, but may hang in the air until something is put under them.
pub type Pile { floor: Cells, pub blocks: List<Block> = [] }

pub fn Block.new(piece: Piece) -> Block {
  var cells: Cells = 0
  for cell in piece.cells() { cells |= u64(1) << (cell.y * row + cell.x) }
  Block { piece, cells }
}

fn under(cells: Cells) -> Cells { (cells << row) & ~cells }

fn over(cells: Cells) -> Cells { (cells >> row) & ~cells }

// The cells that these could rest on, or bear weight from.
pub fn touching(cells: Cells) -> Cells { under(cells) | over(cells) }

pub fn Pile.new(room: Room, pieces: [Piece]) -> Pile {
  // The floor takes a row too.
  require room.width <= row and room.height < row

  Pile { floor: u64(0xff) << (room.height * row), blocks: pieces.map(piece => Block(piece)) }
}

pub fn Pile.pieces(self) -> List<Piece> { @blocks.map(block => block.piece) }

pub fn Pile.cells(self) -> Cells {
  var cells: Cells = 0
  for block in @blocks { cells |= block.cells }
  cells
}

// Takes the items out, and lets the rest fall.
pub fn Pile.without(take self, leaving: [Item]) -> Pile {
  @blocks.retain(block => not leaving.has(block.piece.item()))
  for edit block in @blocks {
    if block.piece.inside is some(item) and leaving.has(item) { block.piece.inside = none }
  }

  loop {
    solid = @cells() | @floor
    index = @blocks.find_where(block => under(block.cells) & solid == 0) else return self
    edit falling = @blocks[index]
    falling = Block { piece: falling.piece.lowered(), cells: falling.cells << row }
  }
}

// Whether every block could be held up and none crushed, at best. The best is that each `open` cell
// comes to bear its share, and passes nothing on. With no open cells, the answer is exact.
pub fn Pile.may_hold(self, open: Cells) -> Bool {
  var waiting = @cells(), shares = [0.0; Item.all.size]
  solid = waiting | open | @floor
  while waiting != 0 {
    for index, block in reverse @blocks {
      if block.cells & waiting == 0 or over(block.cells) & waiting != 0 { continue }
      var load = 0.0
      for other, upper in @blocks {
        load += shares[other] * F64((under(upper.cells) & block.cells).count_ones())
      }

      feet = (under(block.cells) & solid).count_ones()
      if feet == 0 or load > F64(block.piece.item().limit) + margin { return false }
      shares[index] = (F64(block.piece.weight()) + load) / F64(feet)
      waiting &= ~block.cells
    }
  }

  true
}
