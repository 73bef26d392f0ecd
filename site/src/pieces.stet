// A piece is an item in one of its forms, turned and put somewhere, with whatever it holds.
import ./items { Form, Item }
import ./shapes { Cell, Shape, Turns }

// `at` is the top left corner of the box round the piece.
pub data Piece {
  form: Form,
  turns: Turns = 0,
  at: Cell = Cell { x: 0, y: 0 },
  inside: Item? = none,
}

// Each of the item's forms in each of its turns. Some of these may cover the same cells.
pub fn poses_of(item: Item) -> List<Piece> {
  turns = if item.is_small() { 1 } else { 4 }
  item.forms().flat_map(form => List.filled_by(turns, i => Piece { form, turns: i }))
}

pub fn Piece.item(self) -> Item { @form.item }

// Whether the item is this piece, or is inside it.
pub fn Piece.has(self, item: Item) -> Bool { @item() == item or @inside == item }

// The piece's own item, and then whatever is inside it.
pub fn Piece.items(self) -> List<Item> {
  claim every item: Item { result.has(item) == @has(item) }

  if @inside is some(inside) { [@item(), inside] } else { [@item()] }
}

pub fn Piece.weight(self) -> Int {
  // An item's contents add to its weight.
  claim result == @items().sum(item => item.weight)

  @item().weight + (@inside?.weight else 0)
}

pub fn Piece.shape(self) -> Shape { @form.shape().turned(@turns) }

pub fn Piece.cells(self) -> List<Cell> {
  // Neither its form, its turn nor its contents change how many cells an item covers.
  claim result.size == @item().size

  // No cell is above the piece's corner, or to the left of it.
  claim every cell in result { cell.x >= @at.x and cell.y >= @at.y }

  @shape().cells.map(cell => cell.plus(@at))
}

pub fn Piece.hollow(self) -> List<Cell> {
  @form.hollow().map(cell => @form.shape().turn_cell(cell, @turns).plus(@at))
}

pub fn Piece.covers(self, cell: Cell) -> Bool { @cells().has(cell) }

pub fn Piece.overlaps(self, other: Piece) -> Bool {
  claim result == (any cell in @cells() { other.covers(cell) })

  theirs = other.cells()
  @cells().any(cell => theirs.has(cell))
}

pub fn Piece.fits_contents(self) -> Bool {
  claim result == (every item: Item { @inside != item or @form.can_hold(item) })

  if @inside is some(inside) { @form.can_hold(inside) } else { true }
}

pub fn Piece.moved_to(self, at: Cell) -> Piece { Piece { ..self, at } }

pub fn Piece.emptied(self) -> Piece { Piece { ..self, inside: none } }

pub fn Piece.lowered(self) -> Piece {
  claim result == Piece { ..self, at: result.at }
    and result.at.x == @at.x
    and result.at.y == @at.y + 1

  @moved_to(@at.below())
}

// A small thing's two forms are upright and lying, so turning it changes its form.
pub fn Piece.turned(self) -> Piece {
  // A turn never changes what a thing is, or spills it.
  claim result.item() == @item()
  claim if @fits_contents() { result.inside == @inside and result.fits_contents() }

  if @item().is_small() { return @reshaped(@form.next()) }
  Piece { ..self, turns: (@turns + 1) % 4 }
}

// The contents fall out if the new form has no hollow.
pub fn Piece.reshaped(self, form: Form) -> Piece {
  claim result.fits_contents() and result.form == form
  claim every item: Item {
    (result.inside == item) == (@inside == item and form.can_hold(item))
  }

  inside = if @inside is some(item) and form.can_hold(item) { @inside } else { none }
  Piece { form, at: @at, inside }
}
