// Shapes made of square cells, and how they turn.

// As on the screen, x runs to the right and y runs down.
pub data Cell { x: Int, y: Int }

// A number of quarter turns, clockwise.
pub type Turns = Int where 0 <= it <= 3

// The cells are counted from the top left corner of a box that just holds them.
pub data Shape { width: Int, height: Int, cells: List<Cell> }

pub spec fn Shape.is_in_its_box(self) -> Bool {
  every cell in @cells { 0 <= cell.x < @width and 0 <= cell.y < @height }
}

pub fn Cell.plus(self, other: Cell) -> Cell { Cell { x: @x + other.x, y: @y + other.y } }

pub fn Cell.below(self) -> Cell { Cell { x: @x, y: @y + 1 } }

// Reads a picture such as "#./##", where a slash ends a row and a dot is a gap.
pub fn Shape.from_picture(picture: Str) -> Shape {
  rows = picture.split('/').list()
  var cells = List<Cell>()
  for y, row in rows {
    for x, mark in row.bytes {
      if mark != '.' { cells.push(Cell { x, y }) }
    }
  }

  Shape { width: rows[0].size, height: rows.size, cells }
}

pub fn Shape.turned(self, turns: Turns) -> Shape {
  claim result.cells.size == @cells.size
  claim if @is_in_its_box() { result.is_in_its_box() }

  (width, height) = if turns % 2 == 0 { (@width, @height) } else { (@height, @width) }
  Shape { width, height, cells: @cells.map(cell => @turn_cell(cell, turns)) }
}

// Where one of this shape's cells ends up when the whole shape is turned.
pub fn Shape.turn_cell(self, cell: Cell, turns: Turns) -> Cell {
  match turns {
    0 => cell
    1 => Cell { x: @height - 1 - cell.y, y: cell.x }
    2 => Cell { x: @width - 1 - cell.x, y: @height - 1 - cell.y }
    else => Cell { x: cell.y, y: @width - 1 - cell.x }
  }
}
