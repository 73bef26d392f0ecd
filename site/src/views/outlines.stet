// The rounded outline of a shape, as an SVG path.
import ../shapes { Cell, Shape }

// The side of a cell, in the units of every drawing.
pub const unit = 100

const corner_radius = 14
const inset = 3

pub fn path(shape: Shape) -> Text {
  points = corners(shape)
  var commands = ""
  for i, corner in points {
    arriving = direction(points[(i + points.size - 1) % points.size], corner)
    leaving = direction(corner, points[(i + 1) % points.size])

    // The outline runs clockwise, so the inside is to the right of both edges.
    x = corner.x * unit - (arriving.y + leaving.y) * inset
    y = corner.y * unit + (arriving.x + leaving.x) * inset
    commands.add(if i == 0 { "M" } else { "L" })
    commands.add("{x - arriving.x * corner_radius} {y - arriving.y * corner_radius}")
    commands.add("Q{x} {y} {x + leaving.x * corner_radius} {y + leaving.y * corner_radius}")
  }

  commands + "Z"
}

// No column has a gap, so the outline goes along their tops and comes back along their bottoms.
fn corners(shape: Shape) -> List<Cell> {
  var tops = List<Cell>(), bottoms = List<Cell>()
  for x in 0..shape.width {
    rows = shape.cells.filter(cell => cell.x == x).map(cell => cell.y).sorted()
    for edge in x..=x + 1 {
      tops.push(Cell { x: edge, y: rows[0] })
      bottoms.push(Cell { x: edge, y: rows[0] + rows.size })
    }
  }

  // A point that comes twice is where two columns are level, which is no corner.
  points = tops + bottoms.reversed()
  points.filter(point => points.count(other => other == point) == 1)
}

fn direction(from: Cell, to: Cell) -> Cell {
  Cell { x: (to.x - from.x).clamp(-1, 1), y: (to.y - from.y).clamp(-1, 1) }
}

test "an outline has just the shape's corners, clockwise" {
  found = corners(Shape.from_picture("#../###")).map(cell => (cell.x, cell.y))
  expect found == [(0, 0), (1, 0), (1, 1), (3, 1), (3, 2), (0, 2)]
}
