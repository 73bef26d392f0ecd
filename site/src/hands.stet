// What happens to a piece that's let go over the bag.
import ./bags { Bag, Room }
import ./items { Item }
import ./pieces { Piece }
import ./shapes { Cell, Shape }

// A point in cells from the top left corner of the bag's inside.
pub data Point { x: F64, y: F64 }

// `aim` is where the middle of the piece is held, or none while it's away from the bag.
pub data Hand { piece: Piece, aim: Point? = none }

pub fn Point.cell(self) -> Cell { Cell { x: whole(@x), y: whole(@y) } }

pub fn Point.minus(self, other: Point) -> Point { Point { x: @x - other.x, y: @y - other.y } }

fn Point.length(self) -> F64 { (@x * @x + @y * @y).sqrt() }

// The nearest point in the shape's box, where both points are measured from its middle.
pub fn Point.kept_within(self, shape: Shape) -> Point {
  (reach_x, reach_y) = (F64(shape.width) / 2.0, F64(shape.height) / 2.0)
  Point { x: @x.clamp(-reach_x, reach_x), y: @y.clamp(-reach_y, reach_y) }
}

// This includes the bag's sides and its open flap.
pub fn Point.is_over(self, room: Room) -> Bool {
  -0.6 <= @x <= F64(room.width) + 0.6 and -1.2 <= @y <= F64(room.height) + 0.4
}

pub fn middle(piece: Piece) -> Point {
  shape = piece.shape()
  Point {
    x: F64(piece.at.x) + F64(shape.width) / 2.0,
    y: F64(piece.at.y) + F64(shape.height) / 2.0,
  }
}

// The piece on the cells nearest to the aim, and within the bag's walls if it can be.
pub fn Hand.snapped(self, room: Room) -> Piece? {
  aim = try @aim
  shape = @piece.shape()
  x = whole(aim.x - F64(shape.width) / 2.0 + 0.5)
  y = whole(aim.y - F64(shape.height) / 2.0 + 0.5)
  @piece.moved_to(Cell {
    x: max(0, min(x, room.width - shape.width)),
    y: max(0, min(y, room.height - shape.height)),
  })
}

// Moves the aim by whole cells. From away from the bag, it comes to the top left corner.
pub fn Hand.nudged(self, step: Cell, room: Room) -> Hand {
  at = @snapped(room)?.at.plus(step) else Cell { x: 0, y: 0 }
  Hand { ..self, aim: middle(@piece.moved_to(at)) }
}

// The bag after letting go, or none if there's no room. A small thing goes inside a hollow one that
// it's aimed at. Otherwise the piece takes the first free place, and falls from there.
pub fn Hand.dropped_into(self, bag: Bag) -> Bag? {
  // Wherever it lands, a drop adds what was held, and loses only what that no longer holds.
  claim if result is some(after) and @piece.fits_contents() {
    every item: Item {
      after.has(item)
        == (@piece.has(item) or (bag.has(item) and not bags.is_in(bag.pieces, item, @piece.item())))
    }
  }

  aim = try @aim
  target = bag.piece_at(aim.cell())
  if target is some(holder) and bag.stuffing(@piece.item(), holder.item()) is some(stuffed) {
    prove every item: Item { not bags.is_in(bag.pieces, item, @piece.item()) }
    return stuffed
  }

  for piece in places_near(try @snapped(bag.room), aim) {
    if bag.placing(piece) is some(fuller) { return fuller }
  }

  none
}

// A near miss is forgiven, and a piece that's aimed into a pile rides up to the top of it.
fn places_near(piece: Piece, aim: Point) -> List<Piece> {
  claim every place in result { place == piece.moved_to(place.at) }

  around =
    List.filled_by(9, i => piece.moved_to(piece.at.plus(Cell { x: i % 3 - 1, y: i / 3 - 1 })))
  near = around.filter(it => miss(it, aim) < 0.95).sorted_by(it => miss(it, aim))
  above = List.filled_by(piece.at.y, y => piece.moved_to(Cell { x: piece.at.x, y })).reversed()
  [piece] + near + above
}

fn miss(piece: Piece, aim: Point) -> F64 { middle(piece).minus(aim).length() }

fn whole(cells: F64) -> Int { cells.floor().to_int_clamped(-1000, 1000) }
