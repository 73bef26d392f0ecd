// Searches for a way to finish a packing.
import ./bags { Room }
import ./items { Form, Item }
import ./pieces { Piece, poses_of }
import ./piles { Block, Cells, Pile }

// A search never gives up while there are this many things on the ground, or fewer.
pub const sure_ground = 5

// With more on the ground, it may do this much work. Work is counted and not timed, so that a bag
// always gets the same answer. A million takes about three milliseconds on a laptop.
const work_to_finish = 50_000_000

const is_hollow: List<Bool> = Form.all.map(form => form.is_hollow())
const can_be_hollow: List<Bool> = Item.all.map(item => item.forms().any(form => form.is_hollow()))

// `found` has every piece of the finished bag.
pub type Finding = found(List<Piece>) | impossible | gave_up

type Search { pile: Pile, work_left: Int }

export fn finish(room: Room, packed: [Piece], ground: [Item]) -> Finding {
  work_left = if ground.size <= sure_ground { Int.max_value() } else { work_to_finish }
  var search = Search { pile: Pile(room, packed), work_left }
  search.run(places_for(ground, room), ground)
}

// Every way for one of the items to lie in an empty bag, with the likeliest first.
fn places_for(items: [Item], room: Room) -> List<Block> {
  var places = List<(Int, Block)>()
  for item in items {
    var seen = Set<Cells>()
    for pose in poses_of(item) {
      if not seen.add(Block(pose).cells) { continue }
      shape = pose.shape()
      for at in room.cells() {
        if at.x + shape.width > room.width or at.y + shape.height > room.height { continue }
        places.push((risk(pose.moved_to(at), room), Block(pose.moved_to(at))))
      }
    }
  }

  places.sorted_by(entry => entry.0).map(entry => entry.1)
}

// It's risky to put a soft thing deep or a dense thing high, and large things are best placed
// early. This only sets the order of the search.
fn risk(piece: Piece, room: Room) -> Int {
  (item, cells) = (piece.item(), piece.cells())
  above = cells.filter(cell => not cells.any(it => it.below() == cell)).sum(cell => cell.y)
  height = cells.sum(cell => room.height - 1 - cell.y)
  100 * above / (item.limit + 1) + 25 * height * item.weight / item.size.pow(2) - 20 * item.size
}

fn Search.run(edit self, places: [Block], ground: [Item]) -> Finding {
  taken = @pile.cells()
  if @fill(places, ground, taken, ~taken) { return :found(@pile.pieces()) }
  if @work_left < 0 { :gave_up } else { :impossible }
}

// Adds all the ground to the pile, or else returns false and leaves the pile as it was. The places
// were all free until the `decided` cells were filled or left empty, and lie within `was_open`.
// allow(may-not-terminate): Each call decides at least one more of the bag's cells.
fn Search.fill(
  edit self,
  places: [Block],
  ground: [Item],
  decided: Cells,
  was_open: Cells,
) -> Bool {
  if @work_left < 0 { return false }
  left = @still_possible(places, ground, decided, was_open & ~decided)
  var open: Cells = 0
  for place in left { open |= place.cells }
  if not @has_room_for(ground, left, open) or not @may_hold(open) { return false }
  if left.is_empty() { return @stuff(ground) }

  // Either one of the places covers this cell, or it stays empty.
  cell = hardest_cell(left)
  for place in left {
    if place.cells & cell == 0 { continue }
    @pile.blocks.push(place)
    if @fill(left, ground.filter(it => it != place.piece.item()), place.cells, open) { return true }
    _ = @pile.blocks.pop()
  }

  @fill(left, ground, cell, open)
}

// Weighing is slow, so it's only done for places beside the cells that were just decided.
fn Search.still_possible(
  edit self,
  places: [Block],
  ground: [Item],
  decided: Cells,
  open: Cells,
) -> List<Block> {
  var left = List<Block>()
  for place in places {
    if place.cells & decided != 0 or not ground.has(place.piece.item()) { continue }
    if place.cells & piles.touching(decided) != 0 {
      @pile.blocks.push(place)
      holds = @may_hold(open)
      _ = @pile.blocks.pop()
      if not holds { continue }
    }

    left.push(place)
  }

  @work_left -= 50 + places.size + 8 * left.size
  left
}

fn Search.may_hold(edit self, open: Cells) -> Bool {
  @work_left -= @pile.blocks.size * @pile.blocks.size
  @pile.may_hold(open)
}

// Each large thing needs a place, and the open cells must take all that the hollows can't.
fn Search.has_room_for(self, ground: [Item], places: [Block], open: Cells) -> Bool {
  hollows = @pile.blocks.count(it => has_empty_hollow(it.piece))
    + ground.count(it => can_be_hollow[Int(it)])
  stuffed = min(hollows, ground.count(item => item.is_small()))
  ground.sum(item => item.size) - stuffed * items.hollow_size <= open.count_ones()
    and ground.all(item => item.is_small() or places.any(it => it.piece.item() == item))
}

fn has_empty_hollow(piece: Piece) -> Bool { piece.inside is none and is_hollow[Int(piece.form)] }

// The cell that the fewest places cover, and the lowest of those.
fn hardest_cell(places: [Block]) -> Cells {
  var counts = [0; 64]
  for place in places {
    var rest = place.cells
    while rest != 0 {
      counts[rest.trailing_zeros()] += 1
      rest &= rest - 1
    }
  }

  var hardest = 0, fewest = places.size
  for index, count in counts {
    if 0 < count <= fewest { (hardest, fewest) = (index, count) }
  }

  u64(1) << hardest
}

// With no places left, these small things can only go in hollows. Which goes where matters, since
// it adds to its holder's weight.
// allow(may-not-terminate): Each call has one thing fewer.
fn Search.stuff(edit self, small: [Item]) -> Bool {
  item = small.first() else return true
  for index in 0..@pile.blocks.size {
    if not has_empty_hollow(@pile.blocks[index].piece) { continue }
    @pile.blocks[index].piece.inside = item
    if @may_hold(0) and @stuff(small[1..]) { return true }
    @pile.blocks[index].piece.inside = none
  }

  false
}
