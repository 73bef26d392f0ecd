// Searches for a way to finish a packing, and for the fewest things to take out if there's none.
import random { Rng }
import ./bags { Room }
import ./items { Form, Item }
import ./pieces { Piece, poses_of }
import ./piles { Block, Cells, Pile }

// A search never gives up while there are this many things on the ground, or fewer.
const sure_ground = 5

// With more on the ground, it may do this much work. Work is counted and not timed, so that a bag
// always gets the same answer. A million takes about four milliseconds on a desktop.
const work_to_finish = 50_000_000
const work_to_clear = 80_000_000
const first_turn = 100_000

const is_hollow: List<Bool> = Form.all.map(form => form.is_hollow())
const can_be_hollow: List<Bool> = Item.all.map(item => item.forms().any(form => form.is_hollow()))

// What to take out, and every piece of the bag when what's left has been finished.
pub data Way { leaving: List<Item>, finished: List<Piece> }

pub type Finding = found(Way) | impossible | gave_up

type Search { pile: Pile, work_left: Int }

// Looks for a way that takes nothing out.
export fn finish(room: Room, packed: [Piece], ground: [Item]) -> Finding {
  var work = if ground.size <= sure_ground { Int.max_value() } else { work_to_finish }
  first_way([[]], Pile(room, packed), places_for(ground, room), ground, edit work)
}

// Tries taking out one thing, then two, and so on. Returns none if it finds nothing better than
// taking out everything.
export fn clear_way(room: Room, packed: [Piece], ground: [Item]) -> Way? {
  things = packed.flat_map(piece => piece.items())
  (pile, places) = (Pile(room, packed), places_for(things + ground, room))
  choices = choices_among(packed)
  var spare = work_to_clear
  for count in 1..things.size {
    // Half of the work is kept back, for as long as there's more that could be taken out.
    is_sure = ground.size + count <= sure_ground
    kept_back = if count + 1 < things.size { spare / 2 } else { 0 }
    var work = if is_sure { Int.max_value() } else { spare - kept_back }
    finding = first_way(choices.filter(it => it.size == count), pile, places, ground, edit work)
    if finding is :found(way) { return way }
    if not is_sure { spare = kept_back + work }
  }

  none
}

// Every set of things that could be taken out. Contents can leave alone, and go with their holder.
fn choices_among(packed: [Piece]) -> List<List<Item>> {
  var choices: List<List<Item>> = [[]]
  for piece in packed {
    var more = choices.map(it => it + piece.items())
    if piece.inside is some(inside) { more += choices.map(it => it + [inside]) }
    choices += more
  }

  choices
}

// An unlucky start can waste any amount of work. So the choices take turns, and each round begins
// afresh, with longer turns and the places in a slightly different order.
fn first_way(
  take choices: List<List<Item>>,
  pile: Pile,
  likeliest_first: [Block],
  ground: [Item],
  edit work_left: Int,
) -> Finding {
  var places: List<Block> = likeliest_first, turn = first_turn, rng = random.new(1)
  while not choices.is_empty() {
    for leaving in replace(edit choices, []) {
      if work_left <= 0 { return :gave_up }
      work = min(turn, work_left)
      var search = Search { pile: pile.without(leaving), work_left: work }
      taken = search.pile.cells()
      if search.fill(places, leaving + ground, taken, ~taken) {
        return :found(Way { leaving, finished: search.pile.pieces() })
      }

      if search.work_left < 0 { choices.push(leaving) }
      work_left -= work - search.work_left
    }

    places = jostled(likeliest_first, edit rng)
    turn *= 3
  }

  :impossible
}

fn jostled(places: [Block], edit rng: Rng) -> List<Block> {
  ranks = List.filled_by(places.size, index => (index + rng.below(places.size / 3 + 1), index))
  ranks.sorted().map(rank => places[rank.1])
}

// Every way for one of the items to lie in an empty bag, with the likeliest first.
fn places_for(items: [Item], room: Room) -> List<Block> {
  var places = List<(Int, Block)>()
  for item in items {
    var seen = Set<Cells>()
    for pose in poses_of(item) {
      if not seen.add(Block(pose).cells) { continue }
      shape = pose.shape()
      for at in room.cells() {
        if at.x + shape.width > room.width or at.y + shape.height > room.height { continue }
        places.push((risk(pose.moved_to(at), room), Block(pose.moved_to(at))))
      }
    }
  }

  places.sorted_by(entry => entry.0).map(entry => entry.1)
}

// It's risky to put a soft thing deep or a dense thing high, and large things are best placed
// early. This only sets the order of the search.
fn risk(piece: Piece, room: Room) -> Int {
  (item, cells) = (piece.item(), piece.cells())
  above = cells.filter(cell => not cells.any(it => it.below() == cell)).sum(cell => cell.y)
  height = cells.sum(cell => room.height - 1 - cell.y)
  100 * above / (item.limit + 1) + 25 * height * item.weight / item.size.pow(2) - 20 * item.size
}

// Adds all the ground to the pile, or else returns false and leaves the pile as it was. The places
// were all free until the `decided` cells were filled or left empty, and lie within `was_open`.
// allow(may-not-terminate): Each call decides at least one more of the bag's cells.
fn Search.fill(
  edit self,
  places: [Block],
  ground: [Item],
  decided: Cells,
  was_open: Cells,
) -> Bool {
  if @work_left < 0 { return false }
  left = @still_possible(places, ground, decided, was_open & ~decided)
  var open: Cells = 0
  for place in left { open |= place.cells }
  if not @has_room_for(ground, left, open) or not @may_hold(open) { return false }
  if left.is_empty() { return @stuff(ground) }

  // Either one of the places covers this cell, or it stays empty.
  cell = hardest_cell(left)
  for place in left {
    if place.cells & cell == 0 { continue }
    @pile.blocks.push(place)
    if @fill(left, ground.filter(it => it != place.piece.item()), place.cells, open) { return true }
    _ = @pile.blocks.pop()
  }

  @fill(left, ground, cell, open)
}

// Weighing is slow, so it's only done for places beside the cells that were just decided.
fn Search.still_possible(
  edit self,
  places: [Block],
  ground: [Item],
  decided: Cells,
  open: Cells,
) -> List<Block> {
  var left = List<Block>()
  for place in places {
    if place.cells & decided != 0 or not ground.has(place.piece.item()) { continue }
    if place.cells & piles.touching(decided) != 0 {
      @pile.blocks.push(place)
      holds = @may_hold(open)
      _ = @pile.blocks.pop()
      if not holds { continue }
    }

    left.push(place)
  }

  @work_left -= 50 + places.size + 8 * left.size
  left
}

fn Search.may_hold(edit self, open: Cells) -> Bool {
  @work_left -= @pile.blocks.size * @pile.blocks.size
  @pile.may_hold(open)
}

// Each large thing needs a place, and the open cells must take all that the hollows can't.
fn Search.has_room_for(self, ground: [Item], places: [Block], open: Cells) -> Bool {
  hollows = @pile.blocks.count(it => has_empty_hollow(it.piece))
    + ground.count(it => can_be_hollow[Int(it)])
  stuffed = min(hollows, ground.count(item => item.is_small()))
  ground.sum(item => item.size) - stuffed * items.hollow_size <= open.count_ones()
    and ground.all(item => item.is_small() or places.any(it => it.piece.item() == item))
}

fn has_empty_hollow(piece: Piece) -> Bool { piece.inside is none and is_hollow[Int(piece.form)] }

// The cell that the fewest places cover, and the lowest of those.
fn hardest_cell(places: [Block]) -> Cells {
  var counts = [0; 64]
  for place in places {
    var rest = place.cells
    while rest != 0 {
      counts[rest.trailing_zeros()] += 1
      rest &= rest - 1
    }
  }

  var hardest = 0, fewest = places.size
  for index, count in counts {
    if 0 < count <= fewest { (hardest, fewest) = (index, count) }
  }

  u64(1) << hardest
}

// With no places left, these small things can only go in hollows. Which goes where matters, since
// it adds to its holder's weight.
// allow(may-not-terminate): Each call has one thing fewer.
fn Search.stuff(edit self, small: [Item]) -> Bool {
  item = small.first() else return true
  for index in 0..@pile.blocks.size {
    if not has_empty_hollow(@pile.blocks[index].piece) { continue }
    @pile.blocks[index].piece.inside = item
    if @may_hold(0) and @stuff(small[1..]) { return true }
    @pile.blocks[index].piece.inside = none
  }

  false
}
