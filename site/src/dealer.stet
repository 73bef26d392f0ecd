// Makes up packs, by filling a bag at random and keeping a filling that crushes nothing.
import random { Rng }
import ./bags { Bag, Room }
import ./deals { Deal }
import ./items { Item }
import ./loads { Loads }
import ./pieces { Piece, poses_of }
import ./shapes { Cell }

// `spare` is how many cells the solution may leave empty.
pub data Recipe { room: Room, spare: Int }

// The dealer finds this many packs, and deals the one in which weight matters most.
const candidates = 8

const poses: List<List<Piece>> = Item.all.map(item => poses_of(item))

pub fn deal(recipe: Recipe, edit rng: Rng) -> Deal {
  var found = List<Deal>()
  while found.size < candidates {
    if attempt(recipe, edit rng) is some(next) { found.push(next) }
  }

  found.max_by(it => strain(it.solution)) else panic("there's at least one candidate")
}

// Throws in what will fit of everything but the crown, with no thought for weight, so that there's
// no room left for the crown.
pub fn pack_hastily(dealt: Deal, edit rng: Rng) -> Bag {
  var forms = dealt.items().filter(item => item != :crown).map(item => item.usual_form())
  loop {
    rng.shuffle(edit forms)
    var bag = Bag(dealt.solution.room)
    for form in forms { bag = thrown_in(Piece { form }, bag) else bag }
    if poses[Int(Item.crown)].all(crown => thrown_in(crown, bag) is none) { return bag }

    // Some sets of forms leave room in any order, so another shuffle may not be enough.
    for edit form in forms {
      if rng.below(2) == 0 { form = form.next() }
    }
  }
}

// The bag with the piece in the lowest place that it fits, or none if there's no such place.
fn thrown_in(pose: Piece, bag: Bag) -> Bag? {
  for at in bag.room.cells() {
    if bag.placing(pose.moved_to(at)) is some(fuller) { return fuller }
  }

  none
}

// Puts the crown at the top, and then covers each empty cell from the floor up.
fn attempt(recipe: Recipe, edit rng: Rng) -> Deal? {
  crown = crown_on_top(recipe.room, edit rng)
  var pieces = List.filled(1, crown), unused = draw_items(recipe.room, edit rng), gaps = 0
  var free = Set.of(recipe.room.cells())
  for cell in crown.cells() { _ = free.swap_remove(cell) }

  for cell in recipe.room.cells() {
    if not free.has(cell) { continue }
    if covering(cell, free, unused, edit rng) is some(piece) {
      unused.retain(item => item != piece.item())
      for taken in piece.cells() { _ = free.swap_remove(taken) }
      pieces.push(piece)
    } else {
      gaps += 1
      if gaps > recipe.spare { return none }
    }
  }

  fill_hollows(edit pieces, unused)
  Deal.solved_by(try Bag.holding(recipe.room, pieces))
}

fn crown_on_top(room: Room, edit rng: Rng) -> Piece {
  crown = rng.choice(poses[Int(Item.crown)]) else panic("the crown has a pose")
  crown.moved_to(Cell { x: rng.between(0, room.width - crown.shape().width), y: 0 })
}

// Draws somewhat more than the bag can take. Sturdy things tend to come first, to go in lowest.
fn draw_items(room: Room, edit rng: Rng) -> List<Item> {
  var ranked = List<(Int, Item)>()
  for item in rng.sample(Item.all.filter(it => it != :crown), room.cells().size / 3 + 1) {
    ranked.push((min(item.limit, 20) + rng.below(24), item))
  }

  ranked.sorted_by(entry => -entry.0).map(entry => entry.1)
}

// The first of the items that can cover the cell, posed at random among the ways that it can.
fn covering(cell: Cell, free: Set<Cell>, items: [Item], edit rng: Rng) -> Piece? {
  for item in items {
    fitting = poses[Int(item)].filter_map(pose => anchored(pose, cell, free))
    if rng.choice(fitting) is some(piece) { return piece }
  }

  none
}

// Moves the left end of the pose's bottom row to the cell, if all that it then covers is free.
fn anchored(pose: Piece, cell: Cell, free: Set<Cell>) -> Piece? {
  cells = pose.shape().cells
  corner = cells.min_by(it => (-it.y, it.x)) else panic("a pose has cells")
  at = Cell { x: cell.x - corner.x, y: cell.y - corner.y }
  if cells.all(it => free.has(it.plus(at))) { pose.moved_to(at) } else { none }
}

// This may deal more than the bag has cells for, so that the player has to use the hollows too.
fn fill_hollows(edit pieces: List<Piece>, unused: [Item]) {
  var small = unused.filter(item => item.is_small())
  for edit piece in pieces {
    if piece.form.is_hollow() { piece.inside = small.pop() }
  }
}

// How near things are to their limits, as a sum of percentages.
fn strain(bag: Bag) -> Int {
  borne = Loads(bag)
  bag.items().sum(item => borne.reaching(item).tenths() * 10 / max(item.limit, 1))
}
