// Finds what rests on what in a bag, what load reaches each thing, and what that crushes.
import ./bags { Bag }
import ./flow { Body }
import ./items { Item }
import ./pieces { Piece }
import ./resting { cells_on, cells_on_floor, resting_cells }
import ./shapes { Cell }

part proofs/loads

// An exact fraction of pounds.
pub data Pounds { parts: Int, parts_per_pound: Int = 1 } where parts_per_pound >= 1

// All the weight that one piece passes to one support, and the middle cell of those that touch it.
pub data Press { cell: Cell, amount: Pounds }

pub type Loads { borne: Map<Item, Pounds>, pub readonly presses: List<Press> }

// A cell that rests on another item, or on the floor if `support` is none.
data Foot { cell: Cell, support: Item? }
data Standing { piece: Piece, feet: List<Foot> }

pub fn Pounds.exceeds(self, limit: Int) -> Bool {
  // The figure that's shown is over the limit exactly when the true load is.
  claim result == (@tenths() > limit * 10)

  @parts > limit * @parts_per_pound
}

// This rounds up, so that a load just over a limit of 3 isn't shown as 3.
pub fn Pounds.tenths(self) -> Int { (@parts * 10).ceil_div(@parts_per_pound) }

pub fn Pounds.figure(self) -> Text {
  tenths = @tenths()
  if tenths % 10 == 0 { "{tenths / 10}" } else { "{tenths / 10}.{tenths % 10}" }
}

pub fn Loads.new(bag: Bag) -> Loads {
  pile = top_down(standings(bag))
  passed = flow.pass_down(pile.map(standing => body_of(standing, pile)))
  parts_per_pound = passed.parts_per_pound

  var borne = Map<Item, Pounds>(), presses = List<Press>()
  for index, standing in pile {
    borne[standing.piece.item()] = Pounds { parts: passed.loads[index], parts_per_pound }
    share = Pounds { parts: passed.shares[index], parts_per_pound }
    presses += presses_of(standing.feet, share)
  }

  Loads { borne, presses }
}

// No load reaches a thing that's inside another, or that isn't in the bag.
pub fn Loads.reaching(self, item: Item) -> Pounds { @borne.get(item) else Pounds { parts: 0 } }

pub fn Loads.crushes(self, item: Item) -> Bool {
  // A thing is crushed when the load that reaches it exceeds its limit, and only then.
  claim result == (@reaching(item).parts > item.limit * @reaching(item).parts_per_pound)

  // However soft a thing is, it's safe with nothing on top of it.
  claim if @reaching(item).parts == 0 { not result }

  @reaching(item).exceeds(item.limit)
}

pub fn Loads.crushed(self) -> List<Item> {
  claim every item: Item { result.has(item) == @crushes(item) }

  @borne.keys().filter(item => @crushes(item))
}

// The bag's pieces in an order that they could be packed in, each after all that it rests on.
pub fn bottom_up(bag: Bag) -> List<Piece> {
  highest_first = standings(bag).sorted_by(standing => standing.piece.at.y)
  top_down(highest_first).map(standing => standing.piece).reversed()
}

fn standings(bag: Bag) -> List<Standing> {
  claim result.map(it => it.piece) == bag.pieces
  claim every it in result { are_feet(it.feet, it.piece, bag) }

  owners = owners_of(bag)
  bag.pieces.map(piece => Standing { piece, feet: feet_of(piece, owners, bag) })
}

fn owners_of(bag: Bag) -> Map<Cell, Item> {
  claim are_owners(result, bag.pieces)

  var owners = Map<Cell, Item>()
  for index, piece in bag.pieces {
    invariant are_owners(owners, bag.pieces[..index])

    mark(edit owners, piece.cells(), piece.item())
  }

  owners
}

fn mark(edit owners: Map<Cell, Item>, cells: [Cell], owner: Item) {
  claim every cell: Cell {
    owners.get(cell) == if cells.has(cell) { some(owner) } else { (old owners).get(cell) }
  }

  for cell in cells { owners[cell] = owner }
}

fn feet_of(piece: Piece, owners: Map<Cell, Item>, bag: Bag) -> List<Foot> {
  proved require are_owners(owners, bag.pieces)
  claim are_feet(result, piece, bag)

  var feet = List<Foot>()
  cells = piece.cells()
  for at, cell in cells {
    invariant feet.size == cells[..at].count(it => resting.is_resting(it, piece, bag))
    invariant feet_on(feet, none) == cells[..at].count(it => resting.lies_on_floor(it, bag))
    invariant every lower in bag.pieces {
      feet_on(feet, lower.item())
        == cells[..at].count(it => piece.item() != lower.item() and resting.lies_on(it, lower))
    }

    if cell.below().y == bag.room.height {
      feet.push(Foot { cell, support: none })
    } else if owners.get(cell.below()) is some(owner) and owner != piece.item() {
      feet.push(Foot { cell, support: owner })
    }
  }

  feet
}

fn presses_of(feet: [Foot], share: Pounds) -> List<Press> {
  var touching = Map<Item?, List<Cell>>()
  for foot in feet { touching.get_or_insert(foot.support, []).push(foot.cell) }
  touching.values().map(cells => Press {
    cell: cells[cells.size / 2],
    amount: Pounds { ..share, parts: share.parts * cells.size },
  })
}

// Puts each piece before those that it rests on. There's always such an order, because no form has
// a gap in a column by which it could be both above and below another.
fn top_down(take waiting: List<Standing>) -> List<Standing> {
  claim is_permutation(result, waiting)

  var pile = List<Standing>()
  while not waiting.is_empty() {
    invariant is_permutation(pile + waiting, old waiting)

    top = waiting.find_where(it => not bears_any(it.piece.item(), waiting))
    pile.push(waiting.remove(top else panic("some pieces rest on each other in a circle")))
  }

  pile
}

fn bears_any(item: Item, others: [Standing]) -> Bool {
  others.any(other => other.feet.any(foot => foot.support == item))
}

fn body_of(standing: Standing, pile: [Standing]) -> Body {
  proved require pile.all_distinct(it => it.piece.item())
  claim result.weight == standing.piece.weight() and result.feet.size == standing.feet.size
  claim every index in 0..pile.size {
    result.feet.count(foot => foot == index) == feet_on(standing.feet, pile[index].piece.item())
  }

  feet =
    standing.feet.map(foot => pile.find_where(it => it.piece.item() == foot.support) else pile.size)
  Body { weight: standing.piece.weight(), feet }
}
