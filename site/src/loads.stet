// Finds what rests on what in a bag, what load reaches each thing, and what that crushes.
import ./bags { Bag }
import ./flow { Body, Flow }
import ./items { Item }
import ./pieces { Piece }
import ./resting { cells_on, cells_on_floor, resting_cells }
import ./shapes { Cell }

part proofs/loads

// An exact fraction of pounds.
pub data Pounds { parts: Int, parts_per_pound: Int = 1 } where parts_per_pound >= 1

// All the weight that one piece passes to one support, and the middle cell of those that touch it.
pub data Press { cell: Cell, amount: Pounds }

pub type Loads { borne: Map<Item, Pounds>, pub readonly presses: List<Press> }

// A cell that rests on another item, or on the floor if `support` is none.
data Foot { cell: Cell, support: Item? }
data Standing { piece: Piece, feet: List<Foot> }

pub fn Pounds.exceeds(self, limit: Int) -> Bool {
  // The figure that's shown is over the limit exactly when the true load is.
  claim result == (@tenths() > limit * 10)

  @parts > limit * @parts_per_pound
}

// This rounds up, so that a load just over a limit of 3 isn't shown as 3.
pub fn Pounds.tenths(self) -> Int {
  claim (result - 1) * @parts_per_pound < @parts * 10 <= result * @parts_per_pound

  (@parts * 10).ceil_div(@parts_per_pound)
}

pub fn Pounds.figure(self) -> Text {
  tenths = @tenths()
  if tenths % 10 == 0 { "{tenths / 10}" } else { "{tenths / 10}.{tenths % 10}" }
}

// Whether this is weight that the piece passes down, or that's passed down onto it.
pub fn Press.touches(self, piece: Piece) -> Bool {
  piece.covers(@cell) or piece.covers(@cell.below())
}

// Contents add to the weight of their holder.
spec fn full_weight(piece: Piece) -> Int {
  piece.item().weight + if piece.inside is some(contents) { contents.weight } else { 0 }
}

// All that a piece has to pass down, in parts of a pound.
spec fn Loads.burden(self, piece: Piece) -> Int {
  load = @reaching(piece.item())
  full_weight(piece) * load.parts_per_pound + load.parts
}

// What it passes down through each of its cells that rests on something.
spec fn Loads.share(self, piece: Piece, bag: Bag) -> Int {
  @burden(piece) / max(resting_cells(piece, bag), 1)
}

spec fn Loads.passed(self, upper: Piece, lower: Piece, bag: Bag) -> Int {
  @share(upper, bag) * cells_on(upper, lower)
}

spec fn Loads.passed_onto(self, lower: Piece, bag: Bag) -> Int {
  bag.pieces.sum(upper => @passed(upper, lower, bag))
}

spec fn Loads.passed_onto_floor(self, bag: Bag) -> Int {
  bag.pieces.sum(piece => @share(piece, bag) * cells_on_floor(piece, bag))
}

// Each piece shares out all its burden, with nothing lost to rounding, and its load is just what
// the others pass to it. All are counted in the same parts of a pound.
spec fn Loads.follow(self, bag: Bag) -> Bool {
  every piece in bag.pieces {
    load = @reaching(piece.item())
    @share(piece, bag) * resting_cells(piece, bag) == @burden(piece)
      and load.parts == @passed_onto(piece, bag)
      and load.parts >= 0
      and (every other in bag.pieces {
        @reaching(other.item()).parts_per_pound == load.parts_per_pound
      })
  }
}

// Whether the press is on a resting cell of the piece, and has a share for each cell of the piece
// that rests on the same support.
spec fn is_press(press: Press, upper: Piece, share: Int, bag: Bag) -> Bool {
  (cell, parts) = (press.cell, press.amount.parts)
  is_onto_floor = resting.lies_on_floor(cell, bag) and parts == share * cells_on_floor(upper, bag)
  is_onto_piece = any lower in bag.pieces {
    lower.item() != upper.item()
      and resting.lies_on(cell, lower)
      and parts == share * cells_on(upper, lower)
  }

  upper.cells().has(cell) and (is_onto_floor or is_onto_piece)
}

spec fn Loads.is_press_of(self, upper: Piece, press: Press, bag: Bag) -> Bool {
  is_press(press, upper, @share(upper, bag), bag)
    and press.amount.parts_per_pound == @reaching(upper.item()).parts_per_pound
}

pub fn Loads.new(bag: Bag) -> Loads {
  claim result.follow(bag)

  // No weight is lost or invented: the floor bears just what was packed.
  claim every piece in bag.pieces {
    result.passed_onto_floor(bag)
      == bag.pieces.sum(it => full_weight(it)) * result.reaching(piece.item()).parts_per_pound
  }

  // An arrow shows all that a piece passes to what's under the arrow.
  claim every press in result.presses {
    any upper in bag.pieces { result.is_press_of(upper, press, bag) }
  }

  // No load reaches a thing that's inside another, or that isn't in the bag.
  claim every item: Item {
    (any piece in bag.pieces { piece.item() == item }) or result.reaching(item).parts == 0
  }

  pile = pile_of(bag)
  bodies = pile.map(standing => body_of(standing, pile))
  prove every it in pile { has_supports_in(pile, it.feet) }
  prove are_bodies(bodies, pile, bag)
  passed = flow.pass_down(bodies)
  parts_per_pound = passed.parts_per_pound

  var borne = Map<Item, Pounds>(), presses = List<Press>()
  for index, standing in pile {
    invariant every i in 0..index {
      borne.get(pile[i].piece.item()) == Pounds { parts: passed.loads[i], parts_per_pound }
    }

    invariant every item, _ in borne {
      any piece in bag.pieces { piece.item() == item }
    }

    invariant every press in presses {
      press.amount.parts_per_pound == parts_per_pound
        and (any i in 0..index { is_press(press, pile[i].piece, passed.shares[i], bag) })
    }

    borne[standing.piece.item()] = Pounds { parts: passed.loads[index], parts_per_pound }
    share = Pounds { parts: passed.shares[index], parts_per_pound }
    more = presses_of(standing.feet, share)
    prove every press in more { is_press(press, standing.piece, share.parts, bag) } by {
      feet_give_press(press, standing, share.parts, bag)
    }

    presses += more
  }

  loads = Loads { borne, presses }
  proof flow_follows_bag(loads, bag, pile, bodies, passed)
  proof floor_bears_all(loads, bag, pile, bodies, passed.shares)
  loads
}

// Nothing bears a load unless something lies on it, and nothing is let off if something does.
pub proof fn is_loaded_just_from_above(bag: Bag, lower: Piece) {
  require Loads(bag) returns _ and bag.pieces.has(lower)
  claim (Loads(bag).reaching(lower.item()).parts > 0)
    == (any upper in bag.pieces { cells_on(upper, lower) > 0 })

  loads = Loads(bag)
  prove every upper in bag.pieces {
    (loads.passed(upper, lower, bag) > 0) == (cells_on(upper, lower) > 0)
      and loads.passed(upper, lower, bag) >= 0
  }

  sum_of_nonnegatives(bag.pieces, upper => loads.passed(upper, lower, bag))
}

// A piece's only support bears all of it: its own weight, its contents and its load.
pub proof fn only_support_bears_all(bag: Bag, upper: Piece, lower: Piece) {
  require Loads(bag) returns _ and bag.pieces.has(upper) and bag.pieces.has(lower)
  require cells_on(upper, lower) == resting_cells(upper, bag)

  spec load = Loads(bag).reaching(lower.item())
  spec weight = upper.item().weight + (upper.inside?.weight else 0)
  claim load.parts >= weight * load.parts_per_pound + Loads(bag).reaching(upper.item()).parts

  loads = Loads(bag)
  prove every other in bag.pieces { loads.passed(other, lower, bag) >= 0 } by {
    share_is_positive(loads, bag, other)
  }

  sum_of_nonnegatives(bag.pieces, other => loads.passed(other, lower, bag))
  prove loads.passed_onto(lower, bag) >= loads.passed(upper, lower, bag)
}

pub fn Loads.reaching(self, item: Item) -> Pounds { @borne.get(item) else Pounds { parts: 0 } }

pub fn Loads.crushes(self, item: Item) -> Bool {
  // A thing is crushed when the load that reaches it exceeds its limit, and only then.
  claim result == (@reaching(item).parts > item.limit * @reaching(item).parts_per_pound)

  // However soft a thing is, it's safe with nothing on top of it.
  claim if @reaching(item).parts == 0 { not result }

  @reaching(item).exceeds(item.limit)
}

pub fn Loads.crushed(self) -> List<Item> {
  claim every item: Item { result.has(item) == @crushes(item) }

  @borne.keys().filter(item => @crushes(item))
}

// The bag's pieces in an order that they could be packed in, each after all that it rests on.
pub fn bottom_up(bag: Bag) -> List<Piece> {
  claim every piece: Piece { result.has(piece) == bag.pieces.has(piece) }

  highest_first = standings(bag).sorted_by(standing => standing.piece.at.y)
  top_down(highest_first).map(standing => standing.piece).reversed()
}

fn pile_of(bag: Bag) -> List<Standing> {
  claim is_pile(result, bag)

  found = standings(bag)
  spec unordered = found
  pile = top_down(found)
  proof any_order_is_a_pile(pile, unordered, bag)
  pile
}

fn standings(bag: Bag) -> List<Standing> {
  claim result.map(it => it.piece) == bag.pieces
  claim every it in result { are_feet(it.feet, it.piece, bag) }

  owners = owners_of(bag)
  bag.pieces.map(piece => Standing { piece, feet: feet_of(piece, owners, bag) })
}

fn owners_of(bag: Bag) -> Map<Cell, Item> {
  claim are_owners(result, bag.pieces)

  var owners = Map<Cell, Item>()
  for index, piece in bag.pieces {
    invariant are_owners(owners, bag.pieces[..index])

    mark(edit owners, piece.cells(), piece.item())
  }

  owners
}

fn mark(edit owners: Map<Cell, Item>, cells: [Cell], owner: Item) {
  claim every cell: Cell {
    owners.get(cell) == if cells.has(cell) { some(owner) } else { (old owners).get(cell) }
  }

  for cell in cells { owners[cell] = owner }
}

fn feet_of(piece: Piece, owners: Map<Cell, Item>, bag: Bag) -> List<Foot> {
  proved require are_owners(owners, bag.pieces)
  claim are_feet(result, piece, bag)

  var feet = List<Foot>()
  cells = piece.cells()
  for at, cell in cells {
    invariant every foot in feet { is_foot(foot, piece, bag) }
    invariant feet.size == cells[..at].count(it => resting.is_resting(it, piece, bag))
    invariant feet_on(feet, none) == cells[..at].count(it => resting.lies_on_floor(it, bag))
    invariant every lower in bag.pieces {
      feet_on(feet, lower.item())
        == cells[..at].count(it => piece.item() != lower.item() and resting.lies_on(it, lower))
    }

    if cell.below().y == bag.room.height {
      feet.push(Foot { cell, support: none })
    } else if owners.get(cell.below()) is some(owner) and owner != piece.item() {
      feet.push(Foot { cell, support: owner })
    }
  }

  feet
}

fn presses_of(feet: [Foot], share: Pounds) -> List<Press> {
  claim every press in result {
    press.amount.parts_per_pound == share.parts_per_pound
      and is_press_through(feet, press, share.parts)
  }

  var touching = Map<Item?, List<Cell>>()
  for at, foot in feet {
    invariant every support: Item? {
      (touching.get(support)?.size else 0) == feet_on(feet[..at], support)
    }

    invariant every support, cells in touching {
      every cell in cells { feet.has(Foot { cell, support }) }
    }

    touching.get_or_insert(foot.support, []).push(foot.cell)
  }

  touching.values().map(cells => Press {
    cell: cells[cells.size / 2],
    amount: Pounds { ..share, parts: share.parts * cells.size },
  })
}

// Puts each piece before those that it rests on. There's always such an order, because no form has
// a gap in a column by which it could be both above and below another.
fn top_down(take waiting: List<Standing>) -> List<Standing> {
  claim is_permutation(result, waiting)

  var pile = List<Standing>()
  while not waiting.is_empty() {
    invariant is_permutation(pile + waiting, old waiting)

    top = waiting.find_where(it => not bears_any(it.piece.item(), waiting))
    pile.push(waiting.remove(top else panic("some pieces rest on each other in a circle")))
  }

  pile
}

fn bears_any(item: Item, others: [Standing]) -> Bool {
  others.any(other => other.feet.any(foot => foot.support == item))
}

fn body_of(standing: Standing, pile: [Standing]) -> Body {
  proved require pile.all_distinct(it => it.piece.item())
  claim result.weight == full_weight(standing.piece) and result.feet.size == standing.feet.size
  claim every index in 0..pile.size {
    result.feet.count(foot => foot == index) == feet_on(standing.feet, pile[index].piece.item())
  }

  claim if has_supports_in(pile, standing.feet) {
    result.feet.count(foot => foot == pile.size) == feet_on(standing.feet, none)
  }

  feet =
    standing.feet.map(foot => pile.find_where(it => it.piece.item() == foot.support) else pile.size)
  Body { weight: standing.piece.weight(), feet }
}
