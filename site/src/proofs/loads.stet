// What each stage of working out the loads has to get right, and the lemmas that join the stages.
part of loads

spec fn are_owners(owners: Map<Cell, Item>, pieces: [Piece]) -> Bool {
  (every piece in pieces {
    every cell in piece.cells() { owners.get(cell) == piece.item() }
  })
    and (every cell, owner in owners {
      any piece in pieces { piece.item() == owner and piece.cells().has(cell) }
    })
}

spec fn is_foot(foot: Foot, piece: Piece, bag: Bag) -> Bool {
  is_on_floor = foot.support is none and resting.lies_on_floor(foot.cell, bag)
  is_on_piece = any lower in bag.pieces {
    foot.support == lower.item()
      and lower.item() != piece.item()
      and resting.lies_on(foot.cell, lower)
  }

  piece.cells().has(foot.cell) and (is_on_floor or is_on_piece)
}

spec fn are_feet(feet: [Foot], piece: Piece, bag: Bag) -> Bool {
  feet.size == resting_cells(piece, bag)
    and (every foot in feet { is_foot(foot, piece, bag) })
    and feet_on(feet, none) == cells_on_floor(piece, bag)
    and (every lower in bag.pieces { feet_on(feet, lower.item()) == cells_on(piece, lower) })
}

spec fn feet_on(feet: [Foot], support: Item?) -> Int { feet.count(foot => foot.support == support) }

// The pile has each of the bag's pieces once, with its feet.
spec fn is_pile(pile: [Standing], bag: Bag) -> Bool {
  is_permutation(pile.map(it => it.piece), bag.pieces)
    and pile.all_distinct(it => it.piece.item())
    and (every it in pile {
      bag.pieces.has(it.piece) and are_feet(it.feet, it.piece, bag)
    })
    and (every piece in bag.pieces {
      any it in pile { it.piece == piece }
    })
}

proof fn any_order_is_a_pile(pile: [Standing], found: [Standing], bag: Bag) {
  require is_permutation(pile, found) and found.map(it => it.piece) == bag.pieces
  require every it in found { are_feet(it.feet, it.piece, bag) }
  claim is_pile(pile, bag)

  permutation_map(pile, found, it => it.piece)
  permutation_distinct(pile, found, it => it.piece.item())
  permutation_has_same_items(pile, found)
}

spec fn has_supports_in(pile: [Standing], feet: [Foot]) -> Bool {
  every foot in feet {
    foot.support is none or (any it in pile { it.piece.item() == foot.support })
  }
}

// Each body weighs what its piece does, and has a foot for each of its cells that rests on
// something.
spec fn are_bodies(bodies: [Body], pile: [Standing], bag: Bag) -> Bool {
  bodies.size == pile.size
    and (every i in 0..pile.size {
      bodies[i].weight == full_weight(pile[i].piece)
        and bodies[i].feet.size == resting_cells(pile[i].piece, bag)
        and bodies[i].feet.count(foot => foot == pile.size) == cells_on_floor(pile[i].piece, bag)
        and (every j in 0..pile.size {
          bodies[i].feet.count(foot => foot == j) == cells_on(pile[i].piece, pile[j].piece)
        })
    })
}

proof fn share_is_exact(loads: Loads, piece: Piece, bag: Bag, share: Int) {
  require resting_cells(piece, bag) > 0 and share * resting_cells(piece, bag) == loads.burden(piece)
  claim loads.share(piece, bag) == share
}

// What the flow passes to a body is what the pieces pass to that body's piece.
proof fn passed_by_pieces(
  loads: Loads,
  bag: Bag,
  pile: [Standing],
  bodies: [Body],
  shares: [Int],
  target: Int,
  count: Int,
) {
  require 0 <= target < pile.size and 0 <= count <= pile.size and shares.size == pile.size
  require are_bodies(bodies, pile, bag)
  require every i in 0..pile.size { shares[i] == loads.share(pile[i].piece, bag) }
  claim flow.passed_to(target, bodies, shares, count)
    == pile[..count].sum(it => loads.passed(it.piece, pile[target].piece, bag))

  if count > 0 {
    passed_by_pieces(loads, bag, pile, bodies, shares, target, count - 1)
  }
}

proof fn passed_in_any_order(loads: Loads, bag: Bag, pile: [Standing], lower: Piece) {
  require is_permutation(pile.map(it => it.piece), bag.pieces)
  claim pile.sum(it => loads.passed(it.piece, lower, bag)) == loads.passed_onto(lower, bag)

  permutation_sum(pile.map(it => it.piece), bag.pieces, upper => loads.passed(upper, lower, bag))
}

// Loads that are copied from a balanced flow follow the bag that the flow's bodies came from.
proof fn flow_follows_bag(loads: Loads, bag: Bag, pile: [Standing], bodies: [Body], passed: Flow) {
  require is_pile(pile, bag) and are_bodies(bodies, pile, bag)
  require passed.loads.size == pile.size + 1 and passed.shares.size == pile.size
  require every i in 0..pile.size {
    bodies[i].feet.size > 0
      and flow.is_balanced(bodies[i], passed.shares[i], passed.loads[i], passed.parts_per_pound)
      and passed.loads[i] == flow.passed_to(i, bodies, passed.shares, pile.size)
      and passed.loads[i] >= 0
      and loads.reaching(pile[i].piece.item()).parts == passed.loads[i]
      and loads.reaching(pile[i].piece.item()).parts_per_pound == passed.parts_per_pound
  }

  claim loads.follow(bag)
  claim every i in 0..pile.size { passed.shares[i] == loads.share(pile[i].piece, bag) }

  prove every i in 0..pile.size { passed.shares[i] == loads.share(pile[i].piece, bag) } by {
    share_is_exact(loads, pile[i].piece, bag, passed.shares[i])
  }

  prove every i in 0..pile.size { passed.loads[i] == loads.passed_onto(pile[i].piece, bag) } by {
    passed_by_pieces(loads, bag, pile, bodies, passed.shares, i, pile.size)
    passed_in_any_order(loads, bag, pile, pile[i].piece)
  }
}

proof fn share_is_positive(loads: Loads, bag: Bag, piece: Piece) {
  require loads.follow(bag) and bag.pieces.has(piece)
  claim loads.share(piece, bag) > 0
}

proof fn sum_of_nonnegatives(pieces: [Piece], amount: fn(Piece) -> Int) {
  require every piece in pieces { amount(piece) >= 0 }
  claim every piece in pieces { pieces.sum(amount) >= amount(piece) }
  claim pieces.sum(amount) == 0 or (any piece in pieces { amount(piece) > 0 })
}

proof fn passed_to_floor(
  loads: Loads,
  bag: Bag,
  pile: [Standing],
  bodies: [Body],
  shares: [Int],
  count: Int,
) {
  require 0 <= count <= pile.size and shares.size == pile.size and are_bodies(bodies, pile, bag)
  require every i in 0..pile.size { shares[i] == loads.share(pile[i].piece, bag) }
  claim flow.passed_to(pile.size, bodies, shares, count)
    == pile[..count].sum(it => loads.share(it.piece, bag) * cells_on_floor(it.piece, bag))
  claim bodies[..count].sum(body => body.weight) == pile[..count].sum(it => full_weight(it.piece))

  if count > 0 { passed_to_floor(loads, bag, pile, bodies, shares, count - 1) }
}

// The flow's totals, of weight and of what reaches the floor, are the bag's.
proof fn floor_bears_all(loads: Loads, bag: Bag, pile: [Standing], bodies: [Body], shares: [Int]) {
  require is_pile(pile, bag) and shares.size == pile.size and are_bodies(bodies, pile, bag)
  require every i in 0..pile.size { shares[i] == loads.share(pile[i].piece, bag) }
  claim flow.passed_to(pile.size, bodies, shares, pile.size) == loads.passed_onto_floor(bag)
  claim bodies.sum(body => body.weight) == bag.pieces.sum(it => full_weight(it))

  pieces = pile.map(it => it.piece)
  passed_to_floor(loads, bag, pile, bodies, shares, pile.size)
  permutation_sum(pieces, bag.pieces, it => loads.share(it, bag) * cells_on_floor(it, bag))
  permutation_sum(pieces, bag.pieces, it => full_weight(it))
}

spec fn is_press_through(feet: [Foot], press: Press, share: Int) -> Bool {
  any foot in feet {
    press.cell == foot.cell and press.amount.parts == share * feet_on(feet, foot.support)
  }
}

proof fn feet_give_press(press: Press, standing: Standing, share: Int, bag: Bag) {
  require are_feet(standing.feet, standing.piece, bag)
    and is_press_through(standing.feet, press, share)
  claim is_press(press, standing.piece, share, bag)
}
