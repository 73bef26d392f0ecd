// What each stage of working out the loads has to get right, and the lemmas that join the stages.
part of loads

spec fn are_owners(owners: Map<Cell, Item>, pieces: [Piece]) -> Bool {
  (every piece in pieces {
    every cell in piece.cells() { owners.get(cell) == piece.item() }
  })
    and (every cell, owner in owners {
      any piece in pieces { piece.item() == owner and piece.cells().has(cell) }
    })
}

spec fn are_feet(feet: [Foot], piece: Piece, bag: Bag) -> Bool {
  feet.size == resting_cells(piece, bag)
    and feet_on(feet, none) == cells_on_floor(piece, bag)
    and (every lower in bag.pieces { feet_on(feet, lower.item()) == cells_on(piece, lower) })
}

spec fn feet_on(feet: [Foot], support: Item?) -> Int { feet.count(foot => foot.support == support) }
