// A deal is a pack to be solved. It can only be made from its own solution.
import ./bags { Bag }
import ./items { Item }
import ./loads { Loads }
import ./outcomes
import ./pieces { Piece }

// The belongings and the bag that the player is given are those of the solution.
pub type Deal { pub readonly solution: Bag }
  // Every pack dealt has an arrangement that brings everything home intact.
  claim @solution.has(:crown) and Loads(@solution).crushed().is_empty()

// One step toward the solution: the piece that was placed, and the bag after that.
pub data Hint { piece: Piece, bag: Bag }

pub fn Deal.solved_by(take solution: Bag) -> Deal? {
  claim (result is not none) == (solution.has(:crown) and Loads(solution).crushed().is_empty())
  claim if result is some(deal) { deal.solution == solution }

  if not solution.has(:crown) or not Loads(solution).crushed().is_empty() { return none }
  Deal { solution }
}

// These are in a fixed order, which gives nothing away.
pub fn Deal.items(self) -> List<Item> {
  claim every item: Item { result.has(item) == @solution.has(item) }

  Item.all.filter(item => @solution.has(item))
}

// Walking home with a deal's solution earns all three stars.
pub proof fn solution_is_flawless(deal: Deal) {
  require outcomes.after_walk(deal.items(), deal.solution) returns _
  require Loads(deal.solution).crushed() returns _
  require every item: Item { Loads(deal.solution).crushes(item) returns _ }
  claim outcomes.ending(outcomes.after_walk(deal.items(), deal.solution), false).stars == 3

  prove every item in deal.items() { not Loads(deal.solution).crushed().has(item) }

  outcomes.stars_follow_the_bag(deal.items(), deal.solution, false)
}

// Places the lowest piece of the solution that isn't in place yet, and takes out what's in its way.
pub fn Deal.hint(self, bag: Bag) -> Hint? {
  // Whatever a player has done with the bag, there's a hint until all the solution is in place.
  claim if bag.room == @solution.room {
    (result is none) == (every it in @solution.pieces { is_in_place(it, bag) })
  }

  // A hint puts in a piece of the solution, and brings in nothing else.
  claim if result is some(hint) {
    @solution.pieces.has(hint.piece)
      and hint.bag.keeps(hint.piece)
      and hint.bag.room == bag.room
      and (every item: Item {
        if hint.bag.has(item) { bag.has(item) or hint.piece.has(item) }
      })
  }

  // It's never spent on a piece that's in place already.
  claim if result is some(hint) { not is_in_place(hint.piece, bag) }

  // A packed thing stays packed unless it's on the cells that the hint needs, and so do its
  // contents unless the hint is about their holder.
  claim if result is some(hint) {
    every other in bag.pieces {
      if not other.overlaps(hint.piece) {
        every item: Item {
          if other.has(item) and other.item() != hint.piece.item() { hint.bag.has(item) }
        }
      }
    }
  }

  piece = try loads.bottom_up(@solution).first_where(it => not is_in_place(it, bag))
  Hint { piece, bag: try bag.forcing(piece) }
}

// This compares cells, since a piece may look the same after a turn.
fn is_in_place(piece: Piece, bag: Bag) -> Bool {
  claim result == (any it in bag.pieces {
    it.item() == piece.item()
      and it.inside == piece.inside
      and (every cell in it.cells() { piece.covers(cell) })
  })

  packed = bag.piece_of(piece.item()) else return false
  packed.inside == piece.inside and packed.cells().all(cell => piece.covers(cell))
}
