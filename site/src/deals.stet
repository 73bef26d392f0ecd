// A deal is a pack to be solved. It can only be made from its own solution.
import ./bags { Bag }
import ./items { Item }
import ./loads { Loads }
import ./outcomes
import ./pieces { Piece }

// The belongings and the bag that the player is given are those of the solution.
pub type Deal { pub readonly solution: Bag }
  // Every pack dealt has an arrangement that brings everything home intact.
  claim @solution.has(:crown) and Loads(@solution).crushed().is_empty()

pub fn Deal.solved_by(take solution: Bag) -> Deal? {
  claim (result is not none) == (solution.has(:crown) and Loads(solution).crushed().is_empty())
  claim if result is some(deal) { deal.solution == solution }

  if not solution.has(:crown) or not Loads(solution).crushed().is_empty() { return none }
  Deal { solution }
}

// These are in a fixed order, which gives nothing away.
pub fn Deal.items(self) -> List<Item> {
  claim every item: Item { result.has(item) == @solution.has(item) }

  Item.all.filter(item => @solution.has(item))
}

pub fn Deal.left_out_of(self, bag: Bag) -> List<Item> {
  claim every item: Item {
    result.has(item) == (@solution.has(item) and not bag.has(item))
  }

  @items().filter(item => not bag.has(item))
}

// The same pack with another solution, or none if these pieces aren't one.
pub fn Deal.rearranged(self, pieces: [Piece]) -> Deal? {
  claim if result is some(other) { other.is_same_pack(self) }

  other = try Deal.solved_by(try Bag.holding(@solution.room, pieces))
  if Item.all.all(item => other.solution.has(item) == @solution.has(item)) { other } else { none }
}

pub spec fn Deal.is_same_pack(self, other: Deal) -> Bool {
  @solution.room == other.solution.room
    and (every item: Item { @solution.has(item) == other.solution.has(item) })
}

// Whether the solution has every packed piece just as it lies, apart from filling empty hollows.
pub fn Deal.finishes(self, bag: Bag) -> Bool {
  claim result == (every packed in bag.pieces {
    any it in @solution.pieces {
      (it.form, it.turns, it.at) == (packed.form, packed.turns, packed.at)
        and (packed.inside is none or packed.inside == it.inside)
    }
  })

  bag.pieces.all(packed => @solution.pieces.any(it => it == packed or it.emptied() == packed))
}

// Walking home with a deal's solution earns all three stars.
pub proof fn solution_is_flawless(deal: Deal) {
  require outcomes.after_walk(deal.items(), deal.solution) returns _
  require Loads(deal.solution).crushed() returns _
  require every item: Item { Loads(deal.solution).crushes(item) returns _ }
  claim outcomes.ending(outcomes.after_walk(deal.items(), deal.solution), false).stars == 3

  prove every item in deal.items() { not Loads(deal.solution).crushed().has(item) }

  outcomes.stars_follow_the_bag(deal.items(), deal.solution, false)
}
