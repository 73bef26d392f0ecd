// Help that starts from the player's own bag. The search only proposes: what it finds is believed
// once it has made a Deal, whose solution is proved to bring everything home.
import ./bags { Bag }
import ./deals { Deal }
import ./items { Item }
import ./loads
import ./pieces { Piece }
import ./search

// A plan is the pack with whichever of its solutions is being followed. A search can't be counted
// on to find one twice, so each hint hands its plan to the next.
pub type Verdict = finishable(plan: Deal) | stuck(Clearing) | too_early

// What's to be taken out, in the cards' order, the bag that's left, and a plan that finishes it.
pub data Clearing { leaving: List<Item>, bag: Bag, plan: Deal }

pub type Move = add(Item) | take_out(List<Item>)

// `bag` is as the move leaves it, and `plan` finishes that.
pub data Hint { move: Move, bag: Bag, plan: Deal }

pub fn judge(bag: Bag, plan: Deal) -> Verdict {
  if plan.finishes(bag) { return :finishable(plan) }
  match search.finish(bag.room, bag.pieces, plan.left_out_of(bag)) {
    :found(way) => :finishable(checked(way.finished, bag, plan))
    :impossible => :stuck(clearing(bag, plan))
    :gave_up => :too_early
  }
}

// Returns none if there's nothing left to do.
pub fn next(bag: Bag, plan: Deal) -> Hint? {
  cleared = match judge(bag, plan) {
    :finishable(found) => return adding(bag, found)
    :stuck(named) => named
    :too_early => clearing(bag, plan)
  }

  Hint { move: :take_out(cleared.leaving), bag: cleared.bag, plan: cleared.plan }
}

// Adds the lowest thing that's missing, which therefore has all its supports and doesn't fall.
fn adding(bag: Bag, plan: Deal) -> Hint? {
  for piece in loads.bottom_up(plan.solution) {
    item = piece.items().first_where(it => not bag.has(it)) else continue
    after = bag.placing(if item == piece.item() { piece.emptied() } else { piece })
      else panic("the plan has no room for its own piece")
    return Hint { move: :add(item), bag: after, plan }
  }

  none
}

fn clearing(bag: Bag, plan: Deal) -> Clearing {
  way = search.clear_way(bag.room, bag.pieces, plan.left_out_of(bag))
    else search.Way { leaving: bag.items(), finished: plan.solution.pieces }
  var after = bag
  for item in way.leaving { after = after.without(item) }
  leaving = plan.left_out_of(after).filter(item => bag.has(item))
  Clearing { leaving, bag: after, plan: checked(way.finished, after, plan) }
}

fn checked(finished: [Piece], bag: Bag, plan: Deal) -> Deal {
  found = plan.rearranged(finished) else panic("the search found something that isn't a solution")
  if not found.finishes(bag) { panic("the search moved something that was packed") }
  found
}
