// Help that starts from the player's own bag. The search only proposes: what it finds is believed
// once it has made a Deal, whose solution is proved to bring everything home.
import ./bags { Bag }
import ./deals { Deal }
import ./items { Item }
import ./loads
import ./pieces { Piece }
import ./search

// A plan is the pack with whichever of its solutions is being followed. A search can't be counted
// on to find one twice, so each hint hands its plan to the next.
pub type Verdict = finishable(plan: Deal) | stuck(Clearing) | too_early

// What's to be taken out, in the cards' order, the bag that's left, and a plan that finishes it.
pub data Clearing { leaving: List<Item>, bag: Bag, plan: Deal }

pub type Move = add(Item) | take_out(List<Item>)

// `bag` is as the move leaves it, and `plan` finishes that.
pub data Hint { move: Move, bag: Bag, plan: Deal }

// Whether the two bags have the same things, but for one more in the second, and none has moved.
spec fn only_adds(item: Item, before: Bag, after: Bag) -> Bool {
  not before.has(item)
    and (every other: Item { after.has(other) == (other == item or before.has(other)) })
    and (every packed in before.pieces {
      any it in after.pieces {
        (it.form, it.turns, it.at) == (packed.form, packed.turns, packed.at)
          and (packed.inside is none or packed.inside == it.inside)
      }
    })
}

// Whether the second bag has lost just these things, and the rest have at most fallen.
spec fn only_loses(items: [Item], before: Bag, after: Bag) -> Bool {
  (every item: Item {
    before.has(item) == (after.has(item) or items.has(item))
      and not (after.has(item) and items.has(item))
  }) and only_falls(before, after)
}

spec fn only_falls(before: Bag, after: Bag) -> Bool {
  every packed in before.pieces {
    not after.has(packed.item())
      or (any it in after.pieces {
        (it.form, it.turns, it.at.x) == (packed.form, packed.turns, packed.at.x)
          and it.at.y >= packed.at.y
      })
  }
}

pub fn judge(bag: Bag, plan: Deal) -> Verdict {
  // Nobody is told that a packing can be finished, unless there's a solution that has all of it.
  claim if result is :finishable(found) { found.is_same_pack(plan) and found.finishes(bag) }

  // The page knows when the bag is empty, and while the packing follows the plan.
  claim if bag.pieces.is_empty() or plan.finishes(bag) { result is :finishable(_) }

  // Taking out what's named is enough.
  claim if result is :stuck(named) {
    only_loses(named.leaving, bag, named.bag)
      and named.plan.is_same_pack(plan)
      and named.plan.finishes(named.bag)
  }

  if plan.finishes(bag) { return :finishable(plan) }
  match search.finish(bag.room, bag.pieces, plan.left_out_of(bag)) {
    :found(way) => :finishable(checked(way.finished, bag, plan))
    :impossible => :stuck(clearing(bag, plan))
    :gave_up => :too_early
  }
}

// Returns none if there's nothing left to do.
pub fn next(bag: Bag, plan: Deal) -> Hint? {
  claim if result is none {
    every item: Item { bag.has(item) or not plan.solution.has(item) }
  }

  // No hint leaves a packing that can't be finished.
  claim if result is some(hint) {
    hint.plan.is_same_pack(plan) and hint.plan.finishes(hint.bag)
  }

  claim if result is some(hint) {
    match hint.move {
      :add(item) => only_adds(item, bag, hint.bag)
      :take_out(items) => only_loses(items, bag, hint.bag) and not plan.finishes(bag)
    }
  }

  cleared = match judge(bag, plan) {
    :finishable(found) => return adding(bag, found)
    :stuck(named) => named
    :too_early => clearing(bag, plan)
  }

  Hint { move: :take_out(cleared.leaving), bag: cleared.bag, plan: cleared.plan }
}

// In a run of hints, only the first takes anything out.
pub proof fn never_takes_out_twice(bag: Bag, plan: Deal, first: Hint) {
  require next(bag, plan) == first
  claim if next(first.bag, first.plan) returns some(second) { second.move is :add(_) }
}

// Adds the lowest thing that's missing, which therefore has all its supports and doesn't fall.
fn adding(bag: Bag, plan: Deal) -> Hint? {
  proved require plan.finishes(bag)
  claim if result is none {
    every item: Item { bag.has(item) or not plan.solution.has(item) }
  }

  claim if result is some(hint) {
    hint.plan == plan
      and plan.finishes(hint.bag)
      and (hint.move is :add(item) and only_adds(item, bag, hint.bag))
  }

  piece =
    try loads.bottom_up(plan.solution).first_where(it => not it.items().all(item => bag.has(item)))
  (item, placed) = if bag.has(piece.item()) and piece.inside is some(inside) {
    (inside, piece)
  } else {
    (piece.item(), piece.emptied())
  }

  after = bag.placing(placed) else panic("the plan has no room for its own piece")
  if not plan.finishes(after) { panic("a piece fell from its place in the plan") }
  Hint { move: :add(item), bag: after, plan }
}

fn clearing(bag: Bag, plan: Deal) -> Clearing {
  claim only_loses(result.leaving, bag, result.bag)
  claim result.plan.is_same_pack(plan) and result.plan.finishes(result.bag)

  way = search.clear_way(bag.room, bag.pieces, plan.left_out_of(bag))
    else search.Way { leaving: bag.items(), finished: plan.solution.pieces }
  var after = bag
  for item in way.leaving {
    invariant only_falls(bag, after) and (every it: Item { bag.has(it) or not after.has(it) })

    after = after.without(item)
  }

  leaving = Item.all.filter(item => bag.has(item) and not after.has(item))
  Clearing { leaving, bag: after, plan: checked(way.finished, after, plan) }
}

fn checked(finished: [Piece], bag: Bag, plan: Deal) -> Deal {
  found = plan.rearranged(finished) else panic("the search found something that isn't a solution")
  if not found.finishes(bag) { panic("the search moved something that was packed") }
  found
}
