// Short ways for tests to build pieces and bags.
import random { Rng }
import ./bags { Bag, Room }
import ./deals { Deal }
import ./items { Form, Item }
import ./pieces { Piece }
import ./shapes { Cell, Turns }

pub fn piece(form: Form, x: Int, y: Int, turns: Turns = 0, inside: Item? = none) -> Piece {
  Piece { form, turns, at: Cell { x, y }, inside }
}

pub fn bag_of(width: Int, height: Int, pieces: [Piece]) -> Bag {
  var bag = Bag(Room { width, height })
  for next in pieces {
    bag = bag.placing(next) else panic("{next.form.name} doesn't fit")
  }

  bag
}

// A bag that things have been thrown into, moved round, stuffed and pulled out of at random.
pub fn jumble(seed: Int) -> Bag {
  var rng = random.new(seed), bag = Bag(Room { width: 7, height: 6 })
  for _ in 0..120 {
    form = Form.all[rng.below(Form.all.size)]
    changed = match rng.below(8) {
      0 => some(bag.without(form.item))
      1 | 2 => bag.stuffing(form.item, [Item.boot, Item.pot, Item.hat][rng.below(3)])
      else => bag.placing(piece(form, rng.below(7), rng.below(6), turns: rng.below(4)))
    }

    bag = changed else bag
  }

  bag
}

// The bag after a player has tried that many moves at random, with the things that were dealt.
pub fn muddled(dealt: Deal, take bag: Bag, moves: Int, edit rng: Rng) -> Bag {
  items = dealt.items()
  for _ in 0..moves {
    item = items[rng.below(items.size)]
    form = rng.choice(item.forms()) else panic("every item has a form")
    (x, y) = (rng.below(bag.room.width), rng.below(bag.room.height))
    holder = rng.choice(bag.pieces.filter(it => it.form.is_hollow()))
    changed = match rng.below(6) {
      0 => some(bag.without(item))
      1 | 2 if item.is_small() and holder is some(hollow) => bag.stuffing(item, hollow.item())
      else => bag.placing(piece(form, x, y, turns: rng.below(4)))
    }

    bag = changed else bag
  }

  bag
}

// The solution with a few things out and a few moved, which may or may not spoil it.
pub fn near_miss(dealt: Deal, edit rng: Rng) -> Bag {
  var bag = dealt.solution
  for item in rng.sample(dealt.items(), rng.below(4)) { bag = bag.without(item) }
  muddled(dealt, bag, rng.below(12), edit rng)
}
