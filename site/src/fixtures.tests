// Short ways for tests to build pieces and bags.
import random
import ./bags { Bag, Room }
import ./items { Form, Item }
import ./pieces { Piece }
import ./shapes { Cell, Turns }

pub fn piece(form: Form, x: Int, y: Int, turns: Turns = 0, inside: Item? = none) -> Piece {
  Piece { form, turns, at: Cell { x, y }, inside }
}

pub fn bag_of(width: Int, height: Int, pieces: [Piece]) -> Bag {
  var bag = Bag(Room { width, height })
  for next in pieces {
    bag = bag.placing(next) else panic("{next.form.name} doesn't fit")
  }

  bag
}

// A bag that things have been thrown into, moved round, stuffed and pulled out of at random.
pub fn jumble(seed: Int) -> Bag {
  var rng = random.new(seed), bag = Bag(Room { width: 7, height: 6 })
  for _ in 0..120 {
    form = Form.all[rng.below(Form.all.size)]
    changed = match rng.below(8) {
      0 => some(bag.without(form.item))
      1 | 2 => bag.stuffing(form.item, [Item.boot, Item.pot, Item.hat][rng.below(3)])
      else => bag.placing(piece(form, rng.below(7), rng.below(6), turns: rng.below(4)))
    }

    bag = changed else bag
  }

  bag
}
