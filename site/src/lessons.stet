// Three small packs that are made by hand, each to teach one rule.
import ./bags { Bag, Room }
import ./deals { Deal }
import ./items { Form, Item }
import ./pieces { Piece }
import ./shapes { Cell, Turns }

pub type Lesson { pub advice: Text, as_found: List<Piece>, solved: List<Piece> }

pub const room = Room { width: 4, height: 4 }

pub const all: List<Lesson> = [
  Lesson {
    advice: "The quest is over, and the crown won’t fit. Pick up the blanket and roll it, stand the bottle upright, and drag the crown in.",
    as_found: [put(:flail_straight, 0, 3), put(:blanket_folded, 1, 1), put(:bottle_lying, 1, 0)],
    solved: [
      put(:flail_straight, 0, 3), put(:blanket_rolled, 0, 2), put(:crown_whole, 0, 0),
      put(:bottle_upright, 3, 0),
    ],
  },
  Lesson {
    advice: "Weight passes down to whatever is underneath. Each tag shows the load on a thing and its limit, and a red one won’t survive the walk.",
    as_found: [
      put(:eggs_lying, 0, 3), put(:bread_whole, 0, 2), put(:gold_heaped, 0, 0),
      put(:ingot_upright, 3, 2),
    ],
    solved: [
      put(:gold_lined_up, 0, 3), put(:ingot_upright, 3, 2), put(:crown_whole, 0, 1),
      put(:bread_whole, 0, 0), put(:eggs_upright, 3, 0),
    ],
  },
  Lesson {
    advice: "There’s more here than the bag has cells for. But a boot can hold a bottle: drop one on the other.",
    as_found: [put(:rope_coiled, 0, 2), put(:boot_open, 2, 0), put(:bottle_lying, 0, 1)],
    solved: [
      put(:boot_open, 0, 1, inside: :bottle),
      put(:rope_coiled, 1, 2, turns: 2),
      put(:crown_whole, 1, 0),
    ],
  },
]

pub fn Lesson.start(self) -> Bag { packed(@as_found) }

pub fn Lesson.deal(self) -> Deal {
  Deal.solved_by(packed(@solved)) else panic("a lesson's solution doesn't solve it")
}

fn packed(pieces: [Piece]) -> Bag {
  Bag.holding(room, pieces) else panic("a lesson's pieces don't fit")
}

fn put(form: Form, x: Int, y: Int, turns: Turns = 0, inside: Item? = none) -> Piece {
  Piece { form, turns, at: Cell { x, y }, inside }
}
