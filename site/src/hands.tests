import ./fixtures { bag_of, jumble, piece }
import ./items { Form }

fn landing(form: Form, x: F64, y: F64, bag: Bag) -> Piece? {
  hand = Hand { piece: Piece { form }, aim: Point { x, y } }
  hand.dropped_into(bag)?.piece_of(form.item)
}

test "a piece that's held over the edge slides inside and falls" {
  expect landing(:bread_whole, 4.4, -1.0, bag_of(4, 4, [])) == piece(:bread_whole, 1, 3)
}

test "a near miss finds the gap, and a piece aimed into the pile lands on top" {
  bag = bag_of(3, 4, [piece(:blanket_folded, 0, 2)])
  expect landing(:bottle_upright, 1.8, 3.0, bag) == piece(:bottle_upright, 2, 2)
  expect landing(:bottle_upright, 1.5, 3.0, bag) == piece(:bottle_upright, 1, 0)
}

test "there's no room for a piece that's too long, or above a pile that's too high" {
  bag = bag_of(3, 3, [piece(:blanket_folded, 0, 1)])
  expect landing(:map_rolled, 1.5, 0.5, bag) is none
  expect landing(:crown_whole, 1.5, 1.0, bag) is none
}

test "a small thing that's aimed at a boot goes in, and a second one doesn't" {
  bag = bag_of(3, 5, [piece(:boot_open, 0, 2)])
  hand = Hand { piece: Piece { form: :bottle_lying }, aim: Point { x: 0.5, y: 3.0 } }
  stuffed = hand.dropped_into(bag) else panic("the boot is empty")
  expect stuffed.pieces == [piece(:boot_open, 0, 2, inside: :bottle)]
  expect landing(:sock_upright, 0.5, 3.0, stuffed) == piece(:sock_upright, 0, 0)
}

test "nudging against a wall doesn't store up steps" {
  room = Room { width: 4, height: 4 }
  var hand = Hand { piece: Piece { form: :bread_whole } }
  for _ in 0..9 { hand = hand.nudged(Cell { x: 1, y: 0 }, room) }
  expect hand.snapped(room) == piece(:bread_whole, 1, 0)
  expect hand.nudged(Cell { x: -1, y: 0 }, room).snapped(room) == piece(:bread_whole, 0, 0)
}

test "a drop adds its own item, and loses nothing else" (seed: Int, form: Form, x: u8, y: u8) {
  bag = jumble(seed)
  held = bag.piece_of(form.item) else Piece { form }
  hand = Hand { piece: held, aim: Point { x: F64(x) / 36.0, y: F64(y) / 42.0 } }
  after = hand.dropped_into(bag) else return
  expect Set.of(after.items()) == Set.of(bag.items() + [form.item])
}

test "a piece that's aimed at a free place is dropped from just there" (seed: Int, form: Form) {
  bag = jumble(seed)
  for turns in 0..4 {
    for at in bag.room.cells() {
      wanted = Piece { form, turns, at }
      placed = bag.placing(wanted) else continue
      for slip in [-0.4, 0.0, 0.4] {
        aim = middle(wanted).minus(Point { x: slip, y: -slip })
        dropped = Hand { piece: Piece { form, turns }, aim }.dropped_into(bag)
        expect dropped == placed
      }
    }
  }
}
