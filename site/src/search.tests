import random
import ./bags { Bag }
import ./fixtures { bag_of, near_miss, on_ground, piece }
import ./loads { Loads }
import ./model
import ./quests { Quest }

// Whether the search finds a finish, which has to keep the packing and bring everything home.
fn finds(bag: Bag, ground: [Item]) -> Bool {
  finding = finish(bag.room, bag.pieces, ground)
  expect finding != :gave_up
  :found(pieces) = finding else return false
  finished = Bag.holding(bag.room, pieces) else panic("the pieces don't fit")
  expect finished.pieces == pieces and Loads(finished).crushed().is_empty()
  expect Set.of(finished.items()) == Set.of(bag.items() + ground)
  expect bag.pieces.all(
    kept => pieces.any(it => it == kept or Piece { ..it, inside: none } == kept)
  )
  true
}

test "a support may go under an overhang, and save what's overloaded" {
  bag = bag_of(2, 3, [piece(:bottle_upright, 0, 1), piece(:ingot_lying, 0, 0)])
  expect not finds(bag, []) and finds(bag, [:sock]) and not finds(bag, [:eggs])
}

test "a gap may have to be left, so that nothing rests on the eggs" {
  bag = bag_of(3, 4, [piece(:eggs_lying, 0, 3)])
  expect finds(bag, [:gold, :bread]) and not finds(bag, [:mail, :blanket])
}

test "a hollow is used only if it's empty, and its contents add to the load" {
  boot = piece(:boot_open, 0, 0)
  below = [piece(:bottle_lying, 0, 3), piece(:sock_upright, 1, 0)]
  expect finds(bag_of(2, 3, [boot, below[1]]), [:ingot])
  expect not finds(bag_of(2, 3, [Piece { ..boot, inside: :eggs }, below[1]]), [:ingot])
  expect not finds(bag_of(2, 4, [below[0], boot, below[1]]), [:eggs])
}

test "with five or fewer on the ground, the search agrees with trying everything" {
  set_time_limit(120s)
  var can = 0, cannot = 0
  for number in 1..=60 {
    dealt = Quest(number).deal
    var rng = random.new(number)
    for _ in 0..10 {
      bag = near_miss(dealt, edit rng)
      ground = on_ground(dealt, bag)
      if ground.size > 5 { continue }
      is_found = finds(bag, ground)
      expect is_found == model.can_be_finished(bag, ground)
      if is_found { can += 1 } else { cannot += 1 }
    }
  }

  expect can > 100 and cannot > 100
}

test "with more on the ground, a real try can still answer either way" {
  // Eggs on the floor need two empty cells over them. Pack 26 can spare three, and pack 33 only
  // one.
  bag = bag_of(7, 6, [piece(:eggs_lying, 2, 5)])
  expect finds(bag, on_ground(Quest(26).deal, bag))
  expect not finds(bag, on_ground(Quest(33).deal, bag))
}
