import random
import ./fixtures { bag_of, jumble, piece }
import ./loads { Loads }

test "with no open cells, a pile holds just if its bag crushes nothing" (seed: Int) {
  // Taking out what's crushed, one thing at a time, passes through bags that are near their limits.
  var bag = jumble(seed)
  while Loads(bag).crushed().first() is some(item) {
    expect not Pile(bag.room, bag.pieces).may_hold(0)
    bag = bag.without(item)
  }

  expect Pile(bag.room, bag.pieces).may_hold(0)
}

test "a load that's made of thirds can equal a limit" {
  // The gold's 8 and the bread's 1 reach the bottle as 3, and the sock's 1 is then too much.
  below = [piece(:bottle_upright, 0, 3), piece(:ingot_upright, 1, 3), piece(:lantern_upright, 2, 3)]
  bag = bag_of(3, 5, below + [piece(:gold_lined_up, 0, 2), piece(:bread_whole, 0, 1)])
  expect Pile(bag.room, bag.pieces).may_hold(0)
  expect not Pile(bag.room, bag.pieces + [piece(:sock_lying, 0, 0)]).may_hold(0)
}

test "an open cell may share a load, or hold up what's in the air" {
  room = Room { width: 2, height: 4 }
  beside = Block(piece(:sock_upright, 1, 2)).cells
  overloaded = Pile(room, [piece(:bottle_upright, 0, 2), piece(:ingot_lying, 0, 1)])
  expect overloaded.may_hold(beside) and not overloaded.may_hold(0)
  hanging = Pile(room, [piece(:ingot_lying, 0, 1)])
  expect hanging.may_hold(beside) and not hanging.may_hold(0)
}

test "a pile falls as its bag does" (seed: Int) {
  var bag = jumble(seed), rng = random.new(seed)
  leaving = bag.items().filter(_ => rng.below(3) == 0)
  pile = Pile(bag.room, bag.pieces).without(leaving)
  for item in leaving { bag = bag.without(item) }
  expect pile == Pile(bag.room, bag.pieces)
}
