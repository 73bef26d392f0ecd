import random
import ./bags { Bag }
import ./fixtures { bag_of, near_miss, piece }
import ./loads { Loads }
import ./model
import ./quests { Quest }

// Whether the search finds a finish, which has to keep the packing and bring everything home.
fn finds(bag: Bag, ground: [Item]) -> Bool {
  finding = finish(bag.room, bag.pieces, ground)
  expect finding != :gave_up
  :found(way) = finding else return false
  pieces = way.finished
  finished = Bag.holding(bag.room, pieces) else panic("the pieces don't fit")
  expect finished.pieces == pieces and Loads(finished).crushed().is_empty()
  expect Set.of(finished.items()) == Set.of(bag.items() + ground)
  expect bag.pieces.all(
    kept => pieces.any(it => it == kept or Piece { ..it, inside: none } == kept)
  )
  true
}

test "a support may go under an overhang, and save what's overloaded" {
  bag = bag_of(2, 3, [piece(:bottle_upright, 0, 1), piece(:ingot_lying, 0, 0)])
  expect not finds(bag, []) and finds(bag, [:sock]) and not finds(bag, [:eggs])
}

test "a gap may have to be left, so that nothing rests on the eggs" {
  bag = bag_of(3, 4, [piece(:eggs_lying, 0, 3)])
  expect finds(bag, [:gold, :bread]) and not finds(bag, [:mail, :blanket])
}

test "a hollow is used only if it's empty, and its contents add to the load" {
  boot = piece(:boot_open, 0, 0)
  below = [piece(:bottle_lying, 0, 3), piece(:sock_upright, 1, 0)]
  expect finds(bag_of(2, 3, [boot, below[1]]), [:ingot])
  expect not finds(bag_of(2, 3, [Piece { ..boot, inside: :eggs }, below[1]]), [:ingot])
  expect not finds(bag_of(2, 4, [below[0], boot, below[1]]), [:eggs])
}

test "with five or fewer on the ground, the search agrees with trying everything" {
  set_time_limit(120s)
  var can = 0, cannot = 0
  for number in 1..=60 {
    dealt = Quest(number).deal
    var rng = random.new(number)
    for _ in 0..10 {
      bag = near_miss(dealt, edit rng)
      ground = dealt.left_out_of(bag)
      if ground.size > 5 { continue }
      is_found = finds(bag, ground)
      expect is_found == model.can_be_finished(bag, ground)
      if is_found { can += 1 } else { cannot += 1 }
    }
  }

  expect can > 100 and cannot > 100
}

test "with more on the ground, a real try can still answer either way" {
  // Eggs on the floor need two empty cells over them. Pack 26 can spare three, and pack 33 only
  // one.
  bag = bag_of(7, 6, [piece(:eggs_lying, 2, 5)])
  expect finds(bag, Quest(26).deal.left_out_of(bag))
  expect not finds(bag, Quest(33).deal.left_out_of(bag))
}

test "part of a solution is never called impossible, however much is on the ground" {
  set_time_limit(120s)
  var beyond_five = 0
  for number in 1..=quests.last_number {
    dealt = Quest(number).deal
    var bag = dealt.solution, things = dealt.items(), rng = random.new(number)
    rng.shuffle(edit things)
    for item in things {
      // This takes things from under others too, so long as nothing falls.
      if not dealt.finishes(bag.without(item)) { continue }
      bag = bag.without(item)
      ground = dealt.left_out_of(bag)
      finding = finish(bag.room, bag.pieces, ground)
      expect finding is :found(_) or (finding == :gave_up and ground.size > 5)
      if ground.size > 5 { beyond_five += 1 }
    }
  }

  expect beyond_five > 200
}

test "contents can leave alone, and count as a thing when they go with their holder" {
  // The ingot in the boot is too much for the bottle.
  bag = bag_of(3, 4, [piece(:bottle_lying, 0, 3), piece(:boot_open, 0, 0, inside: :ingot)])
  expect choices_among(bag.pieces).map(it => it.size).sorted() == [0, 1, 1, 2, 2, 3]
  expect choices_among(bag.pieces).has([:ingot]) and not choices_among(bag.pieces).has([:boot])
  expect clear_way(bag.room, bag.pieces, [])?.leaving.size == 1
}

test "what's taken out is enough, and no fewer would do, by trying everything" {
  set_time_limit(120s)
  var counts = Set<Int>()
  for number in 1..=60 {
    quest = Quest(number)
    var rng = random.new(number)
    for bag in [quest.start] + List.filled_by(5, _ => near_miss(quest.deal, edit rng)) {
      (things, ground) = (quest.deal.items(), quest.deal.left_out_of(bag))
      if ground.size > 5 or finds(bag, ground) { continue }
      leaving = clear_way(bag.room, bag.pieces, ground)?.leaving else bag.items()
      var cleared = bag
      for item in leaving { cleared = cleared.without(item) }
      expect quest.deal.left_out_of(cleared).size == ground.size + leaving.size
      expect finds(cleared, quest.deal.left_out_of(cleared))
      for fewer in 1..min(leaving.size, 6 - ground.size) {
        expect not model.can_be_cleared(bag, things, bag.items(), fewer)
      }

      _ = counts.add(leaving.size)
    }
  }

  expect [1, 2, 3, 4].all(count => counts.has(count))
}
