import random
import ./fixtures { bag_of, muddled, piece }
import ./quests { Number, Quest }

test "an arrangement isn't a deal if it lacks the crown or crushes something" {
  expect Deal.solved_by(bag_of(3, 3, [piece(:bread_whole, 0, 2)])) is none
  expect Deal.solved_by(bag_of(3, 3, [piece(:bread_whole, 0, 2), piece(:crown_whole, 0, 0)]))
    is none
}

test "a hint starts at the bottom, and takes out what's in the way" {
  solution = bag_of(3, 3, [piece(:crown_whole, 0, 1), piece(:bread_whole, 0, 0)])
  dealt = Deal.solved_by(solution) else panic("the crown bears the bread")
  hint = dealt.hint(bag_of(3, 3, [piece(:bread_whole, 0, 2)])) else panic("it isn't solved")
  expect hint.bag.pieces == [piece(:crown_whole, 0, 1)]

  upside_down = bag_of(3, 3, [piece(:crown_whole, 0, 1, turns: 2)])
  expect dealt.hint(upside_down)?.piece == piece(:bread_whole, 0, 0)
}

test "a hint leaves in the bag what only lay on top of something in the way" {
  solution = bag_of(3, 4, [
    piece(:gold_lined_up, 0, 3), piece(:crown_whole, 0, 1), piece(:bread_whole, 0, 0),
  ])
  dealt = Deal.solved_by(solution) else panic("the crown bears the bread")
  hint = dealt.hint(bag_of(3, 4, [piece(:bread_whole, 0, 3), piece(:crown_whole, 0, 1)]))
  expect hint?.bag.piece_of(:crown) == piece(:crown_whole, 0, 1)
  expect hint?.bag.has(:bread) == false
}

// A boot and a pot stand under the crown, with these things in them.
fn with_hollows(in_boot: Item?, in_pot: Item?) -> Bag {
  bag_of(5, 4, [
    piece(:boot_open, 0, 1, inside: in_boot),
    piece(:pot_handle_out, 2, 2, inside: in_pot),
    piece(:crown_whole, 2, 0),
  ])
}

test "hints sort out two things that are in each other's hollows" {
  dealt = Deal.solved_by(with_hollows(:bottle, :eggs)) else panic("the pot bears the crown")
  first = dealt.hint(with_hollows(:eggs, :bottle)) else panic("it isn't the solution")
  expect first.bag.holder_of(:eggs)?.item() == :pot and not first.bag.has(:bottle)
  second = dealt.hint(first.bag) else panic("the bottle is on the ground")
  expect Set.of(second.bag.pieces) == Set.of(dealt.solution.pieces)
}

test "a hint empties a hollow that the solution leaves empty" {
  dealt = Deal.solved_by(with_hollows(:bottle, none)) else panic("the pot bears the crown")
  hint = dealt.hint(with_hollows(none, :bottle)) else panic("it isn't the solution")
  expect hint.bag.piece_of(:pot) == piece(:pot_handle_out, 2, 2) and not hint.bag.has(:bottle)
  expect_hints_to_win(dealt, hint.bag)
}

// No piece takes two hints, none moves once a hint has placed it, and at the end all is intact.
fn expect_hints_to_win(dealt: Deal, from: Bag) {
  var bag = from, placed = List<Piece>()
  while dealt.hint(bag) is some(hint) {
    expect not placed.has(hint.piece) and dealt.solution.pieces.has(hint.piece)
    placed.push(hint.piece)
    bag = hint.bag
    expect placed.all(it => bag.pieces.has(it))
  }

  expect Set.of(bag.items()) == Set.of(dealt.items()) and Loads(bag).crushed().is_empty()
}

test "hints win from a bag that a player has made" (number: Number, seed: Int) {
  quest = Quest(number)
  var rng = random.new(seed)
  for bag in [Bag(quest.start.room), quest.start, quest.deal.solution] {
    expect_hints_to_win(quest.deal, muddled(quest.deal, bag, rng.below(80), edit rng))
  }
}

// The solution with one small thing put in one hollow, in every way that it can be.
fn with_stray_contents(dealt: Deal) -> List<Bag> {
  dealt.solution.pieces.flat_map(holder => {
    strays = dealt.items().filter(item => holder.form.can_hold(item) and holder.inside != item)
    strays.map(
      item => dealt.solution.placing(Piece { ..holder, inside: item })
        else panic("the holder stays where it is")
    )
  })
}

test "hints win every pack from a muddle, and from each wrong thing in each hollow" {
  set_time_limit(120s)
  var strays = 0
  for number in 1..=quests.last_number {
    quest = Quest(number)
    var rng = random.new(number)
    expect_hints_to_win(quest.deal, muddled(quest.deal, quest.start, 40, edit rng))
    for bag in with_stray_contents(quest.deal) {
      expect_hints_to_win(quest.deal, bag)
      strays += 1
    }
  }

  expect strays > quests.last_number
}
