import random
import ./fixtures { bag_of, muddled, piece }
import ./loads { Loads }
import ./quests { Number, Quest }

// Takes hints until there are none, and returns how many things they took out. Only the first may
// take anything out. Each of the others adds one thing and moves nothing, and at the end all is
// intact.
pub fn expect_hints_to_win(dealt: Deal, from: Bag) -> Int {
  var bag = from, plan = dealt, taken_out = 0, is_first = true
  while next(bag, plan) is some(hint) {
    match hint.move {
      :add(item) => {
        expect not bag.has(item) and Set.of(hint.bag.items()) == Set.of(bag.items() + [item])
        expect bag.pieces.all(it => hint.bag.piece_of(it.item())?.emptied() == it.emptied())
        expect bag.items().all(it => hint.bag.holder_of(it) == bag.holder_of(it))
      }
      :take_out(items) => {
        expect is_first and not items.is_empty()
        expect items == dealt.items().filter(it => bag.has(it) and not hint.bag.has(it))
        expect hint.bag.items().size == bag.items().size - items.size
        taken_out = items.size

        // Check names the same things, and the plan that it keeps doesn't change them.
        if judge(bag, plan) is :stuck(named) {
          expect named.leaving == items and next(bag, named.plan) == hint
        }
      }
    }

    (bag, plan, is_first) = (hint.bag, hint.plan, false)
    expect judge(bag, plan) is :finishable(_)
  }

  expect Set.of(bag.items()) == Set.of(dealt.items()) and Loads(bag).crushed().is_empty()
  taken_out
}

test "a hint leaves in the bag what only lay on top of something that has to go" {
  solution = bag_of(3, 4, [
    piece(:gold_lined_up, 0, 3), piece(:crown_whole, 0, 1), piece(:bread_whole, 0, 0),
  ])
  dealt = Deal.solved_by(solution) else panic("the crown bears the bread")
  hint = next(bag_of(3, 4, [piece(:bread_whole, 0, 3), piece(:gold_lined_up, 0, 2)]), dealt)
  expect hint?.move == :take_out([:bread])
  expect hint?.bag.pieces == [piece(:gold_lined_up, 0, 3)]
}

// A boot and a pot stand under the crown, with these things in them.
fn with_hollows(in_boot: Item?, in_pot: Item?) -> Bag {
  bag_of(5, 4, [
    piece(:boot_open, 0, 1, inside: in_boot),
    piece(:pot_handle_out, 2, 2, inside: in_pot),
    piece(:crown_whole, 2, 0),
  ])
}

test "a hint keeps contents where the player put them, and not where the dealer did" {
  dealt = Deal.solved_by(with_hollows(:bottle, :eggs)) else panic("the pot bears the crown")
  expect next(with_hollows(:eggs, :bottle), dealt) is none
  hint = next(with_hollows(none, :bottle), dealt) else panic("the eggs are on the ground")
  expect hint.move == :add(:eggs) and hint.bag.holder_of(:bottle)?.item() == :pot
}

test "one hint finishes any packing that's one piece from a win" {
  set_time_limit(120s)
  for number in 1..=60 {
    // A run of hints from the opening bag seldom ends in the dealer's solution.
    quest = Quest(number)
    won = (next(quest.start, quest.deal) else panic("the crown is out")).plan.solution
    for item in won.items() {
      bag = won.without(item)
      if bag.items().size != won.items().size - 1
          or bag.pieces.any(it => it.at != won.piece_of(it.item())?.at) {
        continue
      }

      hint = next(bag, quest.deal) else panic("the {item.noun()} is out")
      expect hint.move == :add(item) and Loads(hint.bag).crushed().is_empty()
    }
  }
}

test "hints win from a bag that a player has made" (number: Number, seed: Int) {
  set_time_limit(120s)
  quest = Quest(number)
  var rng = random.new(seed)
  for bag in [Bag(quest.start.room), quest.start, quest.deal.solution] {
    _ = expect_hints_to_win(quest.deal, muddled(quest.deal, bag, rng.below(80), edit rng))
  }
}

// The solution with one small thing put in one hollow, in every way that it can be.
fn with_stray_contents(dealt: Deal) -> List<Bag> {
  dealt.solution.pieces.flat_map(holder => {
    strays = dealt.items().filter(item => holder.form.can_hold(item) and holder.inside != item)
    strays.map(
      item => dealt.solution.placing(Piece { ..holder, inside: item })
        else panic("the holder stays where it is")
    )
  })
}

test "hints win every pack from a muddle, and from each wrong thing in each hollow" {
  set_time_limit(120s)
  var strays = 0
  for number in 1..=quests.last_number {
    quest = Quest(number)
    var rng = random.new(number)
    _ = expect_hints_to_win(quest.deal, muddled(quest.deal, quest.start, 40, edit rng))
    for bag in with_stray_contents(quest.deal) {
      _ = expect_hints_to_win(quest.deal, bag)
      strays += 1
    }
  }

  expect strays > quests.last_number
}
