import random
import ./fixtures { muddled, piece }
import ./hints
import ./loads { Loads }

fn code_of(pieces: [Piece]) -> Text { code_for(Attempt { pieces, had_hint: false }) }

// The code for any bytes, with the right checksum, as someone who knew the format would edit it.
fn signed(take bytes: List<u8>) -> Text {
  bytes.put_be32(crc.crc32(0, bytes))
  codec.hex(bytes)
}

// The muddle may turn a thing of two cells as no player can, so those are taken out.
fn played(quest: Quest, edit rng: random.Rng) -> Bag {
  var bag = muddled(quest.deal, quest.start, 60, edit rng)
  for odd in bag.pieces.filter(it => it.item().is_small() and it.turns != 0) {
    bag = bag.without(odd.item())
  }

  bag
}

test "a link that has been sent keeps its meaning" {
  pieces: List<Piece> = [
    piece(:boot_open, 0, 1, inside: :bottle),
    piece(:rope_coiled, 1, 2, turns: 2),
  ]
  code = "0102004010121e2100bcd89ef3"
  expect code_for(Attempt { pieces, had_hint: true }) == code
  expect read(code, Quest(3))?.bag.pieces == some(pieces)
}

test "every pack's bags come back exactly, with their hint and plan, in 245 characters" {
  set_time_limit(120s)
  var rng = random.new(1)
  for number in 1..=quests.last_number {
    quest = Quest(number)
    for bag in [Bag(quest.start.room), quest.start, quest.deal.solution, played(quest, edit rng)] {
      had_hint = rng.below(2) == 0
      code = code_for(Attempt { pieces: bag.pieces, had_hint, plan: quest.deal.solution.pieces })
      expect read(code, quest) == Shared { bag, had_hint, plan: quest.deal }
    }

    // No code is longer than one with every thing packed and planned, each by itself.
    longest = quest.deal.items().map(item => Piece { form: item.usual_form() })
    expect code_for(Attempt { pieces: longest, had_hint: true, plan: longest }).size <= 245
  }
}

test "a code is damaged if it's cut short, added to, or has any one character wrong" {
  quest = Quest(each(1, 3, 33))
  pieces: List<Piece> = each([], quest.deal.solution.pieces)
  code = code_for(Attempt { pieces, had_hint: true, plan: each([], quest.deal.solution.pieces) })
  expect read(code, quest) is not none
  for extra in ["0", "00", " ", "é", code] { expect read(code + extra, quest) is none }
  for at in 0..code.size {
    expect read(code[..at], quest) is none
    for wrong in "0123456789abcdefg".bytes {
      if wrong == code[at] { continue }
      expect read("{code[..at]}{Char(wrong)}{code[at + 1..]}", quest) is none
    }
  }
}

test "a code is damaged unless it's a packing of the pack's things" {
  boot = piece(:boot_open, 0, 1)
  expect read(code_of([boot, piece(:bottle_lying, 2, 3)]), Quest(3)) is not none
  pieces: List<Piece> = each(
    [boot, piece(:bottle_lying, 0, 3)],                                      // It overlaps.
    [boot, piece(:bottle_lying, 3, 3)],                                      // It pokes out.
    [boot, piece(:bottle_lying, 2, 2)],                                      // It's in the air.
    [boot, piece(:bottle_lying, 2, 3, turns: 2)],                            // It's upside down.
    [boot, piece(:eggs_lying, 2, 3)],                                        // They weren't dealt.
    [piece(:boot_open, 0, 1, inside: :eggs)],                                // Nor were these.
    [piece(:boot_open, 0, 1, inside: :bottle), piece(:bottle_lying, 2, 3)],  // It's there twice.
    [piece(:boot_open, 0, 1, inside: :crown)],                               // It's too large.
    [piece(:boot_folded, 0, 2, inside: :bottle)],                            // There's no hollow.
  )
  expect read(code_of(pieces), Quest(3)) is none
}

test "a code is damaged if a byte stands for nothing" {
  expect read(signed([0, 1, 0, 64, 16, 0]), Quest(3)) is not none
  bytes: List<u8> = each([2, 1, 0, 64, 16, 0], [0, 1, 0, 192, 16, 0], [0, 1, 0, 64, 16, 22])
  expect read(signed(bytes), Quest(3)) is none
}

test "random text is damaged" (text: Text) { expect read(text, Quest(3)) is none }

test "whatever a clever edit gets through can be weighed, and hints win from it" {
  set_time_limit(120s)
  var rng = random.new(1), accepted = 0
  for number in 1..=40 {
    quest = Quest(number)
    pieces = played(quest, edit rng).pieces
    code = code_for(Attempt { pieces, had_hint: false, plan: quest.deal.solution.pieces })
    for _ in 0..20 {
      var bytes = codec.from_hex(code) else panic("it's hex")
      bytes.truncate(bytes.size - checksum_size)
      bytes[rng.below(bytes.size)] ^= u8(1 << rng.below(8))
      shared = read(signed(bytes), quest) else continue
      accepted += 1
      var bag = shared.bag, plan = shared.plan
      _ = Loads(bag).crushed()
      while hints.next(bag, plan) is some(hint) { (bag, plan) = (hint.bag, hint.plan) }
      expect bag.items().size == quest.deal.items().size and Loads(bag).crushed().is_empty()
    }
  }

  expect accepted > 100
}
