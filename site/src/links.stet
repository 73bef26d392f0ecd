// The code in a link, which carries what the browser saves of a pack: its packing, its hint, and
// the solution that hints are following.
//
// It's these bytes, in hex: 1 if a hint counts and otherwise 0, how many pieces are packed, how
// many are in the plan, three bytes for each of those pieces, and a CRC-32 of all that. Links that
// have been sent can't be changed, so the forms and the items have to keep their order.
import codec
import crc
import ./bags { Bag }
import ./deals { Deal }
import ./items { Form, Item }
import ./pieces { Piece }
import ./progress { Attempt }
import ./quests { Quest }
import ./shapes { Cell }

const header_size = 3
const piece_size = 3
const checksum_size = 4

// A piece's row and column share a byte.
const max_side = 16

pub data Shared { bag: Bag, had_hint: Bool, plan: Deal }

// Whether these bytes are the attempt, written as above.
spec fn spells(bytes: [u8], attempt: Attempt) -> Bool {
  all = attempt.pieces + attempt.plan
  end = header_size + all.size * piece_size
  bytes.size == end + checksum_size
    and bytes[0] == (if attempt.had_hint { 1 } else { 0 })
    and bytes[1] == attempt.pieces.size
    and bytes[2] == attempt.plan.size
    and (every index in 0..all.size { has_piece(bytes, index, all[index]) })
    and big_endian(bytes[end..]) == crc.crc32_of(0, bytes[..end])
}

spec fn has_piece(bytes: [u8], index: Int, piece: Piece) -> Bool {
  at = header_size + index * piece_size
  0 <= at <= bytes.size - piece_size
    and piece_from(bytes[at], bytes[at + 1], bytes[at + 2]) == piece
}

pub fn code_for(attempt: Attempt) -> Text {
  claim codec.hex_decoded(result) is some(written) and spells(written, attempt)

  var bytes: List<u8> = [
    if attempt.had_hint { 1 } else { 0 },
    u8(attempt.pieces.size),
    u8(attempt.plan.size),
  ]

  all = attempt.pieces + attempt.plan
  spec header = bytes
  for index, piece in all {
    invariant bytes.size == header_size + index * piece_size and bytes[..header_size] == header
    invariant every done in 0..index { has_piece(bytes, done, all[done]) }

    bytes.extend(bytes_of(piece))
  }

  bytes.put_be32(crc.crc32(0, bytes))
  codec.hex(bytes)
}

// Returns none if the link is damaged.
pub fn read(code: Str, quest: Quest) -> Shared? {
  // However a link has been edited, it only brings this pack's things, in this pack's bag.
  claim if result is some(shared) {
    shared.bag.room == quest.start.room
      and (every item in shared.bag.items() { quest.deal.solution.has(item) })
      and shared.plan.is_same_pack(quest.deal)
  }

  attempt = try attempt_in(code)
  bag = try progress.bag_from(attempt.pieces, quest)

  // No player could leave a thing in the air, or turn one of two cells without changing its form.
  if bag.pieces != attempt.pieces { return none }
  if bag.pieces.any(piece => piece.item().is_small() and piece.turns != 0) { return none }
  Shared { bag, had_hint: attempt.had_hint, plan: attempt.plan_for(quest) }
}

// A link gives back exactly the packing that was shared, and its hint.
pub proof fn is_shared_exactly(quest: Quest, bag: Bag, attempt: Attempt, code: Text) {
  require bag.room == quest.start.room
  require every item in bag.items() { quest.deal.solution.has(item) }
  require every piece in bag.pieces { not piece.item().is_small() or piece.turns == 0 }
  require attempt.pieces == bag.pieces and code_for(attempt) == code
  claim if read(code, quest) returns opened {
    opened is some(shared) and shared.bag == bag and shared.had_hint == attempt.had_hint
  }
}

// No part of a code is taken for a smaller packing.
pub proof fn is_damaged_if_cut_short(quest: Quest, attempt: Attempt, code: Text, part: Text) {
  require code_for(attempt) == code and part.size < code.size and code.starts_with(part)
  claim if read(part, quest) returns opened { opened is none }

  // The part has the whole code's header, which gives the whole code's length.
  if codec.hex_decoded(code) is some(whole) and codec.hex_decoded(part) is some(cut) {
    prove cut.size < whole.size
    prove every i in 0..part.size { part[i] == code[i] }
    prove if cut.size >= header_size { cut[1] == whole[1] and cut[2] == whole[2] }
  }
}

fn attempt_in(code: Str) -> Attempt? {
  claim every attempt: Attempt {
    if codec.hex_decoded(code) is some(written) and spells(written, attempt) { result == attempt }
  }

  // The header says how long the code is.
  claim if result is not none {
    codec.hex_decoded(code) is some(written)
      and written.size >= header_size
      and written.size == header_size + (written[1] + written[2]) * piece_size + checksum_size
  }

  bytes = try codec.from_hex(code)
  [hint, packed, planned, ..] = bytes else return none
  count = Int(packed) + Int(planned)
  end = header_size + count * piece_size
  if hint > 1 or bytes.size != end + checksum_size { return none }
  if bytes.be32(end) != crc.crc32(0, bytes[..end]) { return none }

  var found = List<Piece>()
  for index in 0..count {
    invariant found.size == index
      and (every done in 0..index { has_piece(bytes, done, found[done]) })

    at = header_size + index * piece_size
    found.push(try piece_from(bytes[at], bytes[at + 1], bytes[at + 2]))
  }

  Attempt { pieces: found[..packed], had_hint: hint == 1, plan: found[packed..] }
}

fn bytes_of(piece: Piece) -> [u8; 3] {
  require 0 <= piece.at.x < max_side and 0 <= piece.at.y < max_side
  claim piece_from(result[0], result[1], result[2]) == piece

  contents = if piece.inside is some(item) { Int(item) + 1 } else { 0 }
  [u8(Int(piece.form) * 4 + piece.turns), u8(piece.at.y * max_side + piece.at.x), u8(contents)]
}

fn piece_from(pose: Int, place: Int, contents: Int) -> Piece? {
  Piece {
    form: try Form.all.get(pose / 4),
    turns: pose % 4,
    at: Cell { x: place % max_side, y: place / max_side },
    inside: if contents == 0 { none } else { try Item.all.get(contents - 1) },
  }
}
