// The code in a link, which carries what the browser saves of a pack: its packing, its hint, and
// the solution that hints are following.
//
// It's these bytes, in hex: 1 if a hint counts and otherwise 0, how many pieces are packed, how
// many are in the plan, three bytes for each of those pieces, and a CRC-32 of all that. Links that
// have been sent can't be changed, so the forms and the items have to keep their order.
import codec
import crc
import ./bags { Bag }
import ./deals { Deal }
import ./items { Form, Item }
import ./pieces { Piece }
import ./progress { Attempt }
import ./quests { Quest }
import ./shapes { Cell }

const header_size = 3
const piece_size = 3
const checksum_size = 4

// A piece's row and column share a byte.
const max_side = 16

pub data Shared { bag: Bag, had_hint: Bool, plan: Deal }

pub fn code_for(attempt: Attempt) -> Text {
  var bytes: List<u8> = [
    if attempt.had_hint { 1 } else { 0 },
    u8(attempt.pieces.size),
    u8(attempt.plan.size),
  ]

  for piece in attempt.pieces + attempt.plan { bytes.extend(bytes_of(piece)) }
  bytes.put_be32(crc.crc32(0, bytes))
  codec.hex(bytes)
}

// Returns none if the link is damaged.
pub fn read(code: Str, quest: Quest) -> Shared? {
  attempt = try attempt_in(code)
  bag = try attempt.bag_for(quest)

  // No player could leave a thing in the air, or turn one of two cells without changing its form.
  if bag.pieces != attempt.pieces { return none }
  if bag.pieces.any(piece => piece.item().is_small() and piece.turns != 0) { return none }
  Shared { bag, had_hint: attempt.had_hint, plan: attempt.plan_for(quest) }
}

fn attempt_in(code: Str) -> Attempt? {
  bytes = try codec.from_hex(code)
  [hint, packed, planned, ..] = bytes else return none
  count = Int(packed) + Int(planned)
  end = header_size + count * piece_size
  if hint > 1 or bytes.size != end + checksum_size { return none }
  if bytes.be32(end) != crc.crc32(0, bytes[..end]) { return none }

  var found = List<Piece>()
  for index in 0..count {
    at = header_size + index * piece_size
    found.push(try piece_from(bytes[at], bytes[at + 1], bytes[at + 2]))
  }

  Attempt { pieces: found[..packed], had_hint: hint == 1, plan: found[packed..] }
}

fn bytes_of(piece: Piece) -> [u8; 3] {
  require 0 <= piece.at.x < max_side and 0 <= piece.at.y < max_side

  contents = if piece.inside is some(item) { Int(item) + 1 } else { 0 }
  [u8(Int(piece.form) * 4 + piece.turns), u8(piece.at.y * max_side + piece.at.x), u8(contents)]
}

fn piece_from(pose: Int, place: Int, contents: Int) -> Piece? {
  Piece {
    form: try Form.all.get(pose / 4),
    turns: pose % 4,
    at: Cell { x: place % max_side, y: place / max_side },
    inside: if contents == 0 { none } else { try Item.all.get(contents - 1) },
  }
}
