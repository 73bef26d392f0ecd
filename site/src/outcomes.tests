import ./fixtures { bag_of, piece }
import ./pieces { Piece }

fn ending_with(pieces: [Piece], had_hint: Bool) -> Ending {
  ending(after_walk([:crown, :ingot, :eggs], bag_of(5, 4, pieces)), had_hint)
}

test "each ending has a bag that leads to it, and a hint only matters to a perfect one" {
  had_hint = each(false, true)
  (crown, eggs) = (piece(:crown_whole, 0, 2), piece(:eggs_lying, 3, 0))
  (ingot_on_crown, ingot) = (piece(:ingot_lying, 0, 0), piece(:ingot_lying, 3, 0))
  expect ending_with([], had_hint) == :crownless
  expect ending_with([ingot, eggs], had_hint) == :crownless
  expect ending_with([crown, ingot_on_crown, eggs], had_hint) == :dented
  expect ending_with([crown, ingot], had_hint) == :costly
  expect ending_with([crown, eggs, ingot], had_hint) == :costly
  expect ending_with([crown, ingot, eggs], had_hint) == if had_hint { :helped } else { :flawless }
}

expect ending([], false) == :crownless
