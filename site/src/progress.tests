import ./fixtures { piece }
import ./pieces { Piece }
import ./quests { Quest }

test "a saved bag is refused if it overlaps, repeats an item, or has what wasn't dealt" {
  pieces: List<Piece> = each(
    [piece(:boot_open, 0, 1), piece(:bottle_lying, 0, 3)],
    [piece(:boot_open, 0, 1, inside: :bottle), piece(:bottle_lying, 2, 3)],
    [piece(:boot_open, 0, 1, inside: :crown), piece(:bottle_lying, 2, 3)],
    [piece(:boot_open, 0, 1), piece(:eggs_lying, 2, 3)],
    [piece(:boot_open, 0, 1), piece(:bottle_lying, Int.max_value(), 3)],
  )
  expect bag_from(pieces, Quest(3)) is none
}

test "a saved plan is ignored unless it's a solution of its pack" {
  plan: List<Piece> = each([], [piece(:crown_whole, 0, 2)], Quest(1).deal.solution.pieces)
  expect Attempt { pieces: [], had_hint: true, plan }.plan_for(Quest(3)) == Quest(3).deal
}
