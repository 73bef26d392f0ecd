import ./fixtures { bag_of, piece }

test "an arrangement isn't a deal if it lacks the crown or crushes something" {
  expect Deal.solved_by(bag_of(3, 3, [piece(:bread_whole, 0, 2)])) is none
  expect Deal.solved_by(bag_of(3, 3, [piece(:bread_whole, 0, 2), piece(:crown_whole, 0, 0)]))
    is none
}

test "pieces are another solution only if they're all of the pack's things, and nothing is crushed" {
  (crown, gold) = (piece(:crown_whole, 0, 1), piece(:gold_lined_up, 0, 3))
  dealt = Deal.solved_by(bag_of(4, 4, [gold, crown])) else panic("the gold bears the crown")
  shifted = [gold, piece(:crown_whole, 1, 1)]
  expect dealt.rearranged(shifted)?.solution == bag_of(4, 4, shifted)
  expect dealt.rearranged([crown]) is none
  expect dealt.rearranged([gold, crown, piece(:sock_upright, 3, 2)]) is none
  expect dealt.rearranged([crown, piece(:gold_lined_up, 0, 0)]) is none
}
