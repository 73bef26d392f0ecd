import ./fixtures { bag_of, piece }

test "an arrangement isn't a deal if it lacks the crown or crushes something" {
  expect Deal.solved_by(bag_of(3, 3, [piece(:bread_whole, 0, 2)])) is none
  expect Deal.solved_by(bag_of(3, 3, [piece(:bread_whole, 0, 2), piece(:crown_whole, 0, 0)]))
    is none
}

test "a hint starts at the bottom, and takes out what's in the way" {
  solution = bag_of(3, 3, [piece(:crown_whole, 0, 1), piece(:bread_whole, 0, 0)])
  dealt = Deal.solved_by(solution) else panic("the crown bears the bread")
  hint = dealt.hint(bag_of(3, 3, [piece(:bread_whole, 0, 2)])) else panic("it isn't solved")
  expect hint.bag.pieces == [piece(:crown_whole, 0, 1)]

  upside_down = bag_of(3, 3, [piece(:crown_whole, 0, 1, turns: 2)])
  expect dealt.hint(upside_down)?.piece == piece(:bread_whole, 0, 0)
}
