import test_tabs { open_tab }
import ./fixtures { bag_of, piece }
import ./hints
import ./pieces { Piece }
import ./playing { open_with, tally }
import ./quests { Quest }

test "a saved bag is refused if it overlaps, repeats an item, or has what wasn't dealt" {
  pieces: List<Piece> = each(
    [piece(:boot_open, 0, 1), piece(:bottle_lying, 0, 3)],
    [piece(:boot_open, 0, 1, inside: :bottle), piece(:bottle_lying, 2, 3)],
    [piece(:boot_open, 0, 1, inside: :crown), piece(:bottle_lying, 2, 3)],
    [piece(:boot_open, 0, 1), piece(:eggs_lying, 2, 3)],
    [piece(:boot_open, 0, 1), piece(:bottle_lying, Int.max_value(), 3)],
  )
  expect bag_from(pieces, Quest(3)) is none
}

test "a run of hints goes on through a reload, and in another tab" with test_tabs {
  set_time_limit(120s)

  // After one hint from this bag, a search that knew nothing of that hint would give up.
  (dealt, start) = (Quest(495).deal, bag_of(7, 6, [piece(:lantern_lying, 1, 5)]))
  hint = hints.next(start, dealt) else panic("it isn't solved")
  expect hints.judge(hint.bag, dealt) == :too_early

  first = open_with(495, start.pieces)
  second = open_tab("/?pack=495")
  first.click("Hint")
  if each(false, true) { second.reload() }
  second.click("Hint")
  expect tally(second) == "3 of {dealt.items().size} packed"
}

test "a saved plan is ignored unless it's a solution of its pack" {
  plan: List<Piece> = each([], [piece(:crown_whole, 0, 2)], Quest(1).deal.solution.pieces)
  expect Attempt { pieces: [], had_hint: true, plan }.plan_for(Quest(3)) == Quest(3).deal
}
