import ./fixtures { bag_of, piece }

type Move = pack | hint | check | start_over | undo | redo | link | hinted_link

// The eggs' column stands for the packing, so that each move makes a new one.
fn packing(number: Int) -> Bag { bag_of(number + 2, 1, [piece(:eggs_lying, number, 0)]) }

// `is_helped` follows how the packing was made, and knows nothing of the rule for counting hints.
data Visit { packing: Int, is_helped: Bool, cleared_hint: Bool = false }

// A plain model, which is a list of visits and a place in it.
fn check_against_model(moves: [Move]) {
  var timeline = Timeline(packing(0))
  var visits: List<Visit> = [Visit { packing: 0, is_helped: false }], at = 0, counts_hint = false

  // Whether a link has been opened since the last move, so that the first visit is the player's
  // own.
  var is_after_link = false
  for index, move in moves {
    var next: Visit? = none
    if move is :pack | :hint | :start_over { is_after_link = false }
    match move {
      :pack => {
        timeline.move_to(packing(index + 1))
        next = Visit { packing: index + 1, is_helped: visits[at].is_helped }
      }
      :hint => {
        timeline.count_hint()
        timeline.move_to(packing(index + 1))
        next = Visit { packing: index + 1, is_helped: true }
        counts_hint = true
      }
      :check => {
        timeline.count_hint()
        visits[at].is_helped = true
        counts_hint = true
      }
      :link | :hinted_link => {
        is_helped = move == :hinted_link
        timeline.take_up(packing(index + 1), is_helped)

        // A link opens a new page, which has no other steps.
        own = visits[if is_after_link { 0 } else { at }]
        (visits, at, is_after_link) = ([own], 0, true)
        next = Visit { packing: index + 1, is_helped }
        if is_helped { counts_hint = true }
      }
      :start_over => {
        timeline.start_over(packing(0))
        next = Visit { packing: 0, is_helped: false, cleared_hint: counts_hint }
        counts_hint = false
      }
      :undo => if timeline.undo() {
        if visits[at].cleared_hint { counts_hint = true }
        at -= 1
      }
      :redo => if timeline.redo() { at += 1 }
    }

    if next is some(visit) {
      visits.truncate(at + 1)
      visits.push(visit)
      at += 1
    }

    expect timeline.bag == packing(visits[at].packing) and timeline.had_hint == counts_hint
    expect (timeline.can_undo(), timeline.can_redo()) == (at > 0, at < visits.size - 1)

    expect timeline.own_packing() == packing(visits[if is_after_link { 0 } else { at }].packing)

    // A packing that Check or Hint helped to make is never in line for three stars.
    expect timeline.had_hint or not visits[at].is_helped
  }
}

test "every run of seven moves agrees with a plain list, and never sheds a hint" {
  set_time_limit(120s)
  kinds = Move.all.size
  for run in 0..kinds.pow(7) {
    check_against_model(List.filled_by(7, i => Move.all[run / kinds.pow(i) % kinds]))
  }
}

test "so does a longer run" (moves: List<Move>) { check_against_model(moves) }
