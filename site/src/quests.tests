import ./hands { Hand }
import ./loads { Loads }
import ./pieces { Piece }

test "every pack starts without its crown, and hints can bring it all home" {
  set_time_limit(120s)
  for number in 1..=last_number {
    quest = Quest(number)
    wanted = quest.deal.items()
    var bag = quest.start
    expect bag.room == quest.deal.solution.room and bag.room == room(number)
    expect not bag.has(:crown) and bag.items().all(item => wanted.has(item))

    for _ in wanted { bag = quest.deal.hint(bag)?.bag else bag }
    expect wanted.all(item => bag.has(item)) and Loads(bag).crushed().is_empty()
  }
}

// Shapes, turns and drops the piece as a player would, and then drops its contents onto it.
fn packed_by_hand(wanted: Piece, bag: Bag) -> Bag? {
  var piece = Piece { form: wanted.form }
  for _ in 0..wanted.turns { piece = piece.turned() }
  placed = try Hand { piece, aim: hands.middle(wanted) }.dropped_into(bag)

  inside = wanted.inside else return placed
  cell = wanted.hollow()[0]
  aim = hands.Point { x: F64(cell.x) + 0.5, y: F64(cell.y) + 0.5 }
  Hand { piece: Piece { form: inside.usual_form() }, aim }.dropped_into(placed)
}

test "every pack's solution can be built by hand" {
  set_time_limit(120s)
  for number in 1..=last_number {
    solution = Quest(number).deal.solution
    var bag = Bag(solution.room)
    for piece in loads.bottom_up(solution) { bag = packed_by_hand(piece, bag) else bag }
    expect Set.of(bag.pieces) == Set.of(solution.pieces)
  }
}

// People share packs by number, so this notices a change to the items or the dealer that redeals
// them.
test "a number always means the same pack" {
  expect Quest(5).deal.items() == [:crown, :flail, :books, :ingot, :sock, :toadstool]
}

test "every pack has a title of its own" {
  expect Set.of(List.filled_by(last_number, i => title(i + 1))).size == last_number
}
