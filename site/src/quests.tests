import ./loads { Loads }

test "every pack starts without its crown, and a player's moves can bring it all home" {
  set_time_limit(120s)
  for number in 1..=last_number {
    quest = Quest(number)
    wanted = quest.deal.items()
    var bag = quest.start
    expect bag.room == quest.deal.solution.room and bag.room == room(number)
    expect not bag.has(:crown) and bag.items().all(item => wanted.has(item))

    for _ in wanted { bag = quest.deal.hint(bag)?.bag else bag }
    expect wanted.all(item => bag.has(item)) and Loads(bag).crushed().is_empty()
  }
}

test "every pack has a title of its own" {
  expect Set.of(List.filled_by(last_number, i => title(i + 1))).size == last_number
}
