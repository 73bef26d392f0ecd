import ./hints { expect_hints_to_win }

test "a dealt pack fills its bag, and hints alone solve it from a hasty start" (seed: Int) {
  var rng = random.new(seed)
  dealt = deal(Recipe { room: Room { width: 5, height: 4 }, spare: 2 }, edit rng)
  expect dealt.items().sum(item => item.size) >= 18

  bag = pack_hastily(dealt, edit rng)
  expect not bag.has(:crown) and bag.items().all(item => dealt.items().has(item))
  _ = expect_hints_to_win(dealt, bag)
}
