// Lemmas that say that counting in smaller parts multiplies every total alike.
part of flow

proof fn scaling_shares(
  target: Int,
  bodies: [Body],
  before: [Int],
  after: [Int],
  factor: Int,
  count: Int,
) {
  require 0 <= count <= bodies.size and count <= before.size and count <= after.size
  require every i in 0..count { after[i] == before[i] * factor }
  claim passed_to(target, bodies, after, count) == passed_to(target, bodies, before, count) * factor

  if count > 0 {
    scaling_shares(target, bodies, before, after, factor, count - 1)
  }
}

proof fn scaling_tail(amounts: [Int], factor: Int, from: Int) {
  require 0 <= from <= amounts.size
  claim amounts.map(amount => amount * factor)[from..].sum() == amounts[from..].sum() * factor

  if from < amounts.size { scaling_tail(amounts, factor, from + 1) }
}
