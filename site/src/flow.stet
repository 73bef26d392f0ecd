// How weight flows down through a pile of bodies, whatever their shapes.
part proofs/flow

// A body has a foot for each cell of it that rests on something. A foot is the index of the body
// under it, and the index after the last body's stands for the floor.
pub data Body { weight: Int, feet: List<Int> }

// Amounts are counted in parts of a pound, which are small enough that nothing is ever rounded.
// `loads` has what reaches each body from above, and then what reaches the floor. `shares` has what
// each body passes down through one of its feet.
pub data Flow { parts_per_pound: Int, loads: List<Int>, shares: List<Int> }

// Whether each body has something to stand on, and stands only on later bodies or the floor.
pub fn is_top_down(bodies: [Body]) -> Bool {
  for index, body in bodies {
    if body.feet.is_empty() or not body.feet.all(foot => index < foot <= bodies.size) {
      return false
    }
  }

  true
}

// What the first `count` bodies pass to the target, through all their feet that stand on it.
pub spec fn passed_to(target: Int, bodies: [Body], shares: [Int], count: Int) -> Int {
  if count <= 0 or count > bodies.size or count > shares.size { return 0 }
  feet_on_target = bodies[count - 1].feet.count(foot => foot == target)
  passed_to(target, bodies, shares, count - 1) + shares[count - 1] * feet_on_target
}

// A body's feet share its weight and its load evenly.
pub spec fn is_balanced(body: Body, share: Int, load: Int, parts_per_pound: Int) -> Bool {
  share * body.feet.size == body.weight * parts_per_pound + load
}

pub fn pass_down(bodies: [Body]) -> Flow {
  require is_top_down(bodies)
  claim result.parts_per_pound >= 1
  claim result.loads.size == bodies.size + 1 and result.shares.size == bodies.size
  claim every i in 0..bodies.size {
    is_balanced(bodies[i], result.shares[i], result.loads[i], result.parts_per_pound)
  }

  // A load comes from the feet that stand on it, and from nowhere else.
  claim every i in 0..=bodies.size {
    result.loads[i] == passed_to(i, bodies, result.shares, bodies.size)
  }

  // Nothing is pushed upward.
  claim if every body in bodies { body.weight >= 0 } {
    every load in result.loads { load >= 0 }
  }

  // No weight is lost or invented on the way down.
  claim result.loads[bodies.size] == bodies.sum(body => body.weight) * result.parts_per_pound

  var parts_per_pound = 1, loads = List.filled(bodies.size + 1, 0), shares = List<Int>()
  for index, body in bodies {
    invariant parts_per_pound >= 1 and loads.size == bodies.size + 1 and shares.size == index
    invariant every i in 0..index { is_balanced(bodies[i], shares[i], loads[i], parts_per_pound) }

    // Loads only grow from nothing.
    invariant if every it in bodies { it.weight >= 0 } {
      every load in loads { load >= 0 }
    }

    // Each load is what the bodies so far have passed to it.
    invariant every i in 0..=bodies.size { loads[i] == passed_to(i, bodies, shares, index) }

    // All their weight now rests on later bodies, or on the floor.
    invariant loads[index..].sum() == bodies[..index].sum(it => it.weight) * parts_per_pound

    // To divide this among the feet, we keep the number and make the parts that much smaller.
    share = body.weight * parts_per_pound + loads[index]
    factor = body.feet.size
    spec earlier_shares = shares
    spec further_down = loads[index + 1..].sum()
    spec weight_so_far = bodies[..index + 1].sum(it => it.weight)

    // This body's share and the loads further down make up all the weight so far.
    prove further_down + share == weight_so_far * parts_per_pound
    proof scaling_tail(loads, factor, index + 1)
    parts_per_pound *= factor
    loads = scaled(loads, factor)
    shares = scaled(shares, factor)
    shares.push(share)
    prove every i in 0..=bodies.size {
      passed_to(i, bodies, shares, index) == passed_to(i, bodies, earlier_shares, index) * factor
    } by {
      scaling_shares(i, bodies, earlier_shares, shares, factor, index)
    }

    press(edit loads, body.feet, share, index)
    prove loads[index + 1..].sum() == further_down * factor + share * factor

    // They still do, now that the share is pressed onto them.
    prove loads[index + 1..].sum() == weight_so_far * parts_per_pound
  }

  Flow { parts_per_pound, loads, shares }
}

fn scaled(amounts: [Int], factor: Int) -> List<Int> { amounts.map(amount => amount * factor) }

// Adds a share to the load under each foot of the body at `index`.
fn press(edit loads: List<Int>, feet: [Int], share: Int, index: Int) {
  proved require 0 <= index < loads.size and feet.all(foot => index < foot < loads.size)
  claim loads.size == old loads.size
  claim every i in 0..loads.size {
    loads[i] == (old loads)[i] + share * feet.count(foot => foot == i)
  }

  claim every i in 0..=index { loads[i] == (old loads)[i] }
  claim loads[index + 1..].sum() == (old loads)[index + 1..].sum() + share * feet.size

  for foot in feet { loads[foot] += share }
}
