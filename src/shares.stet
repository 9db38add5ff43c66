// Shares a cost out to the cent. Decimal's own split_by_weights has the same rule, but only takes
// weights that fit in an Int.
import big { Integer }
import ./measure { Cost, Money }

part proofs/shares

// How far a share is below its exact proportion, in cents times the sum of the weights.
spec fn shortfall(shares: [Cost], cost: Cost, weights: [Int], at: Int) -> Int {
  if 0 <= at < min(shares.size, weights.size) {
    cost.units * weights[at] - shares[at].units * weights.sum()
  } else {
    0
  }
}

// The shares add up to the cost, and none is a whole cent from its exact proportion.
pub spec fn are_fair(shares: [Cost], cost: Cost, weights: [Int]) -> Bool {
  shares.size == weights.size
    and shares.sum(share => share.units) == cost.units
    and every at in 0..shares.size {
      if weights[at] == 0 {
        shares[at] == 0
      } else {
        -weights.sum() < shortfall(shares, cost, weights, at) < weights.sum()
      }
    }
}

// A share that's rounded up would have lost more by rounding down than any that isn't, or as much
// and is earlier.
pub spec fn favor_largest_losses(shares: [Cost], cost: Cost, weights: [Int]) -> Bool {
  every up in 0..shares.size {
    every down in 0..shares.size {
      if shortfall(shares, cost, weights, up) < 0 <= shortfall(shares, cost, weights, down) {
        spared = shortfall(shares, cost, weights, up) + weights.sum()
        lost = shortfall(shares, cost, weights, down)
        spared > lost or (spared == lost and up < down)
      }
    }
  }
}

pub spec fn values(weights: [Integer]) -> [Int] { weights.map(weight => weight.value()) }

// Returns a share for each weight. Weights can't be negative, and if all are 0 so must the cost be.
pub fn split(cost: Cost, weights: [Integer]) -> List<Cost> {
  require every weight in weights { not weight.negative }
  claim are_fair(result, cost, values(weights))
  claim favor_largest_losses(result, cost, values(weights))

  if cost == 0 { return List.filled(weights.size, Cost(0)) }
  (floors, losses) = round_down(cost, weights)
  order = largest_first(losses)
  left_over = cost.units - floors.sum(share => share.units)
  shares = with_a_cent_more(floors, order[..left_over])
  proof largest_losses_are_fair(
    shares,
    cost,
    values(weights),
    floors,
    values(losses),
    order,
    left_over,
  )
  shares
}

// Returns each share rounded down to a cent, and what it lost by that.
fn round_down(cost: Cost, weights: [Integer]) -> (List<Cost>, List<Integer>) {
  require weights.size >= 1, every weight in weights { not weight.negative }
  claim are_rounded_down(result.0, values(result.1), cost, values(weights))

  var whole = Integer.from_int(0)
  for at, weight in weights {
    invariant whole.value() == values(weights[..at]).sum() and whole.value() >= 0

    whole = whole.add(weight)
  }

  var floors = List<Cost>(), losses = List<Integer>()
  for at, weight in weights {
    invariant floors.size == at and losses.size == at
    invariant every i in 0..at {
      is_rounded_down(floors[i], losses[i].value(), cost, weights[i].value(), whole.value())
    }

    exact = weight.mul_int(cost.units).div_rem_floor(whole) else panic("a cost is for something")
    floors.push(Money.units(exact.quotient.to_int() else panic("a share is at most the cost")))
    losses.push(exact.remainder)
  }

  (floors, losses)
}

// Returns the losses' positions. The sort is stable, so the earlier one wins a tie.
fn largest_first(losses: [Integer]) -> List<Int> {
  claim is_largest_first(result, values(losses))

  var order = List.filled_by(losses.size, at => at)
  order.sort_with((a, b) => losses[a].compare(losses[b]) > 0)
  order
}

fn with_a_cent_more(floors: [Cost], chosen: [Int]) -> List<Cost> {
  claim have_a_cent_more(result, floors, chosen)

  var shares = copy floors
  for at in chosen { shares[at] += 0.01 }

  shares
}
