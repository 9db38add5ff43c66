// Why giving the cents left over to the largest losses is fair. None of this is compiled.
part of shares

spec fn is_rounded_down(floor: Cost, loss: Int, cost: Cost, weight: Int, whole: Int) -> Bool {
  floor.units * whole + loss == cost.units * weight and 0 <= loss < whole
}

spec fn are_rounded_down(floors: [Cost], losses: [Int], cost: Cost, weights: [Int]) -> Bool {
  floors.size == weights.size and losses.size == weights.size and every at in 0..weights.size {
    is_rounded_down(floors[at], losses[at], cost, weights[at], weights.sum())
  }
}

spec fn is_largest_first(order: [Int], losses: [Int]) -> Bool {
  is_permutation(order, range_list(0, losses.size))
    and order.size == losses.size
    and (every at in order { 0 <= at < losses.size })
    and every later in 0..order.size {
      every earlier in 0..later {
        losses[order[earlier]] > losses[order[later]]
          or (losses[order[earlier]] == losses[order[later]] and order[earlier] < order[later])
      }
    }
}

spec fn have_a_cent_more(shares: [Cost], floors: [Cost], chosen: [Int]) -> Bool {
  shares.size == floors.size
    and shares.sum(share => share.units) == floors.sum(share => share.units) + chosen.size
    and every at in 0..floors.size { shares[at].units == floors[at].units + chosen.count_of(at) }
}

proof fn losses_add_up(floors: [Cost], losses: [Int], cost: Cost, weights: [Int], whole: Int) {
  require floors.size == weights.size, losses.size == weights.size
  require every at in 0..weights.size {
    is_rounded_down(floors[at], losses[at], cost, weights[at], whole)
  }

  claim floors.sum(share => share.units) * whole + losses.sum() == cost.units * weights.sum()

  if weights.size > 0 {
    spec last = weights.size - 1
    losses_add_up(floors[..last], losses[..last], cost, weights[..last], whole)
  }
}

// Each loss is under a cent, so more shares lost something than there are cents left over.
proof fn chosen_lost_something(order: [Int], losses: [Int], whole: Int, left_over: Int, rank: Int) {
  require is_largest_first(order, losses), every loss in losses { 0 <= loss < whole }
  require losses.sum() == left_over * whole, 0 <= rank < left_over <= order.size
  claim losses[order[rank]] > 0

  if losses[order[rank]] == 0 {
    sum_bounds(order[..rank], at => losses.get(at) else 0, 0, whole)
  }
}

proof fn is_chosen_once(order: [Int], losses: [Int], left_over: Int, at: Int) {
  require is_largest_first(order, losses), 0 <= left_over <= order.size, 0 <= at < losses.size
  claim order.find(at) is some(rank)
    and order[rank] == at
    and order[..left_over].count_of(at) == if rank < left_over { 1 } else { 0 }

  permutation_count_of(order, range_list(0, losses.size), at)
  prove order.count_of(at) == 1
  prove order[..left_over].count_of(at) + order[left_over..].count_of(at) == 1
}

proof fn largest_losses_are_fair(
  shares: [Cost],
  cost: Cost,
  weights: [Int],
  floors: [Cost],
  losses: [Int],
  order: [Int],
  left_over: Int,
) {
  require are_rounded_down(floors, losses, cost, weights), is_largest_first(order, losses)
  require left_over == cost.units - floors.sum(share => share.units), 0 <= left_over <= order.size
  require have_a_cent_more(shares, floors, order[..left_over])
  claim are_fair(shares, cost, weights) and favor_largest_losses(shares, cost, weights)

  spec whole = weights.sum()
  losses_add_up(floors, losses, cost, weights, whole)
  prove every at in 0..shares.size {
    order.find(at) is some(rank)
      and order[rank] == at
      and if rank < left_over {
        losses[at] > 0 and shortfall(shares, cost, weights, at) == losses[at] - whole
      } else {
        shortfall(shares, cost, weights, at) == losses[at]
      }
  } by {
    is_chosen_once(order, losses, left_over, at)
    if order.find(at) is some(rank) and rank < left_over {
      chosen_lost_something(order, losses, whole, left_over, rank)
    }
  }
}
