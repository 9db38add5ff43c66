// What a mix of packs holds and costs, and what money can buy. These are the terms of the claim
// that no mix is cheaper, so they know nothing of how either method works.
//
// Sizes are in ten-thousandths of a unit, and prices in cents.

pub data Pack { size: Int, price: Int } where size >= 1 and price >= 0

// Whether some mix holds `needed` and costs at most `budget`. It has none of the first pack, or it
// has one and another mix for the rest.
pub spec fn can_buy(packs: [Pack], needed: Int, budget: Int) -> Bool {
  decreases (packs.size, max(needed, 0))
  claim if result { budget >= 0 }

  if budget < 0 { return false }
  if needed <= 0 { return true }
  if packs.size == 0 { return false }
  can_buy(packs[1..], needed, budget)
    or can_buy(packs, needed - packs[0].size, budget - packs[0].price)
}

// `counts` says how many there are of each pack. It may leave off the last ones.
pub spec fn mix_size(packs: [Pack], counts: [Size]) -> Int {
  claim result >= 0

  if packs.size == 0 or counts.size == 0 { return 0 }
  counts[0] * packs[0].size + mix_size(packs[1..], counts[1..])
}

pub spec fn mix_price(packs: [Pack], counts: [Size]) -> Int {
  claim result >= 0

  if packs.size == 0 or counts.size == 0 { return 0 }
  counts[0] * packs[0].price + mix_price(packs[1..], counts[1..])
}

// What it costs to cover `needed` with one kind of pack.
pub spec fn price_alone(pack: Pack, needed: Int) -> Int { needed.ceil_div(pack.size) * pack.price }

// The mix holds enough, and a cent less wouldn't buy enough.
pub spec fn is_cheapest(packs: [Pack], counts: [Size], needed: Int) -> Bool {
  mix_size(packs, counts) >= needed and not can_buy(packs, needed, mix_price(packs, counts) - 1)
}

// ## Lemmas

pub proof fn none_of_each(packs: [Pack], counts: [Size]) {
  require every count in counts { count == 0 }
  claim mix_size(packs, counts) == 0 and mix_price(packs, counts) == 0

  if packs.size > 0 and counts.size > 0 { none_of_each(packs[1..], counts[1..]) }
}

pub proof fn one_count_changes(packs: [Pack], before: [Size], after: [Size], at: Int) {
  require 0 <= at < packs.size, before.size == packs.size, after.size == packs.size
  require every other in 0..packs.size { other == at or after[other] == before[other] }
  claim mix_size(packs, after)
    == mix_size(packs, before) + (after[at] - before[at]) * packs[at].size
  claim mix_price(packs, after)
    == mix_price(packs, before) + (after[at] - before[at]) * packs[at].price

  if at > 0 {
    one_count_changes(packs[1..], before[1..], after[1..], at - 1)
  }
}

pub proof fn mixes_add_up(packs: [Pack], first: [Size], rest: [Size]) {
  require first.size <= packs.size
  claim mix_size(packs, first + rest)
    == mix_size(packs, first) + mix_size(packs[first.size..], rest)
  claim mix_price(packs, first + rest)
    == mix_price(packs, first) + mix_price(packs[first.size..], rest)

  if first.size > 0 { mixes_add_up(packs[1..], first[1..], rest) }
}

pub proof fn buys_first_alone(packs: [Pack], count: Int, needed: Int, budget: Int) {
  require packs.size >= 1,
    count >= 0,
    count * packs[0].size >= needed,
    count * packs[0].price <= budget
  decreases count
  claim can_buy(packs, needed, budget)

  if needed > 0 {
    buys_first_alone(packs, count - 1, needed - packs[0].size, budget - packs[0].price)
  }
}

pub proof fn buys_more(
  packs: [Pack],
  needed: Int,
  budget: Int,
  less_needed: Int,
  more_budget: Int,
) {
  require less_needed <= needed, more_budget >= budget
  decreases (packs.size, max(needed, 0))
  claim if can_buy(packs, needed, budget) { can_buy(packs, less_needed, more_budget) }

  if packs.size > 0 and needed > 0 {
    spec (size, price) = (packs[0].size, packs[0].price)
    buys_more(packs[1..], needed, budget, less_needed, more_budget)
    buys_more(packs, needed - size, budget - price, less_needed - size, more_budget - price)
  }
}

// Whatever can be bought still can be with `count` more of any pack, and the money for them.
pub proof fn buys_more_packs(packs: [Pack], at: Int, count: Int, needed: Int, budget: Int) {
  require 0 <= at < packs.size, count >= 0, can_buy(packs, needed, budget)
  decreases (packs.size, count, max(needed, 0))
  claim can_buy(packs, needed + count * packs[at].size, budget + count * packs[at].price)

  if at == 0 {
    if count > 0 { buys_more_packs(packs, 0, count - 1, needed, budget) }
  } else if can_buy(packs[1..], needed, budget) {
    buys_more_packs(packs[1..], at - 1, count, needed, budget)
  } else {
    buys_more_packs(packs, at, count, needed - packs[0].size, budget - packs[0].price)
  }
}

pub proof fn less_costs_less(pack: Pack, less: Int, more: Int) {
  require 0 <= less <= more
  claim 0 <= price_alone(pack, less) <= price_alone(pack, more)
}
