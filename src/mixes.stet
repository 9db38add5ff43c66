// What a mix of packs holds and costs, and what money can buy. These are the terms of the claim
// that no mix is cheaper, so they know nothing of how the search works.
//
// Sizes are in ten-thousandths of a unit, and prices in cents.

pub data Pack { size: Int, price: Int } where size >= 1 and price >= 0

// Whether some mix holds `needed` and costs at most `budget`. It has none of the first pack, or it
// has one and another mix for the rest.
pub spec fn can_buy(packs: [Pack], needed: Int, budget: Int) -> Bool {
  decreases (packs.size, max(needed, 0))
  claim if result { budget >= 0 }

  if budget < 0 { return false }
  if needed <= 0 { return true }
  if packs.size == 0 { return false }
  can_buy(packs[1..], needed, budget)
    or can_buy(packs, needed - packs[0].size, budget - packs[0].price)
}

// `counts` says how many there are of each pack. It may leave off the last ones.
pub spec fn mix_size(packs: [Pack], counts: [Size]) -> Int {
  claim result >= 0

  if packs.size == 0 or counts.size == 0 { return 0 }
  counts[0] * packs[0].size + mix_size(packs[1..], counts[1..])
}

pub spec fn mix_price(packs: [Pack], counts: [Size]) -> Int {
  claim result >= 0

  if packs.size == 0 or counts.size == 0 { return 0 }
  counts[0] * packs[0].price + mix_price(packs[1..], counts[1..])
}

// The mix holds enough, and a cent less wouldn't buy enough.
pub spec fn is_cheapest(packs: [Pack], counts: [Size], needed: Int) -> Bool {
  mix_size(packs, counts) >= needed and not can_buy(packs, needed, mix_price(packs, counts) - 1)
}

pub proof fn none_of_each(packs: [Pack], counts: [Size]) {
  require every count in counts { count == 0 }
  claim mix_size(packs, counts) == 0 and mix_price(packs, counts) == 0

  if packs.size > 0 and counts.size > 0 { none_of_each(packs[1..], counts[1..]) }
}

pub proof fn one_count_changes(packs: [Pack], before: [Size], after: [Size], at: Int) {
  require 0 <= at < packs.size, before.size == packs.size, after.size == packs.size
  require every other in 0..packs.size { other == at or after[other] == before[other] }
  claim mix_size(packs, after)
    == mix_size(packs, before) + (after[at] - before[at]) * packs[at].size
  claim mix_price(packs, after)
    == mix_price(packs, before) + (after[at] - before[at]) * packs[at].price

  if at > 0 {
    one_count_changes(packs[1..], before[1..], after[1..], at - 1)
  } else {
    prove after[1..] == before[1..]
  }
}
