// Why bulk packs can be settled without a search. None of this is compiled.
part of mix_search

// No mix beats the best price per unit.
proof fn pays_the_rate(packs: [Pack], best: Pack, needed: Int, budget: Int) {
  require can_buy(packs, needed, budget), every pack in packs { premium(pack, best) >= 0 }
  decreases (packs.size, max(needed, 0))
  claim budget * best.size >= needed * best.price

  if needed > 0 {
    if can_buy(packs[1..], needed, budget) {
      pays_the_rate(packs[1..], best, needed, budget)
    } else {
      pays_the_rate(packs, best, needed - packs[0].size, budget - packs[0].price)
    }
  }
}

// A mix with no pallets costs as much as whole pallets, and the next pack for what's left over.
proof fn pallets_pay(pallet: Pack, next: Pack, pallets: Int, left: Int, budget: Int) {
  require pallets >= 1, left >= 0, premium(next, pallet) >= next.price * next.size
  require budget * next.size >= (pallets * pallet.size + left) * next.price
  claim budget >= pallets * pallet.price + left.ceil_div(next.size) * next.price

  prove pallets * premium(next, pallet) >= next.price * next.size
}

spec fn can_settle(packs: [Pack], needed: Int) -> Bool {
  packs.size <= 1
    or packs[0].size > needed
    or packs[0].price == 0
    or premium(packs[1], packs[0]) >= packs[1].price * packs[1].size
}

// Whatever buys enough also buys enough of the first pack alone, or as many of it as fit and
// another mix for the rest.
proof fn settles(packs: [Pack], needed: Int, budget: Int) {
  require packs.size >= 1, needed >= 0, is_in_order_of_value(packs), can_settle(packs, needed)
  require can_buy(packs, needed, budget)
  decreases needed
  claim budget >= needed.ceil_div(packs[0].size) * packs[0].price
    or can_buy(packs[1..], needed % packs[0].size, budget - needed / packs[0].size * packs[0].price)

  spec first = packs[0]
  spec (count, left) = (needed / first.size, needed % first.size)
  if needed > 0 and first.price > 0 {
    if not can_buy(packs[1..], needed, budget) {
      if needed > first.size { settles(packs, needed - first.size, budget - first.price) }
    } else if needed >= first.size {
      spec next = packs[1]
      pays_the_rate(packs[1..], next, needed, budget)
      pallets_pay(first, next, count, left, budget)
      mixes.buys_first_alone(
        packs[1..],
        left.ceil_div(next.size),
        left,
        budget - count * first.price,
      )
    }
  }
}
