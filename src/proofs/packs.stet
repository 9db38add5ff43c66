// From counts of packs to purchases of products, and back. None of this is compiled.
part of packs

spec fn are_packs_of(packs: [Pack], offers: [Product]) -> Bool {
  packs.size == offers.size and every at in 0..packs.size {
    packs[at].size == offers[at].pack_size.units and packs[at].price == offers[at].price.units
  }
}

spec fn as_purchases(offers: [Product], counts: [Size]) -> [Purchase] {
  range_list(0, min(offers.size, counts.size))
    .map(at => Purchase { product: offers[at], packs: counts[at] })
}

proof fn purchases_are_the_mix(
  purchases: [Purchase],
  offers: [Product],
  packs: [Pack],
  counts: [Size],
) {
  require are_packs_of(packs, offers), purchases.size == offers.size, counts.size == offers.size
  require every at in 0..offers.size {
    purchases[at].product == offers[at] and purchases[at].packs == counts[at]
  }

  claim covered(purchases) == mix_size(packs, counts)
    and price_of(purchases) == mix_price(packs, counts)

  if offers.size > 0 {
    purchases_are_the_mix(purchases[1..], offers[1..], packs[1..], counts[1..])
  }
}

// `can_buy` misses no list of purchases, whatever its order and however often it names a product.
proof fn can_buy_any(purchases: [Purchase], offers: [Product], packs: [Pack]) {
  require are_packs_of(packs, offers), every purchase in purchases { offers.has(purchase.product) }
  claim can_buy(packs, covered(purchases), price_of(purchases))

  if purchases.last() is some(last) and offers.find(last.product) is some(at) {
    spec rest = purchases[..purchases.size - 1]
    can_buy_any(rest, offers, packs)
    mixes.buys_more_packs(packs, at, last.packs, covered(rest), price_of(rest))
  }
}

proof fn costs_at_least(
  rival: [Purchase],
  offers: [Product],
  packs: [Pack],
  needed: Int,
  price: Int,
) {
  require are_packs_of(packs, offers), every purchase in rival { offers.has(purchase.product) }
  require covered(rival) >= needed, not can_buy(packs, needed, price - 1)
  claim price_of(rival) >= price

  can_buy_any(rival, offers, packs)
  if price_of(rival) < price {
    mixes.buys_more(packs, covered(rival), price_of(rival), needed, price - 1)
  }
}
