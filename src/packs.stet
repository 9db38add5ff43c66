// Chooses the packs for one entry. There are two methods for the cheapest mix, in mix_search.stet
// and mix_table.stet, and `cheapest_mix` picks between them.
import json { Json }
import ./measure { Need, Unit }
import ./mix_search
import ./mix_table
import ./mixes { Pack, can_buy, is_cheapest, mix_price, mix_size, price_alone }
import ./names
import ./product { Product }
import ./refusals { Reason }

part proofs/packs

pub data Purchase { product: Product, packs: Size }
pub Purchase is Json

// How much the purchases hold, in ten-thousandths of their unit.
pub spec fn covered(purchases: [Purchase]) -> Int {
  purchases.sum(purchase => purchase.packs * purchase.product.pack_size.units)
}

// What the purchases cost, in cents.
pub spec fn price_of(purchases: [Purchase]) -> Int {
  purchases.sum(purchase => purchase.packs * purchase.product.price.units)
}

// Each product is one of the catalog's, at its own size and price, and is of this material and
// unit.
pub spec fn are_from(purchases: [Purchase], catalog: [Product], material: Str, unit: Unit) -> Bool {
  every purchase in purchases {
    catalog.has(purchase.product) and purchase.product.is_for(material, unit)
  }
}

// Taking away any one pack would leave less than is needed.
pub spec fn has_no_spare(purchases: [Purchase], needed: Need) -> Bool {
  every purchase in purchases {
    purchase.packs >= 1 and covered(purchases) - purchase.product.pack_size.units < needed.units
  }
}

pub spec fn is_sold(catalog: [Product], material: Str, unit: Unit) -> Bool {
  any product in catalog { product.is_for(material, unit) }
}

// An entry within these limits is never refused. They're for the claims alone, so that a slip in
// either method's own limits can't change what's promised.
const promised_products = 100
const promised_area_or_length: Need = 500
const promised_pieces: Need = 5_000_000
const promised_steps = 5_000_000  // Each of the last two is this many of its unit's steps.

// Nor is an entry refused before the search has made this many tries.
const promised_tries = 5_000_000

// An entry is only refused for too many mixes if it's over one of those limits. It also has to have
// several products, and room for that many tries: one for each product at each price, up to the
// cents that one of them would cost alone. It's seldom refused even then.
pub spec fn has_many_mixes(catalog: [Product], material: Str, unit: Unit, needed: Need) -> Bool {
  choices = catalog.count(product => product.is_for(material, unit))
  is_large = choices > promised_products
    or if unit == :piece { needed > promised_pieces } else { needed > promised_area_or_length }
  is_large and choices >= 2 and any product in catalog {
    product.is_for(material, unit)
      and choices * (needed.units.ceil_div(product.pack_size.units) * product.price.units)
        > promised_tries
  }
}

pub fn supplies(product: Product, material: Str, unit: Unit) -> Bool {
  product.unit == unit and names.key(product.material) == names.key(material)
}

// Returns the cheapest mix of packs from `catalog` that covers the quantity needed.
pub fn choose(catalog: [Product], material: Str, unit: Unit, needed: Need) -> List<Purchase> {
  claim if succeeds {
    covered(result) >= needed.units and has_no_spare(result, needed)
  }

  claim if succeeds { are_from(result, catalog, material, unit) }
  claim every rival: List<Purchase> {
    if succeeds and are_from(rival, catalog, material, unit) and covered(rival) >= needed.units {
      price_of(result) <= price_of(rival)
    }
  }

  claim (fails Reason.no_product) == (needed > 0 and not is_sold(catalog, material, unit))
  claim if fails Reason.too_many_mixes { has_many_mixes(catalog, material, unit, needed) }
  claim never (fails Reason.too_costly)

  if needed == 0 { return [] }
  offers = best_value_first(catalog.filter(product => supplies(product, material, unit)))
  prove every offer in offers { catalog.has(offer) and offer.is_for(material, unit) }
  if offers.is_empty() { fail Reason.no_product }
  packs = offers.map(offer => Pack { size: offer.pack_size.units, price: offer.price.units })
  prove packs.size == catalog.count(product => product.is_for(material, unit))
  counts = cheapest_mix(packs, needed.units, unit.step.units) catch _ { fail Reason.too_many_mixes }

  prove are_packs_of(packs, offers)
  prove every rival: List<Purchase> {
    if are_from(rival, catalog, material, unit) and covered(rival) >= needed.units {
      price_of(rival) >= mix_price(packs, counts)
    }
  } by {
    costs_at_least(rival, offers, packs, needed.units, mix_price(packs, counts))
  }

  proof purchases_are_the_mix(as_purchases(offers, counts), offers, packs, counts)
  fit(offers, counts, needed)
}

// One of the search's tries takes about as long as this much of the table's work.
const work_per_try = 500

// This many tries take a few milliseconds, which isn't worth cutting short.
const min_tries = 10_000

// The search is nearly always quicker, so it goes first. If a table can be made, that takes over
// once the search has run about as long as the table will.
fn cheapest_mix(packs: [Pack], needed: Size, step: Size) -> List<Size> {
  require packs.size >= 1, step >= 1
  proved require mix_search.is_in_order_of_value(packs)
  proved require every pack in packs { pack.size % step == 0 and pack.price <= 1_000_000_000 }
  claim if succeeds {
    result.size == packs.size and is_cheapest(packs, result, needed)
  }

  claim if fails {
    packs.size > promised_products or needed > promised_steps * step
  }

  claim if fails {
    packs.size >= 2
      and any pack in packs { packs.size * price_alone(pack, needed) > promised_tries }
  }

  work =
    mix_table.work(packs.size, needed, step) else return mix_search.settle_and_search(packs, needed)
  most_tries = max(work / work_per_try, min_tries)
  mix_search.settle_and_search(packs, needed, most_tries) catch _ {
    mix_table.fill_and_trace(packs, needed, step)
  }
}

// Even in a tie, the order of the catalog's rows doesn't change the mix.
pub proof fn order_is_ignored(
  catalog: [Product],
  shuffled: [Product],
  material: Str,
  unit: Unit,
  needed: Need,
) {
  require is_permutation(catalog, shuffled)
  require every a in catalog {
    every b in catalog { a.sku != b.sku or a == b }
  }

  claim if choose(catalog, material, unit, needed) returns one
      and choose(shuffled, material, unit, needed) returns other {
    one == other
  }

  spec offers = catalog.filter(product => supplies(product, material, unit))
  spec others = shuffled.filter(product => supplies(product, material, unit))
  prove is_permutation(offers, others)
  if best_value_first(offers) returns first and best_value_first(others) returns second {
    prove is_permutation(first, second)
    prove every at in 1..second.size {
      second[at - 1].is_better_value_than(second[at]) or second[at - 1] == second[at]
    } by {
      prove catalog.has(second[at - 1]) and catalog.has(second[at])
      prove second[at - 1].sku != second[at].sku or second[at - 1] == second[at]
      prove not second[at].is_better_value_than(second[at - 1])
    }

    permutation_sorted(first, second, (a, b) => a.is_better_value_than(b))
  }
}

fn best_value_first(take products: List<Product>) -> List<Product> {
  products.sort_with((a, b) => a.is_better_value_than(b))
  products
}

// Buys `counts` packs of each offer, less any spares. Even a cheapest mix may have free ones.
fn fit(offers: [Product], counts: [Size], needed: Need) -> List<Purchase> {
  require offers.size == counts.size
  spec given = as_purchases(offers, counts)
  proved require covered(given) >= needed.units
  claim covered(result) >= needed.units and has_no_spare(result, needed)
  claim every purchase in result { offers.has(purchase.product) }
  claim price_of(result) <= price_of(given)

  var purchases = List<Purchase>(), total = 0
  for at in 0..offers.size {
    invariant total == covered(purchases) and purchases == given[..at]

    purchases.push(Purchase { product: offers[at], packs: counts[at] })
    total += counts[at] * offers[at].pack_size.units
  }

  without_spares(purchases, total - needed.units)
}

// Takes out packs that hold up to `surplus` in all, until none of those left would fit in the rest.
fn without_spares(purchases: [Purchase], surplus: Size) -> List<Purchase> {
  spec least = covered(purchases) - surplus
  claim covered(result) >= least and price_of(result) <= price_of(purchases)
  claim every purchase in result {
    purchase.packs >= 1 and covered(result) - purchase.product.pack_size.units < least
  }

  claim every purchase in result {
    any given in purchases { given.product == purchase.product }
  }

  var kept = List<Purchase>(), left: Int = surplus
  for at, purchase in purchases {
    invariant left >= 0 and covered(kept) - left == covered(purchases[..at]) - surplus
    invariant price_of(kept) <= price_of(purchases[..at])
    invariant every earlier in kept {
      earlier.packs >= 1 and earlier.product.pack_size.units > left
    }

    size = purchase.product.pack_size.units
    spare = min(purchase.packs, left / size)
    left -= spare * size
    if spare < purchase.packs {
      kept.push(Purchase { ..purchase, packs: purchase.packs - spare })
    }
  }

  kept
}
