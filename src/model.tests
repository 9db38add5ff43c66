// A slow, plain answer to what a takeoff should cost, and suppliers to try it on. It shares no code
// with the planner, and knows a product's material by its number and not by its name.
import random
import ./measure { Amount, Money, Unit }
import ./product { Product }
import ./takeoff { Line }
import ./waste { Waste }

// Finds the most that each sum of money can buy, a cent at a time, until that's enough. So its time
// depends on the price and not on the sizes. No product can be free.
pub fn lowest_cents(products: [Product], needed: Int) -> Int {
  packs = products.map(product => (product.pack_size.units, product.price.units))
  var most: List<Int> = [0]
  while most[most.size - 1] < needed {
    var best = most[most.size - 1]
    for (size, price) in packs {
      if price <= most.size { best = max(best, size + most[most.size - price]) }
    }

    most.push(best)
  }

  most.size - 1
}

// A catalog in no order, a takeoff, and the lowest price in cents of each of its lines.
pub data Example { catalog: List<Product>, takeoff: List<Line>, cents: List<Int> }

const spellings: List<List<Text>> = [["Board", "BOARD", "board"], ["Boards", "BOARDS", "boards"]]

// Each of two materials is sold in every unit, and each of those has a line.
pub fn example(seed: u64) -> Example {
  var rng = random.new(seed), made = Example { catalog: [], takeoff: [], cents: [] }
  for names in spellings {
    for unit in Unit.all {
      offers = offers_of(edit rng, names, unit)
      most = if unit == :piece { 20_000 } else { 500 }
      quantity = rng.between(1, most * 10_000)
      (above, below) = (rng.below(8), rng.between(30, 60))
      step = if unit == :piece { 10_000 } else { 1 }
      needed = (quantity * (below + above)).ceil_div(below * step) * step
      made.takeoff.push(Line {
        material: " {names[rng.below(3)]} ",
        unit,
        quantity: Amount.units(quantity),
        waste: Waste.read("{above}/{below}") else panic("that's a fraction"),
      })

      made.cents.push(lowest_cents(offers, needed))
      made.catalog.extend(offers)
    }
  }

  rng.shuffle(edit made.catalog)
  made
}

// Prices are close to one rate, so that the search has work to do. Some packs are bundles, at up to
// a tenth off.
fn offers_of(edit rng: random.Rng, names: [Text], unit: Unit) -> List<Product> {
  cents_for_100 = if unit == :piece { rng.between(200, 500) } else { rng.between(10_000, 30_000) }
  var offers = List<Product>()
  for _ in 0..rng.between(2, 7) {
    size = real_size(edit rng, unit)
    is_bundle = rng.below(5) == 0
    (count, percent) = if is_bundle { (rng.between(5, 40), rng.between(90, 100)) } else { (1, 100) }
    offers.push(Product {
      sku: "P{rng.next()}",
      name: "Pack",
      material: names[rng.below(3)],
      unit,
      pack_size: Amount.units(size * count),
      price: Money.units(size * count * cents_for_100 * percent / 100_000_000 + rng.between(1, 6)),
    })
  }

  offers
}

// Up to 50 sizes of "Stock" at one price per unit, rounded to the cent. Each may also come by the
// bundle and by the pallet, whose discounts are the same for every size.
pub fn offers_at_one_rate(edit rng: random.Rng, unit: Unit) -> List<Product> {
  cents_for_100 = if unit == :piece { rng.between(200, 5_000) } else { rng.between(1, 15) * 99_900 }
  (bundle, pallet) = (rng.between(5, 10), rng.between(20, 100))
  (bundle_off, pallet_off) = (rng.between(1, 4), rng.between(4, 10))
  var tiers: List<(Int, Int)> = [(1, 0), (pallet, pallet_off)], offers = List<Product>()
  if rng.chance(0.5) { tiers.push((bundle, bundle_off)) }
  for _ in 0..rng.between(3, 50) {
    size = real_size(edit rng, unit)
    cents = (size * cents_for_100 + 500_000) / 1_000_000
    for (count, percent_off) in tiers {
      offers.push(Product {
        sku: "P{offers.size}",
        name: "Pack",
        material: "Stock",
        unit,
        pack_size: Amount.units(size * count),
        price: Money.units((cents * count * (100 - percent_off) + 50) / 100),
      })
    }
  }

  offers
}

// In ten-thousandths of the unit.
fn real_size(edit rng: random.Rng, unit: Unit) -> Int {
  match unit {
    :m2 => rng.between(30, 122) * rng.between(120, 305)  // a sheet's sides, in centimeters
    :m => rng.between(900, 6_000) * 10
    :piece => rng.between(25, 1_000) * 10_000
  }
}
