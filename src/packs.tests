import random
import ./measure { Amount, Money }
import ./samples { offer }

fn shown(purchases: [Purchase]) -> Text {
  purchases.map(purchase => "{purchase.packs} {purchase.product.sku}").join(", ")
}

test "an exact fit buys no more, and the least bit over buys another pack" {
  catalog = [offer("short", "Trim", :m, 2.4, 6)]
  expect shown(choose(catalog, "Trim", :m, 7.2)) == "3 short"
  expect shown(choose(catalog, "Trim", :m, 7.2001)) == "4 short"
}

test "a cheaper product of another unit or material is passed over" {
  catalog = [
    offer("sheet", "Trim", :m2, 3, 1),
    offer("pipe", "Pipe", :m, 3, 1),
    offer("long", "Trim", :m, 3, 9),
  ]
  expect shown(choose(catalog, "TRIM", :m, 6)) == "2 long"
  expect choose(catalog, "Trim", :piece, 6) fails :no_product
  expect choose(catalog, "Board", :m, 6) fails :no_product
}

test "nothing is bought when nothing is needed" { expect choose([], "Trim", :m, 0).is_empty() }

test "counts are cut down to fit" {
  offers = [offer("long", "Trim", :m, 3, 6), offer("short", "Trim", :m, 1, 3)]
  expect shown(fit(offers, [2, 1], 7)) == "2 long, 1 short"
  expect shown(fit(offers, [5, 5], 7)) == "1 long, 4 short"
}

test "the cheapest mix needn't have the pack with the best price per meter" {
  catalog = [
    offer("long", "Trim", :m, 5, 10),
    offer("medium", "Trim", :m, 3, 6.30),
    offer("short", "Trim", :m, 1, 4),
  ]
  expect shown(choose(catalog, "Trim", :m, 6)) == "2 medium"
  expect shown(choose(catalog, "Trim", :m, 8)) == "1 long, 1 medium"
  expect shown(choose(catalog, "Trim", :m, 4.5)) == "1 long"
  expect shown(choose(catalog, "Trim", :m, 0.5)) == "1 short"
  expect shown(choose(catalog, "Trim", :m, 99_999_996)) == "19999998 long, 2 medium"
}

test "the extremes of size and price" {
  speck = offer("speck", "Trim", :m, 0.0001, 10_000_000)
  hill = offer("hill", "Trim", :m, 99_999_999.9999, 10_000_000)
  expect shown(choose([speck], "Trim", :m, 100_000_000)) == "1000000000000 speck"
  expect shown(choose([speck, hill], "Trim", :m, 100_000_000)) == "2 hill"
  expect shown(choose([speck, hill], "Trim", :m, 100_000_000_000)) == "1001 hill"
  expect shown(choose([hill, offer("free", "Trim", :m, 2, 0)], "Trim", :m, 5)) == "3 free"
}

// The lowest price in cents for each amount up to `needed`, by trying every pack as the last one.
fn plain_lowest_price(catalog: [Product], needed: Int) -> Int {
  var lowest: List<Int> = [0]
  for amount in 1..=needed {
    prices =
      catalog.map(product => product.price.units + lowest[max(amount - product.pack_size.units, 0)])
    lowest.push(prices.min() else panic("there's a product"))
  }

  lowest[needed]
}

fn small_trim(at: Int, size: Int, cents: Int) -> Product {
  offer("{at}", "Trim", :m, Amount.units(size), Money.units(cents))
}

fn expect_cheapest(catalog: [Product], needed: Int) {
  purchases = choose(catalog, "Trim", :m, Amount.units(needed))
  paid = purchases.sum(purchase => purchase.packs * purchase.product.price.units)
  expect paid == plain_lowest_price(catalog, needed)
}

type Small = Int where 1 <= it <= 60

test "no mix is cheaper" (first: (Small, u8), others: List<(Small, u8)>, needed: u8) {
  var catalog = List<Product>()
  for at, (size, cents) in others + [first] { catalog.push(small_trim(at, size, cents)) }
  expect_cheapest(catalog, needed)
}

// Where one pack is plainly the best there's little to search, so these prices are all close.
test "no mix is cheaper when prices are nearly in proportion to sizes" {
  var rng = random.new(1)
  for _ in 0..10_000 {
    (rate, spread, largest) = (1 + rng.below(40), 1 + rng.below(12), 2 + rng.below(150))
    var catalog = List<Product>()
    for at in 0..2 + rng.below(8) {
      size = 1 + rng.below(largest)
      catalog.push(small_trim(at, size, size * rate / 4 + 1 + rng.below(spread)))
    }

    for _ in 0..rng.below(3) {  // bulk packs, at up to a fifth off
      size = largest * (1 + rng.below(6))
      catalog.push(small_trim(catalog.size, size, size * rate * (80 + rng.below(21)) / 400))
    }

    expect_cheapest(catalog, rng.below(largest * (1 + rng.below(12))))
  }
}
