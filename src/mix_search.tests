test "a search that runs out of tries gives up, and doesn't settle for a dearer mix" {
  packs = [Pack { size: 50, price: 100 }, Pack { size: 30, price: 63 }]
  expect settle_and_search(packs, 60, most_tries: 2) == [0, 2]
  expect settle_and_search(packs, 60, most_tries: 1) fails GaveUp {}
}

test "a pallet is settled without a search" {
  packs = [Pack { size: 1_000, price: 900 }, Pack { size: 3, price: 3 }]
  expect settle_and_search(packs, 500, most_tries: 0) == [0, 167]
  expect settle_and_search(packs, 2_000, most_tries: 0) == [2, 0]
  expect settle_and_search(packs, 2_500, most_tries: 0) == [2, 167]
  expect settle_and_search(packs, 2_950, most_tries: 0) == [3, 0]
}

test "a search is short however much is needed, even if prices are in proportion to sizes" {
  packs = [(54_000, 1_350), (42_000, 1_050), (36_000, 900), (24_000, 600)].map(
    ((size, price)) => Pack { size, price }
  )
  counts = settle_and_search(packs, 999_999_990_001, most_tries: 100)

  // the next multiple of 0.6 m, at 2.50 a meter
  expect total_price(packs, counts) == 24_999_999_900
}

// The sizes and prices that a catalog allows, and what an entry may need.
type AnySize = Int where 1 <= it <= 1_000_000_000_000
type AnyPrice = Int where 0 <= it <= 1_000_000_000
type AnyNeed = Int where 1 <= it <= 1_000_000_000_000_000

// The claims say nothing of a call that overflows.
test "no size or price overflows the search" (
  first: (AnySize, AnyPrice),
  others: List<(AnySize, AnyPrice)>,
  needed: AnyNeed,
) {
  var packs = (others + [first]).map(((size, price)) => Pack { size, price })
  packs.sort_with((a, b) => i128(a.price) * b.size < i128(b.price) * a.size)
  counts = settle_and_search(packs, needed, most_tries: 2_000) catch GaveUp {} { return }
  var held: i128 = 0
  for at, count in counts { held += i128(count) * packs[at].size }
  expect held >= needed
}
