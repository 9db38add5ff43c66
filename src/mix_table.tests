import ./mix_search

fn price_of(packs: [Pack], counts: [Size]) -> Int {
  List.filled_by(packs.size, at => counts[at] * packs[at].price).sum()
}

type Small = Int where 1 <= it <= 60

test "the table and the search agree on the lowest price" (
  first: (Small, u8),
  others: List<(Small, u8)>,
  step: Small,
  needed: u16,
) {
  var packs = (others + [first]).map(((steps, price)) => Pack { size: steps * step, price })
  packs.sort_with((a, b) => a.price * b.size < b.price * a.size)
  counts = fill_and_trace(packs, needed, step)
  expect List.filled_by(packs.size, at => counts[at] * packs[at].size).sum() >= needed
  expect price_of(packs, counts) == price_of(packs, mix_search.settle_and_search(packs, needed))
}

// The claims say nothing of a call that overflows.
test "the largest table takes the extremes of size and price" {
  speck = Pack { size: 10_000, price: 1_000_000_000 }
  hill = Pack { size: 1_000_000_000_000, price: 1_000_000_000 }
  needed = 5_000_000 * 10_000
  expect fill_and_trace([speck], needed, 10_000) == [5_000_000]
  expect fill_and_trace([speck, hill], needed, 10_000) == [0, 1]
}
