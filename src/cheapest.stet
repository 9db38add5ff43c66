// The search for the cheapest mix of packs. It's exact: it finds that mix, or says that it gave up.
//
// Call the pack with the best price per unit the filler. Any mix is some *extras*, which are other
// packs, topped up with filler. So the search lists sets of extras, cheapest first, each being an
// earlier set and one more pack. Two things keep the list short, however much is needed:
// - A set is dropped if an earlier one, with filler, gets as much for the money (see Frontier).
// - A set is dropped if its premium over the filler's price already rules out a saving.
//
// Sizes are in ten-thousandths of a unit, and prices in cents.
import sorted { SortedMap }

pub data Pack { size: Int, price: Int } where size >= 1 and price >= 0

// The problem is a knapsack, so some catalogs defeat any search. This bounds its time and memory.
pub const max_tries = 5_000_000

pub data GaveUp {}

// How much more the pack costs than as much filler would, times the filler's size.
fn Pack.premium_over(self, filler: Pack) -> i128 {
  i128(@price) * filler.size - i128(@size) * filler.price
}

// The most that the sets seen so far can get for any sum of money, when topped up with filler. That
// repeats with the filler's price, so each set is stored less all the filler that its price would
// buy. Both the prices and the sizes in `steps` rise.
type Frontier { filler: Pack, steps: SortedMap<Int, Int> = SortedMap() }

// Adds a set and returns true, unless an earlier one gets as much for its price. Sets have to be
// added cheapest first.
fn Frontier.add(edit self, size: Int, price: Int) -> Bool {
  rest_price = price % @filler.price
  rest_size = i128(size) - i128(price / @filler.price) * @filler.size
  if rest_size <= 0 { return false }  // Filler alone does as well.

  if @steps.iter().at_most(rest_price).descending().next() is some(below)
      and below.value >= rest_size {
    return false
  }

  while @steps.iter().greater_than(rest_price).next() is some(above) and above.value <= rest_size {
    _ = @steps.remove(copy above.key)
  }

  _ = @steps.put(rest_price, Int(rest_size))
  true
}

// A pack that's worth trying as an extra. `at` is its position among all the packs.
data Extra { at: Size, pack: Pack, premium: i128 }

// Leaves out each pack that a cheaper one and filler can stand in for. The lowest premium is first.
fn useful_extras(packs: [Pack]) -> List<Extra> {
  filler = packs[0]
  var extras = List.filled_by(packs.size, at => Extra {
    at,
    pack: packs[at],
    premium: packs[at].premium_over(filler),
  })

  var frontier = Frontier { filler }
  extras.sort_by(extra => (extra.pack.price, -extra.pack.size))
  extras.retain(extra => frontier.add(extra.pack.size, extra.pack.price))
  extras.sort_by(extra => extra.premium)
  extras
}

// A set of extras, which is the set at `parent` and one of the extra at `last`. Only extras up to
// `last` are added to it, so that no set is listed in two orders.
data ExtraSet { size: Int, parent: Size, last: Int }

// Returns how many of each pack to buy. The first is the filler, and can't be free.
fn search(packs: [Pack], needed: Size, most_tries: Size) -> List<Size> {
  require packs.size >= 1 and packs[0].price >= 1

  filler = packs[0]
  extras = useful_extras(packs)
  var frontier = Frontier { filler }
  var kept = List<ExtraSet>()
  var waiting = SortedMap<Int, ExtraSet>()  // For each price, the largest set that costs that.
  _ = waiting.put(0, ExtraSet { size: 0, parent: 0, last: extras.size - 1 })
  var best = 0, best_price = i128.max_value(), tries = 0

  while waiting.pop_first() is some(next) and next.key < best_price {
    (price, set) = (next.key, next.value)
    if set.size > 0 and not frontier.add(set.size, price) { continue }
    parent = kept.size
    kept.push(set)

    short_by = max(needed - set.size, 0)
    total = i128(short_by.ceil_div(filler.size)) * filler.price + price
    if total < best_price { (best, best_price) = (parent, total) }

    // The rest can't cost less than it would at the filler's price per unit. So to save a cent,
    // another pack's premium has to fit in this.
    room = (best_price - 1 - price) * filler.size - i128(short_by) * filler.price
    for last in 0..=set.last {
      extra = extras[last]
      if extra.premium > room { break }
      tries += 1
      if tries > most_tries { fail GaveUp {} }
      larger = ExtraSet { size: set.size + extra.pack.size, parent, last }
      edit rival = waiting.get_or_insert(price + extra.pack.price, larger)
      if (larger.size, -larger.last) > (rival.size, -rival.last) { rival = larger }
    }
  }

  var counts = List.filled(packs.size, Size(0))
  counts[0] = max(needed - kept[best].size, 0).ceil_div(filler.size)
  while best != 0 {
    counts[extras[kept[best].last].at] += 1
    best = kept[best].parent
  }

  counts
}

// Whether some cheapest mix has as many of the first pack as fit in what's needed. That's so if its
// discount on the next best price per unit would pay for one of that next pack, as a pallet's does.
fn is_plainly_best(packs: [Pack], needed: Size) -> Bool {
  (first, next) = (packs[0], packs.get(1) else return true)
  first.size > needed
    or first.price == 0
    or next.premium_over(first) >= i128(next.price) * next.size
}

fn total_price(packs: [Pack], counts: [Size]) -> i128 {
  var total: i128 = 0
  for at, count in counts { total += i128(count) * packs[at].price }
  total
}

// A way to finish a mix, with `counts` of the packs from `at` on. `price` is the whole mix's.
data Ending { at: Size, counts: List<Size>, price: i128 }

// Returns how many of each pack to buy. The packs have to be in order of price per unit.
//
// Next to a bulk pack every other has a high premium, so the search could rule little out. Such
// packs are therefore settled first. Each takes as much as it can, and what's left over is covered
// by one more of it or by the packs after it.
pub fn count_packs(packs: [Pack], needed: Size, most_tries: Size = max_tries) -> List<Size> {
  require packs.size >= 1

  var counts = List.filled(packs.size, Size(0)), left = needed, spent: i128 = 0
  var best = Ending { at: 0, counts: [], price: i128.max_value() }
  for at, pack in packs {
    is_settled = is_plainly_best(packs[at..], left)
    ending: List<Size> = if is_settled {
      [left.ceil_div(pack.size)]
    } else {
      search(packs[at..], left, most_tries)
    }

    price = spent + total_price(packs[at..], ending)
    if price < best.price { best = Ending { at, counts: ending, price } }
    if not is_settled { break }

    counts[at] = left / pack.size
    spent += i128(counts[at]) * pack.price
    left %= pack.size
    if spent >= best.price { break }
  }

  counts.truncate(best.at)
  counts.extend(best.counts)
  counts.grow_to(packs.size, 0)
  counts
}
