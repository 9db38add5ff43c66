// The search for the cheapest mix of packs, which is the first of two methods. It's exact: it finds
// that mix, or says that it gave up. Then packs.stet turns to mix_table.stet, if a table would fit.
//
// Call the pack with the best price per unit the filler. Any mix is some *extras*, which are other
// packs, topped up with filler. So the search lists sets of extras, cheapest first, each being an
// earlier set and one more pack. Two things keep the list short, however much is needed:
// - A set is dropped if an earlier one, with filler, gets as much for the money (see Frontier).
// - A set is dropped if its premium over the filler's price already rules out a saving.
//
// The second needs a good price to beat, and pallets are only reached after every cheaper set of
// single packs. So the search starts with a ceiling that's just over the least that the quantity
// could cost, and raises it until some mix is under it.
import sorted { Entry, SortedMap }
import ./mixes { Pack, can_buy, is_cheapest, mix_price, mix_size, price_alone }

part proofs/mix_search, proofs/settling

// The problem is a knapsack, so some catalogs defeat any search. This bounds its time and memory
// under each ceiling.
pub const max_tries = 5_000_000

pub data GaveUp {}

// How much more the pack costs than as much filler would, times the filler's size.
fn premium_over(pack: Pack, filler: Pack) -> i128 {
  i128(pack.price) * filler.size - i128(pack.size) * filler.price
}

// The most that the sets seen so far can get for any sum of money, when topped up with filler. That
// repeats with the filler's price, so each set is stored less all the filler that its price would
// buy. Both the prices and the sizes in `steps` rise.
type Frontier {
  filler: Pack,
  steps: SortedMap<Int, Int> = SortedMap(),
  added: ProofOnly<List<Pack>> = proof_only([]),
}
  claim @filler.price >= 1 and @steps.is_valid()
  claim every step in @steps.entries() {
    any set in @added {
      step.key == set.price % max(@filler.price, 1) and step.value == size_over_filler(set, @filler)
    }
  }

// Adds a set and returns true, unless an earlier one gets as much for its price. Sets have to be
// added cheapest first.
fn Frontier.add(edit self, set: Pack) -> Bool {
  proved require every earlier in @added { earlier.price <= set.price }
  claim @filler == old @filler
  claim @added == if result { old @added + [set] } else { old @added }
  claim result or has_stand_in(@added, @filler, set.size, set.price)

  rest_price = set.price % @filler.price
  rest_size = i128(set.size) - i128(set.price / @filler.price) * @filler.size
  if rest_size <= 0 { return false }  // Filler alone does as well.

  if @steps.iter().at_most(rest_price).descending().next() is some(below)
      and below.value >= rest_size {
    return false
  }

  while @steps.iter().greater_than(rest_price).next() is some(above) and above.value <= rest_size {
    _ = @steps.remove(copy above.key)
  }

  _ = @steps.put(rest_price, Int(rest_size))
  @added = proof_only(@added + [set])
  true
}

// A pack that's worth trying as an extra. `at` is its position among all the packs.
data Extra { at: Size, pack: Pack, premium: i128 }

// Leaves out each pack that a cheaper one and filler can stand in for. The lowest premium is first.
fn useful_extras(packs: [Pack]) -> List<Extra> {
  require packs.size >= 1 and packs[0].price >= 1
  claim result.size <= packs.size and are_extras_of(result, packs, packs[0])
  claim is_in_order_of_premium(result)

  filler = packs[0]
  var all = List.filled_by(packs.size, at => Extra {
    at,
    pack: packs[at],
    premium: premium_over(packs[at], filler),
  })

  all.sort_by(extra => (extra.pack.price, -extra.pack.size))
  prove every pack in packs {
    any extra in all { extra.pack == pack }
  }

  var frontier = Frontier { filler }, extras = List<Extra>()
  for at, extra in all {
    invariant frontier.filler == filler and extras.size <= at
    invariant every set in frontier.added {
      any useful in extras { useful.pack == set }
    }

    invariant every done in all[..at] {
      has_stand_in(frontier.added, filler, done.pack.size, done.pack.price)
    }

    if frontier.add(extra.pack) { extras.push(extra) }
  }

  extras.sort_by(extra => extra.premium)
  extras
}

// A set of extras, which is the set at `parent` and one of the extra at `last`. Only extras up to
// `last` are added to it, so that no set is listed in two orders.
data ExtraSet { size: Int, price: ProofOnly<Int>, parent: Size, last: Int }

// For each price, the largest set that costs that and hasn't been looked at yet.
type Waiting = SortedMap<Int, ExtraSet>

// Returns how many of each pack to buy. The first is the filler, and can't be free.
fn search(packs: [Pack], needed: Size, most_tries: Size) -> List<Size> {
  require packs.size >= 1 and packs[0].price >= 1
  proved require every pack in packs { premium(pack, packs[0]) >= 0 }
  claim if succeeds {
    result.size == packs.size and is_cheapest(packs, result, needed)
  }

  claim if fails and needed >= 1 { packs.size * price_alone(packs[0], needed) > most_tries }

  extras = useful_extras(packs)
  least = i128(needed) * packs[0].price / packs[0].size

  // Filler alone is under the ceiling once the margin is a few cents over its price.
  var margin = 4
  loop {
    if search_under(least + margin, packs, extras, needed, most_tries) is some(counts) {
      return counts
    }

    margin *= 4
  }
}

// Like `search`, but returns none unless the cheapest mix costs less than `ceiling`.
fn search_under(
  ceiling: i128,
  packs: [Pack],
  extras: [Extra],
  needed: Size,
  most_tries: Size,
) -> List<Size>? {
  require packs.size >= 1 and packs[0].price >= 1
  proved require every pack in packs { premium(pack, packs[0]) >= 0 }
  proved require extras.size <= packs.size and are_extras_of(extras, packs, packs[0])
  proved require is_in_order_of_premium(extras)
  claim if succeeds and result is some(counts) {
    counts.size == packs.size and is_cheapest(packs, counts, needed)
  }

  claim if succeeds and result is none { not can_buy(packs, needed, ceiling - 1) }

  // It looks at each price once, and only at those below the filler's alone.
  claim if fails and needed >= 1 { packs.size * price_alone(packs[0], needed) > most_tries }

  filler = packs[0]
  var frontier = Frontier { filler }, waiting: Waiting = SortedMap()
  var kept: List<ExtraSet> = [
    ExtraSet { size: 0, price: proof_only(0), parent: 0, last: extras.size - 1 },
  ]
  var price = 0, best = 0, tries = 0
  var best_price = min(ceiling, i128(needed.ceil_div(filler.size)) * filler.price)

  loop {
    invariant tries <= price * packs.size and best_price <= price_alone(filler, needed)
    invariant needed == 0 or price < price_alone(filler, needed)
    invariant kept.size >= 1 and is_tree(kept, extras) and kept[kept.size - 1].price == price
    invariant every set in frontier.added {
      set.price <= price
        and any other in kept { other.size == set.size and other.price == set.price }
    }

    invariant is_queue(waiting.entries(), kept, extras, price)

    invariant 0 <= best < kept.size
    invariant best_price == min(ceiling, topped_up(kept[best], filler, needed))
    invariant every at in 0..kept.size - 1 { best_price <= topped_up(kept[at], filler, needed) }
    invariant Known { filler, kept, needed, budget: best_price - 1 }.has_listed(
      waiting.entries(),
      extras,
      kept.size - 1,
    )

    spec (before, was) = (Known { filler, kept, needed, budget: best_price - 1 }, waiting.entries())
    newest = kept.size - 1
    short_by = max(needed - kept[newest].size, 0)
    total = i128(short_by.ceil_div(filler.size)) * filler.price + price
    prove total == topped_up(kept[newest], filler, needed)
    if total < best_price { (best, best_price) = (newest, total) }

    // The rest can't cost less than it would at the filler's price per unit. So to save a cent,
    // another pack's premium has to fit in this.
    room = (best_price - 1 - price) * filler.size - i128(short_by) * filler.price
    tries += list_larger_sets(edit waiting, kept, extras, price, room)
    if tries > most_tries { fail GaveUp {} }

    spec (known, listed) =
      (Known { filler, kept, needed, budget: best_price - 1 }, waiting.entries())
    proof stays_listed(before, was, known, listed, extras, newest)
    proof newest_is_listed(known, listed, extras, room)
    next = pop_useful(edit waiting, edit frontier, best_price) else {
      proof stays_listed_after_pop(known, listed, known, [], extras, frontier.added)
      proof finishes(known, extras, packs)
      break
    }

    price = next.key
    kept.push(next.value)
    proof stays_listed_after_pop(
      known,
      listed,
      Known { filler, kept, needed, budget: best_price - 1 },
      waiting.entries(),
      extras,
      frontier.added,
    )
  }

  // Nothing is cheaper than the best set, or than the ceiling if no set was under it.
  prove not can_buy(packs, needed, best_price - 1)
  if best_price == ceiling { return none }
  fillers = max(needed - kept[best].size, 0).ceil_div(filler.size)

  // The best set with its filler is enough, and has that price.
  prove kept[best].size + fillers * filler.size >= needed
  prove kept[best].price + fillers * filler.price == best_price
  counts_of(packs, extras, kept, best, fillers)
}

// Adds each extra whose premium fits in `room` to the newest kept set, which costs `price`. Returns
// how many it tried.
fn list_larger_sets(
  edit waiting: Waiting,
  kept: [ExtraSet],
  extras: [Extra],
  price: Int,
  room: i128,
) -> Size {
  proved require waiting.is_valid() and kept.size >= 1 and kept[kept.size - 1].price == price
  proved require is_in_order_of_premium(extras)

  proved require every extra in extras { extra.pack.price >= 1 }
  proved require is_queue(waiting.entries(), kept, extras, price)

  claim waiting.is_valid() and result <= extras.size
  claim is_queue(waiting.entries(), kept, extras, price)

  claim loses_none((old waiting).entries(), waiting.entries())

  claim every last in 0..extras.size {
    if last <= kept[kept.size - 1].last and extras[last].premium <= room {
      is_waiting(
        waiting.entries(),
        kept[kept.size - 1].size + extras[last].pack.size,
        price + extras[last].pack.price,
      )
    }
  }

  parent = kept.size - 1
  set = kept[parent]
  for last in 0..set.last + 1 {
    extra = extras[last]
    if extra.premium > room { return last }
    larger_price = price + extra.pack.price
    offer(edit waiting, larger_price, ExtraSet {
      size: set.size + extra.pack.size,
      price: proof_only(larger_price),
      parent,
      last,
    })
  }

  set.last + 1
}

// Of two sets at one price, only the larger is worth a look.
fn offer(edit waiting: Waiting, price: Int, set: ExtraSet) {
  proved require waiting.is_valid()
  claim waiting.is_valid() and is_waiting(waiting.entries(), set.size, price)
  claim loses_none((old waiting).entries(), waiting.entries())

  claim every entry in waiting.entries() {
    (old waiting).entries().has(entry) or (entry.key == price and identical(entry.value, set))
  }

  edit rival = waiting.get_or_insert(price, set)
  if (set.size, -set.last) > (rival.size, -rival.last) { rival = set }
}

// Takes sets off the queue until one has no stand-in. Returns none if they reach `best_price`
// first.
fn pop_useful(
  edit waiting: Waiting,
  edit frontier: Frontier,
  best_price: i128,
) -> Entry<Int, ExtraSet>? {
  proved require waiting.is_valid()
  proved require every entry in waiting.entries() {
    every set in frontier.added { set.price <= entry.key }
  }

  claim waiting.is_valid() and frontier.filler == old frontier.filler
  claim if result is some(next) {
    (old waiting).entries().has(next)
      and next.key < best_price
      and frontier.added.size == (old frontier).added.size + 1
      and frontier.added == (old frontier).added + [Pack { size: next.value.size, price: next.key }]
      and every entry in waiting.entries() {
        (old waiting).entries().has(entry) and entry.key > next.key
      }
  } else {
    frontier.added == (old frontier).added
  }

  claim every entry in (old waiting).entries() {
    entry.key >= best_price
      or has_stand_in(frontier.added, frontier.filler, entry.value.size, entry.key)
      or (result is not none and waiting.entries().has(entry))
  }

  loop {
    invariant waiting.is_valid()
      and frontier.filler == old frontier.filler
      and frontier.added == (old frontier).added
    invariant every entry in waiting.entries() { (old waiting).entries().has(entry) }
    invariant every entry in (old waiting).entries() {
      waiting.entries().has(entry)
        or has_stand_in(frontier.added, frontier.filler, entry.value.size, entry.key)
    }

    next = try waiting.pop_first()
    if next.key >= best_price { return none }
    if frontier.add(Pack { size: next.value.size, price: next.key }) { return next }
  }
}

// Returns how many of each pack are in the kept set at `chosen`, with `fillers` more of the first.
fn counts_of(
  packs: [Pack],
  extras: [Extra],
  kept: [ExtraSet],
  chosen: Size,
  fillers: Size,
) -> List<Size> {
  require packs.size >= 1 and chosen < kept.size
  proved require is_tree(kept, extras)
  proved require every extra in extras { extra.at < packs.size and extra.pack == packs[extra.at] }
  claim result.size == packs.size
  claim mix_size(packs, result) == kept[chosen].size + fillers * packs[0].size
  claim mix_price(packs, result) == kept[chosen].price + fillers * packs[0].price

  var counts = List.filled(packs.size, Size(0)), at = chosen
  counts[0] = fillers
  while at != 0 {
    invariant mix_size(packs, counts) + kept[at].size == kept[chosen].size + fillers * packs[0].size
    invariant mix_price(packs, counts) + kept[at].price
      == kept[chosen].price + fillers * packs[0].price

    spec before = counts
    pack_at = extras[kept[at].last].at
    counts[pack_at] += 1
    proof mixes.one_count_changes(packs, before, counts, pack_at)
    at = kept[at].parent
  }

  counts
}

// Whether some cheapest mix has as many of the first pack as fit in what's needed. That's so if its
// discount on the next best price per unit would pay for one of that next pack, as a pallet's does.
fn is_plainly_best(packs: [Pack], needed: Size) -> Bool {
  (first, next) = (packs[0], packs.get(1) else return true)
  first.size > needed
    or first.price == 0
    or premium_over(next, first) >= i128(next.price) * next.size
}

fn total_price(packs: [Pack], counts: [Size]) -> i128 {
  require counts.size <= packs.size
  claim result == mix_price(packs, counts)

  var total: i128 = 0
  for at, count in counts {
    invariant total + mix_price(packs[at..], counts[at..]) == mix_price(packs, counts)

    total += i128(count) * packs[at].price
  }

  total
}

// A way to finish a mix, with `counts` of the packs from `at` on. `price` is the whole mix's.
data Ending { at: Size, counts: List<Size>, price: i128 }

// No pack has a better price per unit than one before it.
pub spec fn is_in_order_of_value(packs: [Pack]) -> Bool {
  every j in 0..packs.size {
    every i in 0..j { premium(packs[j], packs[i]) >= 0 }
  }
}

// Returns how many of each pack to buy.
//
// Next to a bulk pack every other has a high premium, so the search could rule little out. Such
// packs are therefore settled first. Each takes as much as it can, and what's left over is covered
// by one more of it or by the packs after it.
pub fn settle_and_search(packs: [Pack], needed: Size, most_tries: Size = max_tries) -> List<Size> {
  require packs.size >= 1
  proved require is_in_order_of_value(packs)
  claim if succeeds {
    result.size == packs.size and is_cheapest(packs, result, needed)
  }

  claim if fails {
    packs.size >= 2 and any pack in packs { packs.size * price_alone(pack, needed) > most_tries }
  }

  var counts = List<Size>(), left = needed, spent: i128 = 0
  first_alone: List<Size> = [needed.ceil_div(packs[0].size)]
  var best = Ending { at: 0, counts: first_alone, price: total_price(packs, first_alone) }
  for at, pack in packs {
    invariant counts.size == at and (at == 0 or left > 0)
    invariant spent == mix_price(packs, counts) and left == needed - mix_size(packs, counts)
    invariant best.at <= at and best.at + best.counts.size <= packs.size
    invariant mix_size(packs, counts[..best.at] + best.counts) >= needed
    invariant mix_price(packs, counts[..best.at] + best.counts) == best.price

    // Any saving on the best so far would be made on what's left.
    invariant every budget in 0..best.price {
      if can_buy(packs, needed, budget) { can_buy(packs[at..], left, budget - spent) }
    }

    prove (packs.size - at) * price_alone(pack, left) <= packs.size * price_alone(pack, needed) by {
      mixes.less_costs_less(pack, left, needed)
    }

    is_settled = is_plainly_best(packs[at..], left)
    ending: List<Size> = if is_settled {
      [left.ceil_div(pack.size)]
    } else {
      search(packs[at..], left, most_tries)
    }

    price = spent + total_price(packs[at..], ending)
    proof mixes.mixes_add_up(packs, counts, ending)
    prove counts[..at] == counts
    if price < best.price { best = Ending { at, counts: ending, price } }
    if not is_settled {
      prove not can_buy(packs, needed, best.price - 1) by {
        mixes.buys_more(packs[at..], left, best.price - 1 - spent, left, price - 1 - spent)
      }

      break
    }

    count = left / pack.size
    prove packs[at..][1..] == packs[at + 1..]
    prove price == spent + left.ceil_div(pack.size) * pack.price
    prove every budget in 0..best.price {
      if can_buy(packs, needed, budget) {
        can_buy(packs[at + 1..], left % pack.size, budget - (spent + count * pack.price))
      }
    } by {
      settles(packs[at..], left, budget - spent)
    }

    proof mixes.mixes_add_up(packs, counts, [count])
    spec before = counts
    counts.push(count)
    prove counts[..best.at] == before[..best.at]
    spent += i128(count) * pack.price
    left %= pack.size
    if spent >= best.price { break }
  }

  prove not can_buy(packs, needed, best.price - 1)
  counts.truncate(best.at)
  counts.extend(best.counts)
  spec mix = counts
  counts.grow_to(packs.size, 0)
  prove counts == mix + counts[mix.size..]
  proof mixes.mixes_add_up(packs, mix, counts[mix.size..])
  proof mixes.none_of_each(packs[mix.size..], counts[mix.size..])
  counts
}
