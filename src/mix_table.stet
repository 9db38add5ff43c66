// The cheapest mix of packs, from a table of the lowest price for every amount up to the one that's
// needed. That's usually far slower than mix_search.stet, but no prices can defeat it.
import ./mixes { Pack, can_buy, is_cheapest, mix_price, mix_size }

part proofs/mix_table

// The table has 8 bytes for each step, and every pack takes a pass over it. At these limits that's
// 40 MB and about half a second.
const max_steps = 5_000_000
const max_work = 100 * max_steps

// The price of an amount before any pack is allowed. No mix costs this much.
const out_of_reach = 1 << 61
type Cents = Int where 0 <= it <= out_of_reach

// How many prices the table would compare, or none if it would be too large.
pub fn work(pack_count: Size, needed: Size, step: Size) -> Size? {
  require step >= 1

  steps = needed.ceil_div(step)
  if steps <= max_steps and pack_count * steps <= max_work { pack_count * steps } else { none }
}

// Returns how many of each pack to buy. Each holds a whole number of `step`s.
pub fn fill_and_trace(packs: [Pack], needed: Size, step: Size) -> List<Size> {
  require packs.size >= 1, step >= 1, needed.ceil_div(step) <= max_steps
  proved require every pack in packs { pack.size % step == 0 and pack.price <= 1_000_000_000 }
  claim result.size == packs.size and is_cheapest(packs, result, needed)

  in_steps = packs.map(pack => Pack { size: pack.size / step, price: pack.price })
  steps = needed.ceil_div(step)
  counts = trace_back(in_steps, lowest_prices(in_steps, steps))
  proof mix_scales(packs, in_steps, step, counts)
  proof none_is_lower(packs, in_steps, step, needed, steps, mix_price(packs, counts) - 1)
  counts
}

fn lowest_prices(packs: [Pack], needed: Size) -> List<Cents> {
  claim result.size == needed + 1 and is_table_of(result, packs)

  var table = List.filled(needed + 1, Cents(out_of_reach))
  table[0] = 0
  for at, pack in reverse packs {
    invariant is_table_of(table, packs[at..])  // It has the prices for the packs done so far.

    allow(edit table, pack.size, pack.price, proof_only(packs[at..]))
  }

  table
}

// Lowers each price that one more kind of pack can.
simd fn allow(edit table: [Cents], size: Size, price: Cents, packs: ProofOnly<List<Pack>>) {
  proved require packs.size >= 1 and packs[0].size == size and packs[0].price == price
  proved require is_table_of(table, packs[1..])
  claim is_table_of(table, packs)

  for amount in 0..min(size, table.size) { table[amount] = min(table[amount], price) }

  for amount in size..table.size {
    invariant every other in 0..table.size {
      table[other] == lowest(if other < amount { packs } else { packs[1..] }, other)
    }

    table[amount] = min(table[amount], table[amount - size] + price)
  }
}

// Returns a mix that covers the table's last amount at its price, by taking off a pack at a time.
fn trace_back(packs: [Pack], table: [Cents]) -> List<Size> {
  require table.size >= 1
  spec needed = table.size - 1
  proved require is_table_of(table, packs)
  proved require packs.size >= 1 and needed * packs[0].price < out_of_reach
  claim result.size == packs.size
  claim mix_size(packs, result) >= needed and mix_price(packs, result) <= lowest(packs, needed)

  var counts = List.filled(packs.size, Size(0)), left = table.size - 1
  while left > 0 {
    invariant mix_size(packs, counts) + left >= needed
    invariant mix_price(packs, counts) + table[left] <= table[needed]

    // No claim needs these steps, but they show that there's always such a pack.
    proof is_in_reach(packs, needed)
    proof has_last_pack(packs, left)
    prove any pack in packs { pack.price + table[max(left - pack.size, 0)] <= table[left] }
    at = packs.find_where(pack => pack.price + table[max(left - pack.size, 0)] <= table[left])
      else panic("each price in the table came from some pack")
    spec before = counts
    counts[at] += 1
    proof mixes.one_count_changes(packs, before, counts, at)
    left = max(left - packs[at].size, 0)
  }

  counts
}
