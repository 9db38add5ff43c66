// Why the table has the lowest prices, and a mix for each. None of this is compiled.
part of mix_table

// The cheapest mix has none of the first pack, or it has one and the cheapest mix for the rest.
spec fn lowest(packs: [Pack], amount: Int) -> Int {
  decreases (packs.size, max(amount, 0))
  claim result >= 0

  if amount <= 0 { return 0 }
  if packs.size == 0 { return out_of_reach }
  min(lowest(packs[1..], amount), packs[0].price + lowest(packs, amount - packs[0].size))
}

spec fn is_table_of(table: [Cents], packs: [Pack]) -> Bool {
  every amount in 0..table.size { table[amount] == lowest(packs, amount) }
}

proof fn is_in_reach(packs: [Pack], amount: Int) {
  require packs.size >= 1
  decreases max(amount, 0)
  claim lowest(packs, amount) <= max(amount, 0) * packs[0].price

  if amount > 0 { is_in_reach(packs, amount - packs[0].size) }
}

// Each price is that of some pack, and of the cheapest mix for the rest.
proof fn has_last_pack(packs: [Pack], amount: Int) {
  require amount > 0, lowest(packs, amount) < out_of_reach
  claim any pack in packs {
    pack.price + lowest(packs, amount - pack.size) <= lowest(packs, amount)
  }

  if lowest(packs, amount) == lowest(packs[1..], amount) { has_last_pack(packs[1..], amount) }
}

// These are the same packs, with their sizes counted in steps.
spec fn are_in_steps(packs: [Pack], in_steps: [Pack], step: Int) -> Bool {
  step >= 1 and in_steps.size == packs.size and every at in 0..packs.size {
    in_steps[at].size * step == packs[at].size and in_steps[at].price == packs[at].price
  }
}

proof fn mix_scales(packs: [Pack], in_steps: [Pack], step: Int, counts: [Size]) {
  require are_in_steps(packs, in_steps, step)
  claim mix_size(packs, counts) == mix_size(in_steps, counts) * step
  claim mix_price(packs, counts) == mix_price(in_steps, counts)

  if packs.size > 0 and counts.size > 0 { mix_scales(packs[1..], in_steps[1..], step, counts[1..]) }
}

// Packs hold whole steps, so no mix covers `needed` for less than the price of the step it's in.
proof fn none_is_lower(
  packs: [Pack],
  in_steps: [Pack],
  step: Int,
  needed: Int,
  steps: Int,
  budget: Int,
) {
  require are_in_steps(packs, in_steps, step), (steps - 1) * step < needed
  decreases (packs.size, max(needed, 0))
  claim if can_buy(packs, needed, budget) { lowest(in_steps, steps) <= budget }

  if packs.size > 0 and needed > 0 {
    spec (size, price) = (packs[0].size, packs[0].price)
    none_is_lower(packs[1..], in_steps[1..], step, needed, steps, budget)
    none_is_lower(packs, in_steps, step, needed - size, steps - in_steps[0].size, budget - price)
  }
}
