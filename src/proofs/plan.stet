// Why rounding up never costs money, and why the lines add up to the total. None of this is
// compiled.
part of plan

proof fn covers_whole_steps(purchases: [Purchase], unit: Unit) {
  require every purchase in purchases { purchase.product.unit == unit }
  claim covered(purchases) % unit.step.units == 0

  if purchases.last() is some(last) { covers_whole_steps(purchases[..purchases.size - 1], unit) }
}

// Packs hold whole steps, so any that hold the exact fraction also hold the quantity needed.
proof fn covers_needed(rival: [Purchase], entry_lines: [Line], products: [Product], needed: Need) {
  require would_do(rival, entry_lines, products),
    is_needed(needed, entry_lines, entry_lines[0].unit)
  claim covered(rival) >= needed.units

  covers_whole_steps(rival, entry_lines[0].unit)
}

spec fn are_entries_of(entries: [Entry], lines: [Line]) -> Bool {
  keys = entry_keys(lines)
  entries.size == keys.size and every at in 0..keys.size {
    entries[at].lines.map(each => each.line.value) == lines_of_entry(keys[at], lines)
      and entries[at].lines.size >= 1
      and entries[at].lines[0].line.value.entry_key() == keys[at]
      and cents_of(entries[at].lines) == entries[at].cost.units
  }
}

proof fn have_the_lines(entries: [Entry], lines: [Line], products: [Product]) {
  require entries.size == entry_keys(lines).size, are_right(entries, lines, products)
  claim are_entries_of(entries, lines)

  spec keys = entry_keys(lines)
  prove every at in 0..keys.size {
    entries[at].lines.map(each => each.line.value) == lines_of_entry(keys[at], lines)
      and entries[at].lines.size >= 1
      and entries[at].lines[0].line.value.entry_key() == keys[at]
      and cents_of(entries[at].lines) == entries[at].cost.units
  } by {
    prove is_right(entries[at], lines_of_entry(keys[at], lines), products)
    prove entries[at].lines[0].line.value == lines_of_entry(keys[at], lines)[0]
  }
}

proof fn is_next_in_entry(lines: [Line], at: Int) {
  require 0 <= at < lines.size

  spec entry_lines = lines_of_entry(lines[at].entry_key(), lines)
  spec earlier = lines_of_entry(lines[at].entry_key(), lines[..at])
  claim earlier.size < entry_lines.size and entry_lines[earlier.size] == lines[at]
}

proof fn lines_add_up(priced: [PricedLine], lines: [Line], entries: [Entry]) {
  require are_entries_of(entries, lines), are_priced_by(priced, lines, entries)
  claim cents_of(priced) == total_of(entries)

  groups.totals_add_up(
    priced,
    each => each.line.value.entry_key(),
    each => each.cost.units,
    entry_keys(lines),
    entries.map(entry => entry.cost.units),
  )
  prove every each in priced { entry_keys(lines).has(each.line.value.entry_key()) }
}

// An entry that takes the total over its limit costs something, so it needs a product that's sold.
proof fn is_too_costly(entry: Entry, entry_lines: [Line], products: [Product], spent: Int) {
  require is_right(entry, entry_lines, products), spent < too_many_cents <= spent + entry.cost.units
  claim is_true_of(:too_costly, entry_lines, products, spent)

  wants.nothing_needs_nothing(entry.needed, entry_lines, entry.unit)
  prove entry.purchases.size >= 1
  prove entry.purchases[0].product.is_for(entry_lines[0].material, entry_lines[0].unit)
  prove is_sold(products, entry_lines[0].material, entry_lines[0].unit)
}

proof fn filter_keeps_count<T: Exact>(
  items: [T],
  kept: [T],
  keeps: fn(T) -> Bool,
  counts: fn(T) -> Bool,
) {
  require kept == items.filter(keeps),
    every item in items {
      if counts(item) { keeps(item) }
    }

  claim kept.count(counts) == items.count(counts)
}
