// Why rounding up never costs money, and why the lines add up to the total. None of this is
// compiled.
part of plan

proof fn covers_whole_steps(purchases: [Purchase], unit: Unit) {
  require every purchase in purchases { purchase.product.unit == unit }
  claim covered(purchases) % unit.step.units == 0

  if purchases.last() is some(last) { covers_whole_steps(purchases[..purchases.size - 1], unit) }
}

// Packs hold whole steps, so any that hold the exact fraction also hold the quantity needed.
proof fn covers_needed(rival: [Purchase], entry: [Line], products: [Product], needed: Need) {
  require would_do(rival, entry, products), is_needed(needed, entry, entry[0].unit)
  claim covered(rival) >= needed.units

  covers_whole_steps(rival, entry[0].unit)
}

spec fn are_entries_of(materials: [Material], lines: [Line]) -> Bool {
  keys = entry_keys(lines)
  materials.size == keys.size and every at in 0..keys.size {
    materials[at].lines.map(each => each.line.value) == entry_of(keys[at], lines)
      and materials[at].lines.size >= 1
      and materials[at].lines[0].line.value.entry_key() == keys[at]
      and cents_of(materials[at].lines) == materials[at].cost.units
  }
}

proof fn have_the_lines(materials: [Material], lines: [Line], products: [Product]) {
  require materials.size == entry_keys(lines).size, are_right(materials, lines, products)
  claim are_entries_of(materials, lines)

  spec keys = entry_keys(lines)
  prove every at in 0..keys.size {
    materials[at].lines.map(each => each.line.value) == entry_of(keys[at], lines)
      and materials[at].lines.size >= 1
      and materials[at].lines[0].line.value.entry_key() == keys[at]
      and cents_of(materials[at].lines) == materials[at].cost.units
  } by {
    prove is_right(materials[at], entry_of(keys[at], lines), products)
    prove materials[at].lines[0].line.value == entry_of(keys[at], lines)[0]
  }
}

proof fn is_next_in_entry(lines: [Line], at: Int) {
  require 0 <= at < lines.size

  spec entry = entry_of(lines[at].entry_key(), lines)
  spec earlier = entry_of(lines[at].entry_key(), lines[..at])
  claim earlier.size < entry.size and entry[earlier.size] == lines[at]
}

proof fn lines_add_up(priced: [PricedLine], lines: [Line], materials: [Material]) {
  require are_entries_of(materials, lines), are_priced_by(priced, lines, materials)
  claim cents_of(priced) == total_of(materials)

  groups.totals_add_up(
    priced,
    each => each.line.value.entry_key(),
    each => each.cost.units,
    entry_keys(lines),
    materials.map(material => material.cost.units),
  )
  prove every each in priced { entry_keys(lines).has(each.line.value.entry_key()) }
}

// An entry that takes the total over its limit costs something, so it needs a product that's sold.
proof fn is_too_costly(material: Material, entry: [Line], products: [Product], spent: Int) {
  require is_right(material, entry, products), spent < too_many_cents <= spent + material.cost.units
  claim is_true_of(:too_costly, entry, products, spent)

  wants.nothing_needs_nothing(material.needed, entry, material.unit)
  prove material.purchases.size >= 1
  prove material.purchases[0].product.is_for(entry[0].material, entry[0].unit)
  prove is_sold(products, entry[0].material, entry[0].unit)
}

proof fn filter_keeps_count<T: Exact>(
  items: [T],
  kept: [T],
  keeps: fn(T) -> Bool,
  counts: fn(T) -> Bool,
) {
  require kept == items.filter(keeps),
    every item in items {
      if counts(item) { keeps(item) }
    }

  claim kept.count(counts) == items.count(counts)
}
