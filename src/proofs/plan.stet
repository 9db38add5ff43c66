// Why rounding up never costs money. None of this is compiled.
part of plan

proof fn covers_whole_steps(purchases: [Purchase], unit: Unit) {
  require every purchase in purchases { purchase.product.unit == unit }
  claim covered(purchases) % unit.step.units == 0

  if purchases.last() is some(last) { covers_whole_steps(purchases[..purchases.size - 1], unit) }
}

// Packs hold whole steps, so any that hold the exact fraction also hold the quantity needed.
proof fn covers_needed(rival: [Purchase], entry: [Line], products: [Product], needed: Quantity) {
  require would_do(rival, entry, products), is_needed(needed, entry, entry[0].unit)
  claim covered(rival) >= needed.units

  covers_whole_steps(rival, entry[0].unit)
}
