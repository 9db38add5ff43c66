// Why rounding up never costs money. None of this is compiled.
part of plan

proof fn covers_whole_steps(purchases: [Purchase], unit: Unit) {
  require every purchase in purchases { purchase.product.unit == unit }
  claim covered(purchases) % unit.step.units == 0

  if purchases.last() is some(last) { covers_whole_steps(purchases[..purchases.size - 1], unit) }
}

// Packs hold whole steps, so any that hold the exact fraction also hold the quantity needed.
proof fn covers_needed(rival: [Purchase], line: Line, products: [Product], needed: Quantity) {
  require would_do(rival, line, products), needed.units % line.unit.step.units == 0
  require not is_enough(needed.units - line.unit.step.units, [line])
  claim covered(rival) >= needed.units

  covers_whole_steps(rival, line.unit)
}
