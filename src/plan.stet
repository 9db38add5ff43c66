// Turns a takeoff into what to buy, and prices it.
import json { Json }
import ./measure { Amount, Cost, Money, Quantity, Unit }
import ./packs { Purchase, are_from, covered, has_no_spare, price_of }
import ./product { Product, material_key }
import ./takeoff { Line }
import ./waste { is_enough }

part proofs/plan

// What to buy for one line of a takeoff. `covered` is how much the purchases hold.
pub data Material {
  takeoff: Line,
  needed: Quantity,
  covered: Amount,
  purchases: List<Purchase>,
  cost: Cost,
}

pub Material is Json

pub data Plan { materials: List<Material>, total: Cost }

pub type Reason = no_product | too_many_mixes | too_costly
pub data Unplanned { at: Size, reason: Reason }

// Whether buying these would do for a line: they're its own products, and hold its takeoff and
// waste.
spec fn would_do(purchases: [Purchase], line: Line, products: [Product]) -> Bool {
  are_from(purchases, products, line.material, line.unit)
    and is_enough(covered(purchases), line.quantity, line.waste)
}

// Nothing that would do for the line costs less than `cents`.
spec fn costs_at_least(line: Line, products: [Product], cents: Int) -> Bool {
  every rival: List<Purchase> {
    if would_do(rival, line, products) { price_of(rival) >= cents }
  }
}

// All that an estimator is promised about a line.
spec fn is_right(material: Material, line: Line, products: [Product]) -> Bool {
  material.takeoff == line
    and is_enough(material.needed.units, line.quantity, line.waste)
    and not is_enough(material.needed.units - line.unit.step.units, line.quantity, line.waste)
    and material.needed.units % line.unit.step.units == 0
    and material.covered.units == covered(material.purchases)
    and material.covered >= material.needed
    and has_no_spare(material.purchases, material.needed)
    and material.cost.units == price_of(material.purchases)
    and would_do(material.purchases, line, products)
    and costs_at_least(line, products, material.cost.units)
}

// Plans every line of a valid takeoff, or fails with the first that it can't.
pub fn for_takeoff(lines: [Line], products: [Product]) -> Plan {
  claim if succeeds {
    result.materials.size == lines.size
      and every at in 0..lines.size { is_right(result.materials[at], lines[at], products) }
  }

  claim if succeeds {
    result.total.units == result.materials.sum(material => material.cost.units)
  }

  by_material = products.group_by(product => material_key(product.material))
  var materials = List<Material>(), total: Cost = 0
  for at, line in lines {
    offers: [Product] = by_material.get(material_key(line.material)) else []
    material = for_line(line, offers) catch reason { fail Unplanned { at, reason } }
    total = Cost.of(total + material.cost) else fail Unplanned { at, reason: :too_costly }
    materials.push(material)
  }

  Plan { materials, total }
}

fn for_line(line: Line, products: [Product]) -> Material {
  claim if succeeds { is_right(result, line, products) }

  // Nobody runs out on site: the packs hold the takeoff and its waste, before any rounding.
  claim if succeeds {
    is_enough(covered(result.purchases), line.quantity, line.waste)
  }

  needed = waste.quantity_needed(line.quantity, line.waste, line.unit)
    else panic("a takeoff is validated before it's saved")
  purchases = packs.choose(products, line.material, line.unit, needed) catch refusal {
    fail match refusal {
      :no_product => Reason.no_product
      :too_many_mixes => Reason.too_many_mixes
    }
  }

  prove every rival: List<Purchase> {
    if would_do(rival, line, products) { covered(rival) >= needed.units }
  } by {
    covers_needed(rival, line, products, needed)
  }

  held = purchases.sum(purchase => purchase.packs * purchase.product.pack_size.units)
  cost = cost_of(purchases) else fail Reason.too_costly
  Material { takeoff: line, needed, covered: Amount.units(held), purchases, cost }
}

pub fn cost_of(purchases: [Purchase]) -> Cost? {
  claim if result is some(cost) { cost.units == price_of(purchases) }

  cents = purchases.sum(purchase => i128(purchase.packs) * purchase.product.price.units)
  Cost.of(Money.units(try Int.of(cents)))
}
