// Turns a takeoff into what to buy, and prices it.
import json { Json }
import ./measure { Amount, Cost, Money, Quantity, Unit }
import ./packs { Purchase, are_from, covered, has_many_mixes, has_no_spare, is_sold, price_of }
import ./product { Product, material_key }
import ./takeoff { Line }
import ./wants { is_enough }

part proofs/plan

// What to buy for one line of a takeoff. `covered` is how much the purchases hold.
pub data Material {
  takeoff: Line,
  needed: Quantity,
  covered: Amount,
  purchases: List<Purchase>,
  cost: Cost,
}

pub Material is Json

pub data Plan { materials: List<Material>, total: Cost }

pub type Reason = no_product | too_many_mixes | too_costly
pub data Unplanned { at: Size, reason: Reason }

// Whether buying these would do for a line: they're its own products, and hold its takeoff and
// waste.
spec fn would_do(purchases: [Purchase], line: Line, products: [Product]) -> Bool {
  are_from(purchases, products, line.material, line.unit) and is_enough(covered(purchases), [line])
}

// Nothing that would do for the line costs less than `cents`.
spec fn costs_at_least(line: Line, products: [Product], cents: Int) -> Bool {
  every rival: List<Purchase> {
    if would_do(rival, line, products) { price_of(rival) >= cents }
  }
}

// All that an estimator is promised about a line.
spec fn is_right(material: Material, line: Line, products: [Product]) -> Bool {
  material.takeoff == line
    and is_enough(material.needed.units, [line])
    and not is_enough(material.needed.units - line.unit.step.units, [line])
    and material.needed.units % line.unit.step.units == 0
    and material.covered.units == covered(material.purchases)
    and material.covered >= material.needed
    and has_no_spare(material.purchases, material.needed)
    and material.cost.units == price_of(material.purchases)
    and would_do(material.purchases, line, products)
    and costs_at_least(line, products, material.cost.units)
}

spec fn total_of(materials: [Material]) -> Int { materials.sum(material => material.cost.units) }

spec fn are_right(materials: [Material], lines: [Line], products: [Product]) -> Bool {
  materials.size == lines.size
    and every at in 0..lines.size { is_right(materials[at], lines[at], products) }
}

// A total has to be under this many cents.
const too_many_cents = 1_000_000_000_000_000

// Whether the reason is true of a line, once the lines before it have cost `spent`.
spec fn Reason.holds(self, line: Line, products: [Product], spent: Int) -> Bool {
  line.quantity > 0 and match self {
    :no_product => not is_sold(products, line.material, line.unit)
    :too_many_mixes => wants.quantity_needed([line], line.unit) is some(needed)
      and has_many_mixes(products, line.material, line.unit, needed)
    :too_costly => is_sold(products, line.material, line.unit)
      and costs_at_least(line, products, too_many_cents - spent)
  }
}

// Plans every line of a valid takeoff, or fails with the first that it can't.
pub fn for_takeoff(lines: [Line], products: [Product]) -> Plan {
  claim if succeeds { are_right(result.materials, lines, products) }
  claim if succeeds { result.total.units == total_of(result.materials) }

  // The reason is true of the line that it names, and all the lines before that could be bought.
  claim if fails Unplanned { at, reason } {
    at < lines.size and any earlier: List<Material> {
      are_right(earlier, lines[..at], products)
        and total_of(earlier) < too_many_cents
        and reason.holds(lines[at], products, total_of(earlier))
    }
  }

  by_material = products.group_by(product => material_key(product.material))
  var materials = List<Material>(), total: Cost = 0
  for at, line in lines {
    invariant are_right(materials, lines[..at], products) and total.units == total_of(materials)

    offers: [Product] = by_material.get(material_key(line.material)) else []
    prove every product in offers { products.has(product) }
    prove every product in products {
      if product.is_for(line.material, line.unit) { offers.has(product) }
    }

    prove offers.count(product => product.is_for(line.material, line.unit))
      == products.count(product => product.is_for(line.material, line.unit))
    material = for_line(line, offers) catch reason {
      prove reason.holds(line, products, total_of(materials))
      fail Unplanned { at, reason }
    }

    prove is_right(material, line, products)
    total = Cost.of(total + material.cost) else {
      prove Reason.too_costly.holds(line, products, total_of(materials))
      fail Unplanned { at, reason: :too_costly }
    }

    materials.push(material)
  }

  Plan { materials, total }
}

fn for_line(line: Line, products: [Product]) -> Material {
  claim if succeeds { is_right(result, line, products) }
  claim if fails Reason(reason) { reason.holds(line, products, 0) }

  // Nobody runs out on site: the packs hold the takeoff and its waste, before any rounding.
  claim if succeeds { is_enough(covered(result.purchases), [line]) }

  needed =
    wants.quantity_needed([line], line.unit) else panic("a takeoff is validated before it's saved")
  purchases = packs.choose(products, line.material, line.unit, needed) catch refusal {
    fail match refusal {
      :no_product => Reason.no_product
      :too_many_mixes => Reason.too_many_mixes
    }
  }

  prove every rival: List<Purchase> {
    if would_do(rival, line, products) { covered(rival) >= needed.units }
  } by {
    covers_needed(rival, line, products, needed)
  }

  held = purchases.sum(purchase => purchase.packs * purchase.product.pack_size.units)
  cost = cost_of(purchases) else fail Reason.too_costly
  Material { takeoff: line, needed, covered: Amount.units(held), purchases, cost }
}

pub fn cost_of(purchases: [Purchase]) -> Cost? {
  claim if result is some(cost) { cost.units == price_of(purchases) }
  claim (result is none) == (price_of(purchases) >= too_many_cents)

  cents = purchases.sum(purchase => i128(purchase.packs) * purchase.product.price.units)
  Cost.of(Money.units(try Int.of(cents)))
}
