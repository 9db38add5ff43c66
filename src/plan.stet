// Turns a takeoff into what to buy, and prices it.
import format { Flat }
import json { Json }
import ./groups
import ./measure { Amount, Cost, Money, Need, Unit }
import ./names { Name }
import ./packs { Purchase, are_from, covered, has_many_mixes, has_no_spare, is_sold, price_of }
import ./product { Product }
import ./refusals { Reason, Unplanned }
import ./rooms { Room, are_rooms_of, cents_of }
import ./shares { are_fair, favor_largest_losses }
import ./takeoff { EntryKey, Line, PricedLine, entry_keys, lines_of_entry }
import ./wants { exact_weights, is_enough, is_needed }

part proofs/plan

// One entry of a shopping list, which is what to buy for the lines of one material and unit.
// `covered` is how much the purchases hold, and `takeoff` is the line if there's just one.
pub data Entry {
  material: Name,
  unit: Unit,
  takeoff: Line?,
  lines: List<PricedLine>,
  needed: Need,
  covered: Amount,
  purchases: List<Purchase>,
  cost: Cost,
}

pub Entry is Json

// What to buy, and what each room and the whole job cost.
pub data Bill { entries: List<Entry>, rooms: List<Room>, total: Cost }
pub Bill is Json { entries as "materials" }

// `lines` has the lines of all the bill's entries, in the takeoff's order.
pub data Plan { bill: Bill, lines: List<PricedLine> }

// Whether buying these would do for an entry's lines: they're its own products, and nobody runs out
// on site, since they hold every room's takeoff and waste before any rounding.
spec fn would_do(purchases: [Purchase], entry_lines: [Line], products: [Product]) -> Bool {
  entry_lines.size >= 1
    and are_from(purchases, products, entry_lines[0].material, entry_lines[0].unit)
    and is_enough(covered(purchases), entry_lines)
}

// Nothing that would do for the entry costs less than `cents`.
spec fn costs_at_least(entry_lines: [Line], products: [Product], cents: Int) -> Bool {
  every rival: List<Purchase> {
    if would_do(rival, entry_lines, products) { price_of(rival) >= cents }
  }
}

// These are the entry's lines, and each has its share of the cost.
spec fn share_cost(priced: [PricedLine], entry_lines: [Line], cost: Cost) -> Bool {
  costs = priced.map(each => each.cost)
  priced.map(each => each.line.value) == entry_lines
    and are_fair(costs, cost, exact_weights(entry_lines))
    and favor_largest_losses(costs, cost, exact_weights(entry_lines))
}

// All that an estimator is promised about an entry.
spec fn is_right(entry: Entry, entry_lines: [Line], products: [Product]) -> Bool {
  entry_lines.size >= 1
    and entry.material == entry_lines[0].material
    and entry.unit == entry_lines[0].unit
    and entry.takeoff == (if entry_lines.size == 1 { some(entry_lines[0]) } else { none })
    and share_cost(entry.lines, entry_lines, entry.cost)
    and is_needed(entry.needed, entry_lines, entry.unit)
    and entry.covered.units == covered(entry.purchases)
    and entry.covered >= entry.needed
    and has_no_spare(entry.purchases, entry.needed)
    and entry.cost.units == price_of(entry.purchases)
    and would_do(entry.purchases, entry_lines, products)
    and costs_at_least(entry_lines, products, entry.cost.units)
}

spec fn total_of(entries: [Entry]) -> Int { entries.sum(entry => entry.cost.units) }

// These are right for the takeoff's first entries, in order.
spec fn are_right(entries: [Entry], lines: [Line], products: [Product]) -> Bool {
  keys = entry_keys(lines)
  entries.size <= keys.size and every at in 0..entries.size {
    is_right(entries[at], lines_of_entry(keys[at], lines), products)
  }
}

// A total has to be under this many cents.
const too_many_cents = 1_000_000_000_000_000

// Whether the reason is true of an entry, once the entries before it have cost `spent`.
spec fn is_true_of(reason: Reason, entry_lines: [Line], products: [Product], spent: Int) -> Bool {
  first = entry_lines.first() else return false
  entry_lines.any(line => line.quantity > 0) and match reason {
    :no_product => not is_sold(products, first.material, first.unit)
    :too_many_mixes => any needed: Need {
      is_needed(needed, entry_lines, first.unit)
        and has_many_mixes(products, first.material, first.unit, needed)
    }
    :too_costly => is_sold(products, first.material, first.unit)
      and costs_at_least(entry_lines, products, too_many_cents - spent)
  }
}

// The first entries could be bought as `earlier`, and the reason is true of the next. `at` is that
// one's first line that has a quantity.
spec fn is_refused_after(
  earlier: [Entry],
  at: Int,
  reason: Reason,
  lines: [Line],
  products: [Product],
) -> Bool {
  keys = entry_keys(lines)
  earlier.size < keys.size
    and are_right(earlier, lines, products)
    and total_of(earlier) < too_many_cents
    and is_true_of(reason, lines_of_entry(keys[earlier.size], lines), products, total_of(earlier))
    and is_first_with_quantity(at, keys[earlier.size], lines)
}

// Plans every entry of a saved takeoff, or fails with the first that it can't.
pub fn for_takeoff(lines: [Line], products: [Product]) -> Plan {
  spec keys = entry_keys(lines)
  claim if succeeds {
    result.bill.entries.size == keys.size and are_right(result.bill.entries, lines, products)
  }

  claim if succeeds { result.bill.total.units == total_of(result.bill.entries) }
  claim if succeeds { are_priced_by(result.lines, lines, result.bill.entries) }
  claim if succeeds { are_rooms_of(result.bill.rooms, result.lines) }
  claim if succeeds {
    result.bill.rooms.sum(each => each.cost.units) == result.bill.total.units
  }

  claim if fails Unplanned { at, reason } {
    any earlier: List<Entry> { is_refused_after(earlier, at, reason, lines, products) }
  }

  by_material = products.group_by(product => names.key(product.material))
  var entries = List<Entry>(), total: Cost = 0
  for at, entry_lines in takeoff.group_by_entry(lines) {
    invariant entries.size == at and are_right(entries, lines, products)
    invariant total.units == total_of(entries)

    first = entry_lines[0]
    prove entry_lines == lines_of_entry(keys[at], lines) and first.entry_key() == keys[at]
    offers: [Product] = by_material.get(names.key(first.material)) else []
    prove every product in offers { products.has(product) }
    prove every product in products {
      if product.is_for(first.material, first.unit) { offers.has(product) }
    }

    prove offers.count(product => product.is_for(first.material, first.unit))
        == products.count(product => product.is_for(first.material, first.unit)) by {
      filter_keeps_count(
        products,
        offers,
        product => names.key(product.material) == names.key(first.material),
        product => product.is_for(first.material, first.unit),
      )
    }

    entry = for_entry(entry_lines, offers) catch reason {
      prove is_true_of(reason, entry_lines, products, total_of(entries))
      named = first_with_quantity(first.entry_key(), lines)
      prove is_refused_after(entries, named, reason, lines, products)
      fail Unplanned { at: named, reason }
    }

    prove is_right(entry, entry_lines, products)
    total = Cost.of(total + entry.cost) else {
      proof is_too_costly(entry, entry_lines, products, total_of(entries))
      named = first_with_quantity(first.entry_key(), lines)
      prove is_refused_after(entries, named, :too_costly, lines, products)
      fail Unplanned { at: named, reason: :too_costly }
    }

    entries.push(entry)
  }

  proof have_the_lines(entries, lines, products)
  priced = in_takeoff_order(lines, entries)
  proof lines_add_up(priced, lines, entries)
  Plan { bill: Bill { entries, rooms: rooms.add_up(priced), total }, lines: priced }
}

// These are the takeoff's lines in order, each at the cost that it has in its entry.
spec fn are_priced_by(priced: [PricedLine], lines: [Line], entries: [Entry]) -> Bool {
  keys = entry_keys(lines)
  priced.map(each => each.line.value) == lines
    and entries.size == keys.size
    and every at in 0..keys.size { entries[at].lines == priced_in(keys[at], priced) }
}

spec fn priced_in(key: EntryKey, priced: [PricedLine]) -> [PricedLine] {
  priced.filter(each => each.line.value.entry_key() == key)
}

// Each line takes the next of its entry's priced lines.
fn in_takeoff_order(lines: [Line], entries: [Entry]) -> List<PricedLine> {
  proved require are_entries_of(entries, lines)
  claim are_priced_by(result, lines, entries)

  spec keys = entry_keys(lines)
  var positions = Map<EntryKey, Int>()
  for at, entry in entries {
    invariant every earlier in 0..at { positions.get(keys[earlier]) == earlier }

    positions[entry.lines[0].line.value.entry_key()] = at
  }

  var priced = List<PricedLine>(), taken = List.filled(entries.size, 0)
  for done, line in lines {
    invariant priced.map(each => each.line.value) == lines[..done] and taken.size == entries.size
    invariant every i in 0..keys.size {
      taken[i] == lines_of_entry(keys[i], lines[..done]).size
        and taken[i] <= entries[i].lines.size
        and priced_in(keys[i], priced) == entries[i].lines[..taken[i]]
    }

    at = positions.get(line.entry_key()) else panic("every line is in an entry")
    prove keys.has(line.entry_key())
    prove 0 <= at < keys.size and keys[at] == line.entry_key()
    proof is_next_in_entry(lines, done)
    prove entries[at].lines.map(each => each.line.value) == lines_of_entry(keys[at], lines)
    prove entries[at].lines[taken[at]].line.value == line
    priced.push(entries[at].lines[taken[at]])
    taken[at] += 1
  }

  priced
}

spec fn is_first_with_quantity(at: Int, key: EntryKey, lines: [Line]) -> Bool {
  0 <= at < lines.size
    and lines[at].entry_key() == key
    and lines[at].quantity > 0
    and every line in lines[..at] { line.quantity == 0 or line.entry_key() != key }
}

// Returns the position of the line that's named if this entry is refused.
fn first_with_quantity(key: EntryKey, lines: [Line]) -> Size {
  claim is_first_with_quantity(result, key, lines)

  lines.find_where(line => line.quantity > 0 and line.entry_key() == key)
    else panic("an entry that needs nothing isn't refused")
}

fn for_entry(entry_lines: [Line], products: [Product]) -> Entry {
  require entry_lines.size >= 1
  claim if succeeds { is_right(result, entry_lines, products) }
  claim if fails Reason(reason) { is_true_of(reason, entry_lines, products, 0) }

  first = entry_lines[0]
  needed = wants.quantity_needed(entry_lines, first.unit)
    else panic("each line was within the limit when it was saved")
  proof wants.nothing_needs_nothing(needed, entry_lines, first.unit)
  purchases = packs.choose(products, first.material, first.unit, needed)
  prove every rival: List<Purchase> {
    if would_do(rival, entry_lines, products) { covered(rival) >= needed.units }
  } by {
    covers_needed(rival, entry_lines, products, needed)
  }

  held = purchases.sum(purchase => purchase.packs * purchase.product.pack_size.units)
  cost = cost_of(purchases) else fail Reason.too_costly
  Entry {
    material: first.material,
    unit: first.unit,
    takeoff: if entry_lines.size == 1 { first } else { none },
    lines: price_lines(entry_lines, cost),
    needed,
    covered: Amount.units(held),
    purchases,
    cost,
  }
}

fn price_lines(entry_lines: [Line], cost: Cost) -> List<PricedLine> {
  claim share_cost(result, entry_lines, cost)

  costs = shares.split(cost, wants.weights(entry_lines))
  List.filled_by(entry_lines.size, at => PricedLine {
    line: Flat(entry_lines[at]),
    cost: costs[at],
  })
}

pub fn cost_of(purchases: [Purchase]) -> Cost? {
  claim if result is some(cost) { cost.units == price_of(purchases) }
  claim (result is none) == (price_of(purchases) >= too_many_cents)

  cents = purchases.sum(purchase => i128(purchase.packs) * purchase.product.price.units)
  Cost.of(Money.units(try Int.of(cents)))
}
