import random
import ./measure { Quantity }
import ./model
import ./samples { line, offer, panels }

test "no mix of real sheets is cheaper, for a cupboard or for 500 square meters" {
  sheets = [
    offer("8x4", "Board", :m2, 2.9768, 9.82),
    offer("metric", "Board", :m2, 2.88, 9.50),
    offer("small", "Board", :m2, 1.62, 5.36),
    offer("tall", "Board", :m2, 3.6, 11.89),
    offer("bundle", "Board", :m2, 148.84, 489.99),
  ]
  area: Quantity = each(0.4, 2.9768, 2.9769, 148.8399, 148.8401, 499.9999, 500)
  plan = for_takeoff([line("Board", :m2, area)], sheets)
  expect plan.bill.total.units == model.lowest_cents(sheets, area.units)
}

test "each line of a job at real sizes costs what a plain search says" {
  example = model.example(u64(each(0..40)))
  plan = for_takeoff(example.takeoff, example.catalog)
  expect plan.bill.entries.map(entry => entry.cost.units) == example.cents
}

test "splitting lines between rooms and shuffling them buys the same packs" {
  seed = u64(each(0..20))
  var rng = random.new(seed), split = List<Line>()
  example = model.example(seed)
  for whole in example.takeoff {
    var left = whole.quantity.units
    for room in ["Hall", "Loft", "Shed"] {
      units = rng.below(left + 1)
      split.push(Line { ..whole, room: copy room, quantity: Amount.units(units) })
      left -= units
    }

    split.push(Line {
      ..whole,
      material: whole.material.upper_ascii(),
      quantity: Amount.units(left),
    })
  }

  rng.shuffle(edit split)
  (before, after) =
    (for_takeoff(example.takeoff, example.catalog), for_takeoff(split, example.catalog))
  expect after.bill.entries.size == before.bill.entries.size
  for entry in before.bill.entries {
    expect after.bill.entries.any(other => other.purchases == entry.purchases)
  }

  expect after.bill.rooms.size == 4
    and after.bill.rooms.sum(room => room.cost.units) == example.cents.sum()
}

// Puts a run of any kinds of white space between the words, and maybe around them.
fn respaced(name: Str, edit rng: random.Rng) -> Text {
  spaces = List.filled_by(0x3001, code => Char.of(u32(code)) else ' ').filter(c => c.is_space())
  var text = ""
  for at, word in name.words().list() + [""] {
    is_between = at > 0 and not word.is_empty()
    for _ in 0..Int(is_between) + rng.below(3) { text.push_char(spaces[rng.below(spaces.size)]) }
    text.add(word)
  }

  text
}

// Each SKU that's bought and how many packs, and then what each room costs.
fn outcome(plan: Plan) -> Text {
  bought = plan.bill.entries.map(
    entry => entry.purchases.map(purchase => "{purchase.packs} {purchase.product.sku}")
  )
  "{bought} {plan.bill.rooms.map(room => room.cost)}"
}

test "the space between a name's words never changes what's bought, or what a room costs" {
  seed = u64(each(0..10))
  var rng = random.new(seed), example = model.example(seed)
  for edit product in example.catalog { product.material = "Dry oak {product.material}" }
  for edit wanted in example.takeoff {
    wanted.material = "Dry oak {wanted.material.trim()}"
    wanted.room = ["Bed 1", "Bed1", "B ed 1"][rng.below(3)]
  }

  var takeoff = example.takeoff + example.takeoff
  before = for_takeoff(takeoff, example.catalog)
  expect before.bill.rooms.size == Set.of(takeoff.map(wanted => copy wanted.room)).size
  for edit product in example.catalog { product.material = respaced(product.material, edit rng) }
  for edit wanted in takeoff {
    wanted.material = respaced(wanted.material, edit rng)
    wanted.room = respaced(wanted.room else "", edit rng)
  }

  expect outcome(for_takeoff(takeoff, example.catalog)) == outcome(before)
}

test "sheets that are sold by the square meter, and by the pallet at 5% off, are planned" {
  sizes =
    [60, 90, 120, 122].flat_map(width => [180, 240, 244, 270, 305].map(length => width * length))

  // The total is from a plain search, which is too slow to run here.
  expect for_takeoff([line("Panel", :m2, 1_407.33)], panels(sizes, 4_500)).bill.total == 60_166.35
}

fn cost_with_a_tenth_more(quantity: Quantity, products: [Product]) -> Cost {
  for_takeoff([line("Panel", :m2, quantity, "1/10")], products).bill.total
}

test "an ordinary job is planned from nine sizes of sheet and their pallets" {
  set_time_limit(120s)
  products = panels([8788, 9065, 9782, 11234, 13311, 16704, 16830, 17063, 35624], 14_985)
  expect cost_with_a_tenth_more(150, products) == 23_728.30
  expect cost_with_a_tenth_more(147, products) == 23_233.81
  expect cost_with_a_tenth_more(146, products) == 23_068.97
  expect cost_with_a_tenth_more(5_000, products) == 782_952.95
}

test "an ordinary job is planned from 50 sizes of sheet and their pallets" {
  set_time_limit(120s)
  sizes = [
    8284, 8953, 9057, 9398, 9543, 9682, 10192, 10868, 11980, 12405, 12890, 13748, 14998, 15140,
    16435, 16822, 16838, 17293, 18208, 18255, 18848, 20701, 20818, 21011, 21707, 21849, 22256,
    23022, 23223, 23266, 23775, 24209, 24423, 24948, 25493, 25822, 26187, 26954, 27283, 28896,
    29295, 29904, 30334, 30902, 31809, 32053, 32468, 32553, 33030, 35676,
  ]
  products = panels(sizes, 11_950)
  expect cost_with_a_tenth_more(108, products) == 13_546.96
  expect cost_with_a_tenth_more(124, products) == 15_530.03
  expect cost_with_a_tenth_more(148, products) == 18_549.66
}

// The claims say that a plan is the cheapest, but for a large entry they'd allow a refusal.
test "a supplier who charges by the unit, with discounts for bulk, always gets a plan" {
  set_time_limit(120s)
  var rng = random.new(u64(each(0..150)))
  unit = Unit.all[rng.below(3)]
  offers = model.offers_at_one_rate(edit rng, unit)
  quantity = Amount.units(rng.between(100_000, 1_000_000) * Int(10).pow(rng.below(4)))
  plan = for_takeoff([line("Stock", unit, quantity)], offers)
  expect plan.bill.entries[0].covered >= quantity
}

test "a tie in price gets the same mix whatever the order of the catalog" {
  // Every pack costs 2.50 a meter, and two sizes are each sold under two SKUs.
  var rest: List<Product> = [
    offer("A-24", "Trim", :m, 2.4, 6),
    offer("B-24", "TRIM", :m, 2.4, 6),
    offer("A-36", "trim", :m, 3.6, 9),
    offer("B-36", "Trim", :m, 3.6, 9),
    offer("A-30", "Trim", :m, 3, 7.50),
  ]
  takeoff = [line("Trim", :m, each(2.4, 6, 7.2, 13.2, 500))]
  first = for_takeoff(takeoff, rest)
  var catalog = List<Product>()
  while not rest.is_empty() { catalog.push(rest.remove(each(0..rest.size))) }
  expect for_takeoff(takeoff, catalog) == first
}

test "a refusal names the first line that can't be planned, and its own reason" {
  catalog = [offer("T", "Trim", :m, 1, 1), offer("G", "Gold", :m, 0.0001, 10_000_000)]
  (fine, unsold, dear) = (line("Trim", :m, 1), line("Trim", :m2, 1), line("Gold", :m, 100))
  expect for_takeoff([unsold, dear], catalog) fails Unplanned { at: 0, reason: :no_product }
  expect for_takeoff([fine, dear, unsold], catalog) fails Unplanned { at: 1, reason: :too_costly }
  expect for_takeoff([line("Glue", :m, 0), fine, unsold], catalog) fails Unplanned {
    at: 2,
    reason: :no_product,
  }
}

test "a refusal is for the first entry that can't be bought, at its first line with a quantity" {
  catalog = [offer("T", "Trim", :m, 1, 1), offer("G", "Gold", :m, 0.0001, 10_000_000)]
  glue = [line("Glue", :m, 0), line("Tape", :m, 1), line("glue", :m, 2), line("Glue", :m, 3)]
  expect for_takeoff(glue, catalog) fails Unplanned { at: 2, reason: :no_product }
  gold = [line("Gold", :m, 0), line("Tape", :m, 1), line("Gold", :m, 50), line("Gold", :m, 50)]
  expect for_takeoff(gold, catalog) fails Unplanned { at: 2, reason: :too_costly }
}

test "the largest total is planned, and a cent more is refused" {
  catalog = [offer("G", "Gold", :m, 0.0001, 10_000_000), offer("T", "Trim", :m, 1, 0.01)]
  lines = [line("Gold", :m, 99.9999), line("Trim", :m, 100_000_000)]
  nails = line("Nails", :piece, 1)
  expect for_takeoff(
    lines + [nails],
    catalog + [offer("N", "Nails", :piece, 1, 8_999_999.99)],
  ).bill.total == 9_999_999_999_999.99
  expect for_takeoff(
    lines + [nails],
    catalog + [offer("N", "Nails", :piece, 1, 9_000_000)],
  ) fails Unplanned { at: 2, reason: :too_costly }
}
