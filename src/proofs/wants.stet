// Why the fractions add up exactly, over any common denominator. None of this is compiled.
part of wants

spec fn is_common(parts: Int, lines: [Line]) -> Bool {
  parts >= 1 and every line in lines { parts % line.waste.denominator == 0 }
}

proof fn divides_multiple(parts: Int, factor: Int, divisor: Int) {
  require parts >= 1, factor >= 1, divisor >= 1, parts % divisor == 0
  claim (parts * factor) % divisor == 0 and (parts * factor) / divisor == factor * (parts / divisor)
}

proof fn line_scales(line: Line, parts: Int, factor: Int) {
  require parts >= 1, factor >= 1, parts % line.waste.denominator == 0
  claim wanted_by(line, parts * factor) == factor * wanted_by(line, parts)
  claim (parts * factor) % line.waste.denominator == 0

  divides_multiple(parts, factor, line.waste.denominator)
}

proof fn sum_scales(lines: [Line], parts: Int, factor: Int) {
  require is_common(parts, lines), factor >= 1
  claim is_common(parts * factor, lines)
  claim wanted_by_all(lines, parts * factor) == factor * wanted_by_all(lines, parts)

  prove every line in lines {
    wanted_by(line, parts * factor) == factor * wanted_by(line, parts)
      and (parts * factor) % line.waste.denominator == 0
  } by {
    line_scales(line, parts, factor)
  }

  sum_scaled(lines, factor, line => wanted_by(line, parts), line => wanted_by(line, parts * factor))
}

proof fn product_is_common(lines: [Line]) {
  claim is_common(common_denominator(lines), lines)

  if lines.last() is some(last) {
    spec earlier = lines[..lines.size - 1]
    product_is_common(earlier)
  }
}

proof fn one_more(lines: [Line], line: Line) {
  spec parts = common_denominator(lines)
  spec below = line.waste.denominator
  claim common_denominator(lines + [line]) == parts * below
  claim wanted_by_all(lines + [line], parts * below)
    == wanted_by_all(lines, parts) * below
      + parts * line.quantity.units * (below + line.waste.numerator)

  product_is_common(lines)
  sum_scales(lines, parts, below)
  big.division_is_unique(parts * below, below, parts, 0)
}

proof fn any_denominator_will_do(units: Int, lines: [Line], parts: Int) {
  require is_common(parts, lines)
  claim is_enough(units, lines) == (units * parts >= wanted_by_all(lines, parts))

  spec product = common_denominator(lines)
  product_is_common(lines)
  sum_scales(lines, parts, product)
  sum_scales(lines, product, parts)
  fractions_compare(
    units,
    wanted_by_all(lines, parts),
    parts,
    wanted_by_all(lines, product),
    product,
  )
}

proof fn fractions_compare(units: Int, a: Int, below_a: Int, b: Int, below_b: Int) {
  require below_a >= 1, below_b >= 1, below_b * a == below_a * b
  claim (units * below_a >= a) == (units * below_b >= b)
}

proof fn waste_never_shrinks(units: Int, lines: [Line]) {
  require is_enough(units, lines)
  claim units >= lines.sum(line => line.quantity.units)

  spec parts = common_denominator(lines)
  product_is_common(lines)

  sum_le(lines, line => parts * line.quantity.units, line => wanted_by(line, parts))
}

proof fn needs_the_same(lines: [Line], others: [Line], parts: Int, needed: Need, unit: Unit) {
  require is_common(parts, lines), is_common(parts, others), is_needed(needed, lines, unit)
  require wanted_by_all(lines, parts) == wanted_by_all(others, parts)
  claim every other: Need { is_needed(other, others, unit) == (other == needed) }

  prove every units: Int { is_enough(units, lines) == is_enough(units, others) } by {
    any_denominator_will_do(units, lines, parts)
  }

  prove is_needed(needed, others, unit)
}
