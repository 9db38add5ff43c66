// What lines want with their waste, and the quantity that they need together. A sum of fractions
// can have a denominator of 9,000 digits, so this uses big integers.
import big { Integer }
import ./measure { Amount, Need, Unit }
import ./takeoff { Line }

part proofs/wants

// The most that an entry can be saved with.
const max_saved: Amount = 100_000_000

// The claims have their own numbers for that and for the largest Need, so that a slip in the code's
// can't change what's promised.
const promised_to_save: Amount = 100_000_000
const promised_to_plan: Amount = 100_000_000_000

// The product of the denominators of the lines' waste factors.
pub spec fn common_denominator(lines: [Line]) -> Int {
  claim result >= 1

  last = lines.last() else return 1
  common_denominator(lines[..lines.size - 1]) * last.waste.denominator
}

// The line's quantity * (1 + waste), with each ten-thousandth cut into `parts`. That's exact if
// `parts` is a multiple of the waste's denominator.
pub spec fn wanted_by(line: Line, parts: Int) -> Int {
  claim if parts >= 0 { result >= 0 }

  line.quantity.units * (line.waste.denominator + line.waste.numerator)
    * (parts / line.waste.denominator)
}

pub spec fn wanted_by_all(lines: [Line], parts: Int) -> Int {
  claim if parts >= 0 { result >= 0 }

  lines.sum(line => wanted_by(line, parts))
}

// Whether `units` ten-thousandths are at least all that the lines want, with no rounding.
pub spec fn is_enough(units: Int, lines: [Line]) -> Bool {
  units * common_denominator(lines) >= wanted_by_all(lines, common_denominator(lines))
}

// Whether `needed` is the smallest multiple of the unit's step that's enough.
pub spec fn is_needed(needed: Need, lines: [Line], unit: Unit) -> Bool {
  is_enough(needed.units, lines)
    and needed.units % unit.step.units == 0
    and not is_enough(needed.units - unit.step.units, lines)
}

pub spec fn is_small_enough_to_save(lines: [Line]) -> Bool {
  is_enough(promised_to_save.units, lines)
}

// What some lines want, as a fraction of ten-thousandths.
pub data Sum { numerator: Integer, denominator: Integer }

pub spec fn Sum.is_of(self, lines: [Line]) -> Bool {
  @denominator.value() == common_denominator(lines)
    and @numerator.value() == wanted_by_all(lines, common_denominator(lines))
}

pub fn Sum.zero() -> Sum {
  claim result.is_of([])

  Sum { numerator: Integer.from_int(0), denominator: Integer.from_int(1) }
}

pub fn Sum.plus(self, line: Line) -> Sum {
  claim every lines: List<Line> {
    if @is_of(lines) { result.is_of(lines + [line]) }
  } by {
    one_more(lines, line)
  }

  added =
    @denominator.mul_int(line.quantity.units).mul_int(line.waste.denominator + line.waste.numerator)
  Sum {
    numerator: @numerator.mul_int(line.waste.denominator).add(added),
    denominator: @denominator.mul_int(line.waste.denominator),
  }
}

pub fn Sum.is_too_large_to_save(self) -> Bool {
  claim result == (@numerator.value() > promised_to_save.units * @denominator.value())

  @numerator.compare(@denominator.mul_int(max_saved.units)) > 0
}

// Rounds up to the unit's step, or returns none if that's too large to be a Need.
fn Sum.rounded_up(self, unit: Unit) -> Need? {
  spec above = @numerator.value()
  spec below = @denominator.value()
  claim if above >= 0 and below >= 1 {
    (result is not none) == (promised_to_plan.units * below >= above)
  }

  claim if below >= 1 and result is some(needed) {
    needed.units * below >= above
      and needed.units % unit.step.units == 0
      and (needed.units - unit.step.units) * below < above
  }

  steps = @numerator.div_rounded(@denominator.mul_int(unit.step.units), :ceiling)
    else panic("a waste factor's denominator isn't 0")
  prove if above >= 0 and below >= 1 {
    (steps.value() * unit.step.units <= promised_to_plan.units)
      == (promised_to_plan.units * below >= above)
  }

  Need.of(Amount.units(try steps.mul_int(unit.step.units).to_int()))
}

fn sum_of(lines: [Line]) -> Sum {
  claim result.is_of(lines)

  var sum = Sum.zero()
  for line in lines { sum = sum.plus(line) }

  sum
}

// Adds up what the lines want, and rounds that up once. Returns none if it's too large.
pub fn quantity_needed(lines: [Line], unit: Unit) -> Need? {
  claim (result is not none) == is_enough(promised_to_plan.units, lines)
  claim if result is some(needed) { is_needed(needed, lines, unit) }

  // Waste never shrinks a takeoff.
  claim if result is some(needed) { needed.units >= lines.sum(line => line.quantity.units) }

  prove every units: Int {
    if is_enough(units, lines) { units >= lines.sum(line => line.quantity.units) }
  } by {
    waste_never_shrinks(units, lines)
  }

  sum_of(lines).rounded_up(unit)
}

// What each line wants, over one denominator.
pub spec fn exact_weights(lines: [Line]) -> [Int] {
  lines.map(line => wanted_by(line, common_denominator(lines)))
}

// Returns whole numbers in proportion to what the lines want, before any rounding.
pub fn weights(lines: [Line]) -> List<Integer> {
  claim result.map(weight => weight.value()) == exact_weights(lines)

  parts = sum_of(lines).denominator
  lines.map(line => weight_of(line, parts))
}

fn weight_of(line: Line, parts: Integer) -> Integer {
  claim if parts.value() >= 0 { result.value() == wanted_by(line, parts.value()) }

  others = parts.div_rem_floor(Integer.from_int(line.waste.denominator))
    else panic("a waste factor's denominator isn't 0")
  others.quotient
    .mul_int(line.quantity.units)
    .mul_int(line.waste.denominator + line.waste.numerator)
}

// The order of an entry's lines doesn't change the quantity that it needs.
pub proof fn order_is_ignored(lines: [Line], shuffled: [Line], needed: Need, unit: Unit) {
  require is_permutation(lines, shuffled), is_needed(needed, lines, unit)
  claim every other: Need { is_needed(other, shuffled, unit) == (other == needed) }

  spec parts = common_denominator(lines)
  product_is_common(lines)
  needs_the_same(lines, shuffled, parts, needed, unit)
}

// Nor does splitting one of them in two, at the same waste.
pub proof fn splitting_is_ignored(
  rest: [Line],
  whole: Line,
  first: Line,
  second: Line,
  needed: Need,
  unit: Unit,
) {
  require first.quantity.units + second.quantity.units == whole.quantity.units
  require first.waste == whole.waste, second.waste == whole.waste
  require is_needed(needed, rest + [whole], unit)
  claim every other: Need {
    is_needed(other, rest + [first, second], unit) == (other == needed)
  }

  spec parts = common_denominator(rest + [whole])
  product_is_common(rest + [whole])
  prove wanted_by(first, parts) + wanted_by(second, parts) == wanted_by(whole, parts)
  needs_the_same(rest + [whole], rest + [first, second], parts, needed, unit)
}

// The quantity needed is 0 just if every line's quantity is.
pub proof fn nothing_needs_nothing(needed: Need, lines: [Line], unit: Unit) {
  require is_needed(needed, lines, unit)
  claim (needed > 0) == lines.any(line => line.quantity > 0)

  waste_never_shrinks(needed.units, lines)
}
