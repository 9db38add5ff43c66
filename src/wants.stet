// What lines want with their waste, and the quantity that they need together. A sum of fractions
// can have a denominator of 9,000 digits, so this uses big integers.
import big { Integer }
import ./measure { Amount, Quantity, Unit }
import ./takeoff { Line }

// The product of the denominators of the lines' waste factors.
pub spec fn common_denominator(lines: [Line]) -> Int {
  claim result >= 1

  last = lines.last() else return 1
  common_denominator(lines[..lines.size - 1]) * last.waste.denominator
}

// The line's quantity * (1 + waste), with each ten-thousandth cut into `parts`. That's exact if
// `parts` is a multiple of the waste's denominator.
pub spec fn wanted_by(line: Line, parts: Int) -> Int {
  line.quantity.units * (line.waste.denominator + line.waste.numerator)
    * (parts / line.waste.denominator)
}

pub spec fn wanted_by_all(lines: [Line], parts: Int) -> Int {
  lines.sum(line => wanted_by(line, parts))
}

// Whether `units` ten-thousandths are at least all that the lines want, with no rounding.
pub spec fn is_enough(units: Int, lines: [Line]) -> Bool {
  units * common_denominator(lines) >= wanted_by_all(lines, common_denominator(lines))
}

// Whether `needed` is the smallest multiple of the unit's step that's enough.
pub spec fn is_needed(needed: Quantity, lines: [Line], unit: Unit) -> Bool {
  is_enough(needed.units, lines)
    and needed.units % unit.step.units == 0
    and not is_enough(needed.units - unit.step.units, lines)
}

pub spec fn is_within_limit(lines: [Line]) -> Bool { is_enough(Amount(100_000_000).units, lines) }

// What some lines want, as a fraction of ten-thousandths.
pub data Sum { numerator: Integer, denominator: Integer }

pub fn Sum.zero() -> Sum {
  Sum { numerator: Integer.from_int(0), denominator: Integer.from_int(1) }
}

pub fn Sum.plus(self, line: Line) -> Sum {
  added =
    @denominator.mul_int(line.quantity.units).mul_int(line.waste.denominator + line.waste.numerator)
  Sum {
    numerator: @numerator.mul_int(line.waste.denominator).add(added),
    denominator: @denominator.mul_int(line.waste.denominator),
  }
}

// Rounds up to the unit's step, or returns none if that's too large to be a Quantity.
pub fn Sum.rounded_up(self, unit: Unit) -> Quantity? {
  steps = @numerator.div_rounded(@denominator.mul_int(unit.step.units), :ceiling)
    else panic("a waste factor's denominator isn't 0")
  Quantity.of(Amount.units(try steps.mul_int(unit.step.units).to_int()))
}

fn sum_of(lines: [Line]) -> Sum {
  var sum = Sum.zero()
  for line in lines { sum = sum.plus(line) }
  sum
}

// Adds up what the lines want, and rounds that up once. Returns none if it's too large.
pub fn quantity_needed(lines: [Line], unit: Unit) -> Quantity? {
  claim (result is not none) == is_within_limit(lines)
  claim if result is some(needed) { is_needed(needed, lines, unit) }

  // Waste never shrinks a takeoff.
  claim if result is some(needed) { needed.units >= lines.sum(line => line.quantity.units) }

  sum_of(lines).rounded_up(unit)
}

// What each line wants, over one denominator.
pub spec fn exact_weights(lines: [Line]) -> [Int] {
  lines.map(line => wanted_by(line, common_denominator(lines)))
}

// Returns whole numbers in proportion to what the lines want, before any rounding.
pub fn weights(lines: [Line]) -> List<Integer> {
  claim result.map(weight => weight.value()) == exact_weights(lines)

  parts = sum_of(lines).denominator
  lines.map(line => {
    others = parts.div_rem_floor(Integer.from_int(line.waste.denominator))
      else panic("a waste factor's denominator isn't 0")
    others.quotient
      .mul_int(line.quantity.units)
      .mul_int(line.waste.denominator + line.waste.numerator)
  })
}
