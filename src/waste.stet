// Waste factors, and the quantity that a takeoff needs once its waste is added.
import ./measure { Amount, Quantity, Unit }

type Numerator = Int where 0 <= it <= 1_000_000_000
type Denominator = Int where 1 <= it <= 1_000_000_000

// An exact fraction, which is kept as the estimator wrote it: 14/100 isn't reduced to 7/50.
pub type Waste { pub readonly numerator: Numerator, pub readonly denominator: Denominator }

pub Waste is Shown {
  fn text(self) -> Text { "{@numerator}/{@denominator}" }
}

pub Waste is FromText {
  misfit = "must be a fraction, such as 7/50"

  // A bare number is refused, since 7 might mean 7% or 700%. Only 0 is the same either way.
  fn read(text: Str) -> Waste? {
    if text == "0" { return Waste { numerator: 0, denominator: 1 } }
    (above, below) = text.cut('/')
    Waste {
      numerator: try Numerator.of(try above.parse_digits(10)),
      denominator: try Denominator.of(try (try below).parse_digits(10)),
    }
  }
}

// Whether `units` ten-thousandths are at least takeoff * (1 + waste), with no rounding.
pub spec fn is_enough(units: Int, takeoff: Quantity, waste: Waste) -> Bool {
  units * waste.denominator >= takeoff.units * (waste.denominator + waste.numerator)
}

// Returns takeoff * (1 + waste), rounded up to the unit's step, or none if that's too large to be a
// Quantity.
pub fn quantity_needed(takeoff: Quantity, waste: Waste, unit: Unit) -> Quantity? {
  claim (result is not none) == is_enough(Amount(100_000_000).units, takeoff, waste)
  claim if result is some(needed) {
    is_enough(needed.units, takeoff, waste)
      and needed.units % unit.step.units == 0
      and not is_enough(needed.units - unit.step.units, takeoff, waste)
  }

  // Waste never shrinks a takeoff.
  claim if result is some(needed) { needed >= takeoff }

  above = i128(takeoff.units) * (waste.denominator + waste.numerator)
  below = i128(unit.step.units) * waste.denominator
  steps = (above + below - 1) / below
  Quantity.of(Amount.units(try Int.of(steps * unit.step.units)))
}
