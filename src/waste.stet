// Waste factors.

type Numerator = Int where 0 <= it <= 1_000_000_000
type Denominator = Int where 1 <= it <= 1_000_000_000

// An exact fraction, which is kept as the estimator wrote it: 14/100 isn't reduced to 7/50.
pub type Waste { pub readonly numerator: Numerator, pub readonly denominator: Denominator }

pub Waste is Shown {
  fn text(self) -> Text { "{@numerator}/{@denominator}" }
}

pub Waste is FromText {
  misfit = "must be a fraction, such as 7/50"

  // A bare number is refused, since 7 might mean 7% or 700%. Only 0 is the same either way.
  fn read(text: Str) -> Waste? {
    if text == "0" { return Waste { numerator: 0, denominator: 1 } }
    (above, below) = text.cut('/')
    Waste {
      numerator: try Numerator.of(try above.parse_digits(10)),
      denominator: try Denominator.of(try (try below).parse_digits(10)),
    }
  }
}
