// Units, quantities and money. All of them are exact decimals.
import json { Json }
import sql { Row }

// There's one unit of each kind: area, length and count. A quantity needed is a multiple of its
// unit's `step`.
pub table Unit | step: PackSize {
  m2           | 0.0001
  m            | 0.0001
  piece        | 1
}

pub Unit is Json
pub Unit is Row

// Four places are enough for a sheet of 1.22 m by 2.44 m, which covers 2.9768 square meters.
pub type Amount = Decimal(4)
pub type Quantity = Amount where 0 <= it <= 100_000_000
pub type PackSize = Amount where 0 < it <= 100_000_000

// What an entry needs. That's a Quantity when a job is saved, but a stored job may have up to 1,000
// spellings that were each checked apart, and that now count as one material.
pub type Need = Amount where 0 <= it <= 100_000_000_000

pub type Money = Decimal(2)
pub type Price = Money where 0 <= it <= 10_000_000

// At most 15 digits, which is as many as a client that reads JSON into floats keeps.
pub type Cost = Money where 0 <= it <= 9_999_999_999_999.99
