// A takeoff, which says how much of each material a job has.
import error
import json { Json }
import sql { Row }
import unicode
import ./measure { Quantity, Unit }
import ./product { Name, material_key }
import ./wants
import ./waste { Waste }

pub data Line { room: Name? = none, material: Name, unit: Unit, quantity: Quantity, waste: Waste }
pub Line is Json
pub Line is Row

pub type Takeoff = List<Line> where it.size <= 1_000, "can't have over 1,000 lines"

spec fn Line.repeats(self, earlier: Line) -> Bool {
  @unit == earlier.unit and unicode.name_key(@material) == unicode.name_key(earlier.material)
}

// No line has an earlier one's material and unit, or needs more than the largest quantity.
pub spec fn is_valid(takeoff: [Line]) -> Bool {
  every at in 0..takeoff.size {
    wants.is_within_limit([takeoff[at]])
      and every earlier in 0..at { not takeoff[at].repeats(takeoff[earlier]) }
  }
}

// Fails with a 400 that names the first line that couldn't be planned from any catalog.
pub fn validate(takeoff: [Line]) {
  claim succeeds == is_valid(takeoff)

  var seen = Set<(Text, Unit)>()
  for at, line in takeoff {
    // Two lines would be rounded up apart, and between them could have a pack to spare.
    if not seen.add((material_key(line.material), line.unit)) {
      fail about_line(
        at,
        error.bad_request("an earlier line has this material and unit", code: "repeated_material"),
      )
    }

    if wants.quantity_needed([line], line.unit) is none {
      fail about_line(
        at,
        error.bad_request("with its waste, the quantity is too large", code: "too_large"),
      )
    }
  }
}

pub fn about_line(at: Int, take failure: error.Error) -> error.Error {
  error.with_field(failure, "takeoff[{at}]")
}
