// A takeoff, which says how much of each material a job has.
import error
import format { Flat }
import json { Json }
import sql { Row }
import unicode
import ./measure { Cost, Quantity, Unit }
import ./product { Name, material_key }
import ./wants { Sum }
import ./waste { Waste }

pub data Line { room: Name? = none, material: Name, unit: Unit, quantity: Quantity, waste: Waste }
pub Line is Json
pub Line is Row

pub type Takeoff = List<Line> where it.size <= 1_000, "can't have over 1,000 lines"

// A line, and its share of its entry's cost.
pub data PricedLine { line: Flat<Line>, cost: Cost }
pub PricedLine is Json

// ## Entries and rooms

// The claims use these two and the code uses the keys, so that one slip can't change both.
pub spec fn Line.is_bought_with(self, other: Line) -> Bool {
  @unit == other.unit and unicode.name_key(@material) == unicode.name_key(other.material)
}

pub spec fn is_same_room(one: Name?, other: Name?) -> Bool {
  if one is some(a) and other is some(b) {
    unicode.name_key(a) == unicode.name_key(b)
  } else {
    one is none and other is none
  }
}

pub type EntryKey = (Text, Unit)

pub fn Line.entry_key(self) -> EntryKey { (material_key(@material), @unit) }

// Rooms match as materials do.
pub fn Line.room_key(self) -> Text? { material_key(try @room) }

// Those of the lines that have this one's material and unit.
pub spec fn entry_of(line: Line, lines: [Line]) -> [Line] {
  lines.filter(other => other.is_bought_with(line))
}

// The lines whose material and unit no earlier line has.
pub spec fn first_lines(lines: [Line]) -> [Line] {
  last = lines.last() else return []
  earlier = lines[..lines.size - 1]
  if earlier.any(line => line.is_bought_with(last)) {
    first_lines(earlier)
  } else {
    first_lines(earlier) + [last]
  }
}

// Returns the lines of each material and unit, in the order of their first lines.
pub fn entries(lines: [Line]) -> List<List<Line>> {
  spec firsts = first_lines(lines)
  claim result.size == firsts.size
  claim every at in 0..result.size { result[at] == entry_of(firsts[at], lines) }

  lines.group_by(line => line.entry_key()).values()
}

// ## Checking a takeoff

spec fn Line.repeats(self, earlier: Line) -> Bool {
  @is_bought_with(earlier) and is_same_room(@room, earlier.room)
}

// No line has an earlier one's room, material and unit, or takes its entry over the limit.
pub spec fn is_valid(takeoff: [Line]) -> Bool {
  every at in 0..takeoff.size {
    wants.is_within_limit(entry_of(takeoff[at], takeoff[..at + 1]))
      and every earlier in 0..at { not takeoff[at].repeats(takeoff[earlier]) }
  }
}

// Fails with a 400 that names the first line that's repeated or makes a sum too large.
pub fn validate(takeoff: [Line]) {
  claim succeeds == is_valid(takeoff)

  var seen = Set<(Text?, EntryKey)>(), sums = Map<EntryKey, Sum>()
  for at, line in takeoff {
    key = line.entry_key()
    if not seen.add((line.room_key(), key)) {
      fail about_line(
        at,
        error.bad_request(
          "an earlier line has this room, material and unit",
          code: "repeated_material",
        ),
      )
    }

    edit sum = sums.get_or_insert(key, Sum.zero())
    sum = sum.plus(line)
    if sum.rounded_up(line.unit) is none {
      fail about_line(
        at,
        error.bad_request("with waste, this material adds up to too much", code: "too_large"),
      )
    }
  }
}

pub fn about_line(at: Int, take failure: error.Error) -> error.Error {
  error.with_field(failure, "takeoff[{at}]")
}
